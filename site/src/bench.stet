// The workbench, where a timber is slid along the chain and pinned, and a worn room is judged.
import icons { Icon }
import page
import ./chronicle
import ./clues
import ./estate
import ./findings
import ./layout { Room, Site }
import ./readings { Verdict }
import ./replay { ReplayControls }
import ./rings { Fit, match_percent, present }
import ./strip { Strip }
import ./telling { answer_label, meaning }
import ./time_scale { TimeScale }
import ./visit
import ./whole_chain { WholeChain }

const choices: List<Verdict> = [:older, :added, :as_told, :cant_tell]

pub view Bench() {
  <section class="bench" class.worn={estate.house.is_worn} aria-label="The bench">
    <header>
      <div class="words" role="status">
        if visit.picked is some(site) {
          <AboutTimber site={site}/>
        } else if visit.asked is some(room) {
          <AboutRoom room={room}/>
        } else {
          <AboutChain/>
        }
      </div>
      if visit.picked is some(site) and visit.standing(site) == :ready {
        <Controls site={site}/>
      } else if visit.asked is some(room) and estate.survey.awaits_answer(room) {
        <Answers/>
      } else if estate.survey.is_finished() and visit.is_at_whole_house {
        <ReplayControls/>
      } else {
        <div class="ways-on">
          if visit.picked is some(site) and visit.standing(site) == :dated {
            <button on.click={visit.take_back()}>"Take it back"</button>
          }
          <Onward/>
        </div>
      }
    </header>
    if visit.picked is some(site) {
      <Strip site={site} key={site}/>
    } else if visit.asked is some(room) {
      <TimeScale room={room}/>
    } else {
      <WholeChain/>
    }
  </section>
}

view AboutChain() {
  if visit.is_at_oak {
    <h2>"The fresh oak"</h2>
    <p>
      "It was cut at the end of {present}. Count in from the bark, and its {estate.house.oak.size} rings take you to {present - estate.house.oak.size + 1}."
    </p>
  } else if estate.survey.is_finished() {
    <h2>{chronicle.headline(estate.survey)}</h2>
    <p>{chronicle.summary(estate.survey)}</p>
  } else if estate.survey.is_complete() {
    waiting = Room.all.count(room => estate.survey.awaits_answer(room))
    <h2>"Every timber is pinned"</h2>
    <p>"You have {waiting.with_noun("room", "rooms")} left to judge."</p>
  } else {
    <h2>"The chain reaches back to {estate.survey.first_year()}"</h2>
    if not estate.set_aside.is_empty() {
      <p>"Pick a glowing beam. " <SetAside/></p>
    } else if estate.survey.dates.is_empty() {
      <p>
        "Each bar is one ring of the freshly cut oak: tall for a good year, short for a bad one. Pick a glowing beam to match against it."
      </p>
    } else {
      <p>"Pick a glowing beam. The chain overlaps each of those enough to date it."</p>
    }
  }
}

view AboutTimber(site: Site) {
  timber = estate.house.timber(site)

  <h2>
    "{site.label()} "
    <small>"{telling.about_rings(timber)}. {clues.toolmarks(timber.cut).clue}."</small>
  </h2>
  match visit.standing(site) {
    :out_of_reach if estate.set_aside.has(site) => <p>
      "Its date is kept, and comes back when the chain reaches it. Date a younger timber first."
    </p>
    :out_of_reach => <p>
      "The chain doesn't reach far enough back for this one yet. Date a younger timber first."
    </p>
    :dated => <p>
      <b class="found">
        if timber.has_bark() {
          "It grew from {timber.first_year()}, and was cut at the end of {visit.ring_year}. "
        } else if findings.years_cut(estate.survey, site) is some(span) {
          "Its last ring is {visit.ring_year}, so it was cut {span.when()}. "
        }
      </b>
      {telling.about_timber(estate.survey, site)}
    </p>
    :ready if visit.was_refused => <p class="refused">
      "That's no better than chance, so it isn't {visit.ring_year}. Keep sliding."
    </p>
    :ready if estate.survey.fit(site, visit.ring_year).is_match() => <p class="found">
      "That's a match. Pin it!"
    </p>
    :ready if visit.hint is some(years) => <p>
      "The {telling.outer_ring(timber)} is somewhere from {years.first} to {years.last}."
    </p>
    :ready if not estate.set_aside.is_empty() => <p>"Drag it to mirror the chain. " <SetAside/></p>
    :ready => <p>"Drag it until it mirrors the chain above. Line up the dark, narrow years."</p>
  }
}

// Taking back a link in the chain can hide many dates, which would otherwise look lost.
view SetAside() {
  <b>
    if estate.set_aside.size == 1 {
      "1 older date comes back when the chain reaches it."
    } else {
      "{estate.set_aside.size} older dates come back when the chain reaches them."
    }
  </b>
}

view AboutRoom(room: Room) {
  legend = estate.house.legend

  if telling.reason(estate.survey, room) is some(reason) {
    <h2>"{room.label} " <small>{telling.about_room(estate.survey, room)}</small></h2>
    <p><b class="found">"Right. "</b>{reason}</p>
  } else {
    <h2>"How old is {telling.the(room)}?"</h2>
    if visit.refused_answer is some(wrong) {
      <p class="refused">
        "No. “{answer_label(wrong)}” would mean that {meaning(wrong, legend)}. Try again."
      </p>
    } else {
      <p>
        "The family says {legend}, which takes at least two timbers cut at the end of {legend - 1}. Which summers fit these three?"
      </p>
    }
  }
}

view Answers() {
  <div id="answers" role="group" aria-label="Your answer" tabindex="-1">
    for choice in choices {
      <button on.click={visit.answer(choice)}>{answer_label(choice)}</button>
    }
    <button class="ghost" on.click={visit.put_off()}>"Not now"</button>
  </div>
}

view Controls(site: Site) {
  live fit = estate.survey.fit(site, visit.ring_year)

  // Once she slides from Show me, Enter mustn't give the answer away. Nor may the focus be left on
  // Hint at a match, where it's disabled and hears no keys.
  fn handle_key_on_hint(event: KeyEvent) {
    if not strip.handle_key(event, true) { return }
    event.stop_propagation()
    if visit.hint is not none or @fit.is_match() { Window.focus("strip") }
  }

  // A pointer never leaves the focus on these buttons, so after a click, Enter tries the pin.
  <div
    class="controls"
    on.keydown={strip.handle_key(event, true)}
    on.mousedown={event.prevent_default()}
    on.click={if event.click_count > 0 and visit.standing(site) == :ready { Window.focus("strip") }}
  >
    <Gauge fit={@fit}/>
    // Each hint has a new button, since Stet drops the rest of a double click that lands on one.
    <button
      key={visit.hint}
      class="ghost hint"
      autofocus={visit.hint is not none}
      disabled={@fit.is_match()}
      on.click={visit.give_hint()}
      on.keydown={handle_key_on_hint(event)}
    >
      <Icon name={icons.lightbulb}/>
      if visit.hint is none { "Hint" } else { "Show me" }
    </button>
    <button class="icon" aria-label="A year earlier" on.click={visit.slide_by(-1)}>
      <Icon name={icons.chevron_left}/>
    </button>
    <button class="icon" aria-label="A year later" on.click={visit.slide_by(1)}>
      <Icon name={icons.chevron_right}/>
    </button>
    <button class="pin" class.primary={@fit.is_match()} on.click={visit.pin()}>
      <Icon name={icons.pin}/>"Pin it here"
    </button>
  </div>
}

view Gauge(fit: Fit) {
  <div class="gauge" class.matching={fit.is_match()}>
    <span>"{fit.agreeing} of {fit.overlap} rings agree"</span>
    <div class="track">
      <div class="level" style.width="{fit.percent()}%"></div>
      <div class="mark" style.left="{match_percent}%"></div>
    </div>
  </div>
}

view Onward() {
  <button
    id="onward"
    class="primary"
    autofocus={visit.picked is not none or visit.asked is not none}
    on.click={visit.go_on()}
  >
    if visit.next_question is some(room) {
      "Judge {telling.the(room)}"
    } else if estate.survey.is_finished() {
      "See the verdict"
    } else if estate.survey.dates.is_empty() {
      "Find a beam"
    } else {
      "Next beam"
    }
    <Icon name={icons.arrow_right}/>
  </button>
}
