// The workbench, where a timber is slid along the chain and pinned, and a worn room is judged.
// Its buttons, its keys and its focus are in controls.stet.
import ./chronicle
import ./clues
import ./controls { Controls }
import ./estate
import ./findings
import ./layout { Room, Site }
import ./rings { present }
import ./strip { Strip }
import ./telling { answer_label, meaning }
import ./time_scale { TimeScale }
import ./visit
import ./whole_chain { WholeChain }

pub view Bench() {
  <section class="bench" class.worn={estate.house.is_worn} aria-label="The bench">
    <header>
      <div class="words" role="status">
        if visit.picked is some(site) {
          <AboutTimber site={site}/>
        } else if visit.asked is some(room) {
          <AboutRoom room={room}/>
        } else {
          <AboutChain/>
        }
      </div>
      <Controls/>
    </header>
    if visit.picked is some(site) {
      <Strip site={site} key={site}/>
    } else if visit.asked is some(room) {
      <TimeScale room={room}/>
    } else {
      <WholeChain/>
    }
  </section>
}

view AboutChain() {
  if visit.is_at_oak {
    <h2>"The fresh oak"</h2>
    <p>
      "It was cut at the end of {present}. Count in from the bark, and its {estate.house.oak.size} rings take you to {present - estate.house.oak.size + 1}."
    </p>
  } else if estate.survey.is_finished() {
    <h2>{chronicle.headline(estate.survey)}</h2>
    <p>{chronicle.summary(estate.survey)}</p>
  } else if estate.survey.is_complete() {
    waiting = Room.all.count(room => estate.survey.awaits_answer(room))
    <h2>"Every timber is pinned"</h2>
    <p>"You have {waiting.with_noun("room", "rooms")} left to judge."</p>
  } else {
    <h2>"The chain reaches back to {estate.survey.first_year()}"</h2>
    if not estate.set_aside.is_empty() {
      <p>"Pick a glowing beam. " <SetAside/></p>
    } else if estate.survey.dates.is_empty() {
      <p>
        "Each bar is one ring of the freshly cut oak: tall for a good year, short for a bad one. Pick a glowing beam to match against it."
      </p>
    } else {
      <p>"Pick a glowing beam. The chain overlaps each of those enough to date it."</p>
    }
  }
}

view AboutTimber(site: Site) {
  timber = estate.house.timber(site)

  <h2>
    "{site.label()} "
    <small>"{telling.about_rings(timber)}. {clues.toolmarks(timber.cut).clue}."</small>
  </h2>
  match visit.standing(site) {
    :out_of_reach if estate.set_aside.has(site) => <p>
      "Its date is kept, and comes back when the chain reaches it. Date a younger timber first."
    </p>
    :out_of_reach => <p>
      "The chain doesn't reach far enough back for this one yet. Date a younger timber first."
    </p>
    :dated => <p>
      <b class="found">
        if timber.has_bark() {
          "It grew from {timber.first_year()}, and was cut at the end of {visit.ring_year}. "
        } else if findings.years_cut(estate.survey, site) is some(span) {
          "Its last ring is {visit.ring_year}, so it was cut {span.when()}. "
        }
      </b>
      {telling.about_timber(estate.survey, site)}
    </p>
    :ready if visit.was_refused => <p class="refused">
      "That's no better than chance, so it isn't {visit.ring_year}. Keep sliding."
    </p>
    :ready if estate.survey.fit(site, visit.ring_year).is_match() => <p class="found">
      "That's a match. Pin it!"
    </p>
    :ready if visit.hint is some(years) => <p>
      "The {telling.outer_ring(timber)} is somewhere from {years.first} to {years.last}."
    </p>
    :ready if not estate.set_aside.is_empty() => <p>"Drag it to mirror the chain. " <SetAside/></p>
    :ready => <p>"Drag it until it mirrors the chain above. Line up the dark, narrow years."</p>
  }
}

// Taking back a link in the chain can hide many dates, which would otherwise look lost.
view SetAside() {
  <b>
    if estate.set_aside.size == 1 {
      "1 older date comes back when the chain reaches it."
    } else {
      "{estate.set_aside.size} older dates come back when the chain reaches them."
    }
  </b>
}

view AboutRoom(room: Room) {
  legend = estate.house.legend

  if telling.reason(estate.survey, room) is some(reason) {
    <h2>"{room.label} " <small>{telling.about_room(estate.survey, room)}</small></h2>
    <p><b class="found">"Right. "</b>{reason}</p>
  } else {
    <h2>"How old is {telling.the(room)}?"</h2>
    if visit.refused_answer is some(wrong) {
      <p class="refused">
        "No. “{answer_label(wrong)}” would mean that {meaning(wrong, legend)}. Try again."
      </p>
    } else {
      <p>
        "The family says {legend}, which takes at least two timbers cut at the end of {legend - 1}. Which summers fit these three?"
      </p>
    }
  }
}
