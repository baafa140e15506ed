// The bench's buttons, its keys, and where its focus goes.
//
// Enter tries the pin while the focus is on the rings, and otherwise presses the button that has
// it. So the focus stays on the rings, or goes back to them, unless she has tabbed to a button.
import icons { Icon }
import page
import ./estate
import ./layout { Site }
import ./readings { Verdict }
import ./replay { ReplayControls }
import ./rings { Fit, match_percent, present }
import ./telling { answer_label }
import ./visit

const choices: List<Verdict> = [:older, :added, :as_told, :cant_tell]

// Puts the focus where it starts, for what has just come onto the bench.
pub fn take_focus() {
  if visit.picked is not none { return focus_rings() }

  // The answers take it as a group, so that a second Enter on the pin doesn't give one.
  is_asking = visit.asked is some(room) and estate.survey.awaits_answer(room)
  Window.focus(if is_asking { "answers" } else { "onward" })
}

fn focus_rings() { Window.focus("strip") }

// What has the focus as a key is pressed.
pub type Focus = rings | hint_button | other_button

pub fn handle_key(event: KeyEvent, focus: Focus) {
  if event.ctrl or event.alt or event.meta { return }
  step = if event.shift { 10 } else { 1 }
  match event.key {
    "," => visit.point_inward(1)
    "." => visit.point_inward(-1)
    _ if not visit.can_slide => return
    "ArrowLeft" | "ArrowDown" => visit.slide_by(-step)
    "ArrowRight" | "ArrowUp" => visit.slide_by(step)
    "PageDown" => visit.slide_by(-10)
    "PageUp" => visit.slide_by(10)
    "Home" => visit.slide_to(0)
    "End" => visit.slide_to(present)
    // A held Enter is the one that brought the focus here.
    "Enter" if focus == :rings and not event.repeat => visit.pin()
    else => return
  }

  event.prevent_default()
  if focus == :hint_button {
    // The row of buttons would handle the key a second time.
    event.stop_propagation()
    leave_hint_if_spent()
  }
}

// Once she slides from Show me, Enter mustn't give the answer away. Nor may the focus be left on
// Hint at a match, where it's disabled and hears no keys.
fn leave_hint_if_spent() {
  site = visit.picked else return
  if visit.hint is not none or estate.survey.fit(site, visit.ring_year).is_match() { focus_rings() }
}

pub view Controls() {
  if visit.picked is some(site) and visit.can_slide {
    <Matching site={site}/>
  } else if visit.asked is some(room) and estate.survey.awaits_answer(room) {
    <Answers/>
  } else if estate.survey.is_finished() and visit.is_at_whole_house {
    <ReplayControls/>
  } else {
    <div class="ways-on">
      if visit.picked is some(site) and visit.standing(site) == :dated {
        <button on.click={visit.take_back()}>"Take it back"</button>
      }
      <Onward/>
    </div>
  }
}

view Matching(site: Site) {
  live fit = estate.survey.fit(site, visit.ring_year)

  // A pointer never leaves the focus on these buttons, so after a click, Enter tries the pin. A key
  // that presses a button makes a click too, but with no count.
  fn focus_rings_after_pointer(event: PointerEvent) {
    if event.click_count > 0 and visit.can_slide { focus_rings() }
  }

  <div
    class="controls"
    on.keydown={handle_key(event, :other_button)}
    on.mousedown={event.prevent_default()}
    on.click={focus_rings_after_pointer(event)}
  >
    <Gauge fit={@fit}/>
    <HintButton is_disabled={@fit.is_match()}/>
    <button class="icon" aria-label="A year earlier" on.click={visit.slide_by(-1)}>
      <Icon name={icons.chevron_left}/>
    </button>
    <button class="icon" aria-label="A year later" on.click={visit.slide_by(1)}>
      <Icon name={icons.chevron_right}/>
    </button>
    <button class="pin" class.primary={@fit.is_match()} on.click={visit.pin()}>
      <Icon name={icons.pin}/>"Pin it here"
    </button>
  </div>
}

// Hint narrows the search, and then becomes Show me, which ends it.
view HintButton(is_disabled: Bool) {
  fn press() {
    if visit.hint is none { return visit.give_hint() }
    visit.slide_to_true_year()
    focus_rings()
  }

  // Show me is a new button, since Stet drops the rest of a double click that lands on one, and so
  // it has to take over Hint's focus. A click passes through either while it's disabled. That would
  // otherwise take the focus from the rings, and the row wouldn't hear of it.
  <button
    key={visit.hint}
    class="ghost hint"
    autofocus={visit.hint is not none}
    disabled={is_disabled}
    style.pointer-events={if is_disabled { "none" }}
    on.click={press()}
    on.keydown={handle_key(event, :hint_button)}
  >
    <Icon name={icons.lightbulb}/>
    if visit.hint is none { "Hint" } else { "Show me" }
  </button>
}

view Gauge(fit: Fit) {
  <div class="gauge" class.matching={fit.is_match()}>
    <span>"{fit.agreeing} of {fit.overlap} rings agree"</span>
    <div class="track">
      <div class="level" style.width="{fit.percent()}%"></div>
      <div class="mark" style.left="{match_percent}%"></div>
    </div>
  </div>
}

view Answers() {
  <div id="answers" role="group" aria-label="Your answer" tabindex="-1">
    for choice in choices {
      <button on.click={visit.answer(choice)}>{answer_label(choice)}</button>
    }
    <button class="ghost" on.click={visit.put_off()}>"Not now"</button>
  </div>
}

// The main button. It takes the focus when it replaces the pin or the answers.
view Onward() {
  <button
    id="onward"
    class="primary"
    autofocus={visit.picked is not none or visit.asked is not none}
    on.click={visit.go_on()}
  >
    if visit.next_question is some(room) {
      "Judge {telling.the(room)}"
    } else if estate.survey.is_finished() {
      "See the verdict"
    } else if estate.survey.dates.is_empty() {
      "Find a beam"
    } else {
      "Next beam"
    }
    <Icon name={icons.arrow_right}/>
  </button>
}
