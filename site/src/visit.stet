// What the visitor is looking at, and what she's doing with it.
import page
import ./camera
import ./clues
import ./controls
import ./estate
import ./frame
import ./layout { Room, Site }
import ./measurements
import ./readings { Verdict }
import ./rings { Year, present }
import ./years { Years }

// Whatever has rings to close in on.
pub type Wood = oak | timber(Site)

type Subject = whole_house | close_up(Wood) | question(Room)

// How far along a timber is.
pub table Standing | label: Str {
  out_of_reach     | "too old for the chain so far"
  ready            | "ready to be dated"
  dated            | "dated"
}

var subject = Subject.whole_house
var slid_to = present

// Where she last tried to pin the timber, if it didn't match and she hasn't slid it since.
var refused_year: Year? = none

// The years that a hint has narrowed the picked timber down to.
pub var hint: Years? = none

// The ring that the pointer or the keys have picked out, counted in from the last.
pub var pointed_ring: Size? = none

// The last wrong answer to the question that's open.
pub var refused_answer: Verdict? = none

pub live is_at_whole_house = not @is_at_oak and @picked is none and @asked is none
pub live is_at_oak = @subject == :close_up(:oak)
pub live picked: Site? = if @subject is :close_up(:timber(site)) { site } else { none }
pub live can_slide = @picked is some(site) and standing(site) == :ready

// The room whose time scale is on the bench. Another tab can take its pins away.
pub live asked: Room? = if @subject is :question(room) and estate.survey.has_question(room) {
  room
} else {
  none
}

// The question that the bench's main button leads to, if it doesn't lead to a beam.
pub live next_question: Room? = if @picked is some(site)
    and estate.survey.awaits_answer(site.room) {
  site.room
} else if estate.survey.is_complete() {
  estate.survey.next_question()
} else {
  none
}

// The year that the picked timber's last ring lies against. Another tab can shorten the chain, so
// it's kept within that here.
pub live ring_year = pinned_year() else clues.within_chain(estate.survey, @slid_to)

// Whether a pin was refused where the timber now lies.
pub live was_refused = @refused_year == @ring_year

fn pinned_year() -> Year? { estate.survey.dates.get(try @picked) }

task arrive {
  restart on estate.number

  step_back()
}

// A timber that loses its pin, in this tab or another, mustn't be left lying at its true year.
task start_afresh {
  run while @picked is some(site) and not estate.survey.dates.has(site)

  lay_out(site)
}

// Nor does a wrong answer carry over, if another tab closes the question and brings it back.
task ask_afresh {
  run while @asked is none

  @refused_answer = none
}

// When the frame changes size, a close-up that was in the window stays there. If she had scrolled
// on to the findings, she's left with them.
task keep_work_in_view {
  run while not @is_at_whole_house

  var last = page.rect("#camera")
  await page.watch_rect("#camera", now => {
    if last is some(was) and now is some(rect) {
      is_resized = (rect.width, rect.height) != (was.width, was.height)
      if is_resized and -was.y < frame.margin * was.height { scroll_to_work() }
    }

    last = now
  })
}

pub fn standing(site: Site) -> Standing {
  if estate.survey.dates.has(site) { return :dated }
  if estate.survey.is_ready(site) { :ready } else { :out_of_reach }
}

pub fn look_at(wood: Wood) {
  match wood {
    :oak => look_at_oak()
    :timber(site) => pick(site)
  }
}

fn look_at_oak() {
  @subject = :close_up(:oak)
  camera.close_in(measurements.oak_quarter)
}

pub fn pick(site: Site) {
  if @picked != site {
    @subject = :close_up(:timber(site))
    lay_out(site)
  }

  camera.close_in(measurements.place(site))
  controls.take_focus()
  scroll_to_work()
}

fn lay_out(site: Site) {
  @hint = none
  @pointed_ring = none
  slide_to(clues.starting_year(estate.survey, site))
}

// The frame, the bench's header and the strip fit the window together, and these are their ends.
fn scroll_to_work() {
  Window.scroll_into_view("camera")
  Window.scroll_into_view(if @subject is :question(_) { "time-scale" } else { "strip" })
}

pub fn go_on() {
  if @next_question is some(room) { return ask(room) }
  if estate.survey.next_timber() is some(site) { pick(site) } else { step_back() }
}

pub fn step_back() {
  @subject = :whole_house
  camera.show_all()
}

pub fn slide_to(year: Int) {
  @slid_to = year
  @refused_year = none
}

pub fn point_at(ring: Size?) { @pointed_ring = ring }

// It stops at the pith, and past the last ring no ring is picked out.
pub fn point_inward(steps: Int) {
  site = @picked else return
  pith = estate.house.timber(site).rings.size - 1
  from: Int = @pointed_ring else -1
  point_at(Size.of(min(from + steps, pith)))
}

pub fn slide_by(years: Int) { slide_to(@ring_year + years) }

pub fn slide_to_true_year() {
  site = @picked else return
  slide_to(estate.house.timber(site).last_year)
}

pub fn give_hint() {
  site = @picked else return
  around = clues.years_around(estate.house.timber(site).last_year)
  @hint = around
  slide_to(@ring_year.clamp(around.first - 1, around.last + 1))
}

pub fn pin() {
  site = @picked else return
  if not @can_slide { return }
  if estate.survey.match_at(site, @ring_year) is some(found) {
    estate.record_pin(found)
    if estate.survey.awaits_answer(site.room) { ask(site.room) }
  } else {
    @refused_year = @ring_year
  }
}

pub fn take_back() {
  site = @picked else return
  estate.take_back(site)
  pick(site)
}

pub fn ask(room: Room) {
  @subject = :question(room)
  @refused_answer = none
  camera.show_all()
  controls.take_focus()
  scroll_to_work()
}

pub fn put_off() {
  step_back()
  controls.take_focus()
}

pub fn answer(verdict: Verdict) {
  room = @asked else return
  if estate.survey.judgment(room, verdict) is some(found) {
    estate.record_answer(found)
  } else {
    @refused_answer = verdict
  }
}
