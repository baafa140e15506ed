// What the visitor is looking at, and what she has found.
import ./builder
import ./camera
import ./clues
import ./layout { Site }
import ./measurements
import ./rings { Year, present }
import ./survey { Survey }

type Subject = whole_house | oak | timber(Site)

// How far along a timber is.
pub table Standing | label: Str {
  out_of_reach     | "too old for the chain so far"
  ready            | "ready to be dated"
  dated            | "dated"
}

var subject = Subject.whole_house
var slid_to: Year = present

// Whether she has tried to pin the timber where it now lies, and it didn't match.
pub var was_refused = false

// The years that a hint has narrowed the picked timber down to.
pub var hint: clues.Years? = none

pub var survey = Survey(builder.build(1))

pub live house = @survey.house
pub live is_at_oak = @subject == :oak
pub live picked: Site? = if @subject is :timber(site) { site } else { none }

// The year that the picked timber's bark ring lies against.
pub live bark_year = if @picked is some(site) {
  @survey.dates.get(site) else @slid_to
} else {
  @slid_to
}

pub fn standing(site: Site) -> Standing {
  if @survey.dates.has(site) { return :dated }
  if @survey.is_ready(site) { :ready } else { :out_of_reach }
}

pub fn pick(site: Site) {
  if @picked != site {
    @subject = :timber(site)
    @hint = none
    slide_to(clues.starting_year(@survey, site))
  }

  camera.close_in(measurements.place(site), measurements.beam_size)
  Window.focus("strip")
}

pub fn pick_next() {
  if @survey.next_timber() is some(site) { pick(site) } else { step_back() }
}

pub fn look_at_oak() {
  @subject = :oak
  camera.close_in(measurements.oak_quarter, measurements.beam_size)
}

pub fn step_back() {
  @subject = :whole_house
  camera.show_all()
}

pub fn slide_to(year: Int) {
  @slid_to = clues.within_chain(@survey, year)
  @was_refused = false
}

pub fn slide_by(years: Int) { slide_to(@slid_to + years) }

// The first hint narrows the search, and the second ends it.
pub fn give_hint() {
  site = @picked else return
  cut = @house.timber(site).cut
  if @hint is not none {
    slide_to(cut)
    Window.focus("strip")
    return
  }

  years = clues.years_around(cut)
  @hint = years
  slide_to(if @slid_to < years.first { years.first - 1 } else { min(@slid_to, years.last + 1) })
}

pub fn pin() {
  site = @picked else return
  if standing(site) != :ready { return }
  @was_refused = not @survey.pin(site, @slid_to)
}
