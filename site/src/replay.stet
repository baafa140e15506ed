// Once the survey is finished, the house can be seen as it stood in any year.
import icons { Icon }
import ./camera
import ./chronicle
import ./estate
import ./layout { Room, Site }
import ./rings { present }
import ./visit

// While it plays, a year passes this quickly, and each event is held for this long.
const year_time = 25ms
const event_time = 2200ms

var chosen_year = present

// A worn timber may go in as late as the present, which then has a caption if she comes up to it.
var has_begun = false

live is_offered = estate.survey.is_finished() and visit.is_at_whole_house
live events = chronicle.events(estate.survey)

// The year that's shown, unless that's the present.
pub live year: Int? = if @is_offered and @chosen_year < present { @chosen_year } else { none }
live captioned_year: Int? = if @has_begun and has_event(present) { @chosen_year } else { @year }

fn has_event(wanted: Int) -> Bool { @events.any(event => event.year == wanted) }

task return_to_present {
  restart on @is_offered, estate.number

  play.stop()
  @chosen_year = present
  @has_begun = false
}

pub fn is_unbuilt(room: Room) -> Bool {
  @year is some(shown) and not chronicle.is_standing(estate.survey, room, shown)
}

pub fn is_absent(site: Site) -> Bool {
  @year is some(shown) and not chronicle.is_in_place(estate.survey, site, shown)
}

action play() {
  skip if running

  camera.show_all()
  @has_begun = true
  if @chosen_year == present { @chosen_year = @events.first()?.year else present }
  while @chosen_year < present {
    await sleep(if has_event(@chosen_year) { event_time } else { year_time })
    @chosen_year += 1
  }

  if has_event(present) { await sleep(event_time) }
  @has_begun = false
}

fn choose(wanted: Int) {
  play.stop()
  @chosen_year = wanted
  @has_begun = true
}

pub view ReplayControls() {
  <div class="replay">
    <input
      type="range"
      aria-label="Year shown"
      min={estate.survey.first_year()}
      max={present}
      value={@chosen_year}
      on.input={choose(value)}
    />
    <button class="primary" on.click={if play.running { play.stop() } else { play() }}>
      if play.running {
        <Icon name={icons.pause}/>"Pause"
      } else {
        <Icon name={icons.play}/>"Watch it grow"
      }
    </button>
  </div>
}

// The year that's shown, and the last thing that had happened by then.
pub view Caption() {
  shown = @captioned_year else return
  latest = @events.last_where(event => event.year <= shown)?.year

  <div class="caption">
    <b>"{shown}"</b>
    <p>
      if latest is some(then) {
        told = @events.filter(event => event.year == then)
        if then < shown and told.any(event => event.is_exact) { "{then}: " }
        {told.map(event => event.text).join(" ")}
      } else if estate.house.is_worn {
        "No room is known to be standing yet."
      } else {
        "The oldest timbers are still young trees."
      }
    </p>
  </div>
}
