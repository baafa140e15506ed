// What can be concluded about the house. These functions go only by what the pinned timbers show,
// and their claims say that the conclusions are true to what really happened.
import ./evidence { Evidence }
import ./house { House }
import ./layout { Room, Site }
import ./readings { Role, Verdict }
import ./rings { Year }
import ./survey { Survey }
import ./years { Years }

// Each finding about a room is given as soon as this is so, and no sooner.
pub spec fn is_settled(survey: Survey, room: Room) -> Bool {
  if survey.house.is_worn { survey.judged.has(room) } else { has_dated_pair(survey, room) }
}

// Whether she has dated two of a room's timbers to one winter.
spec fn has_dated_pair(survey: Survey, room: Room) -> Bool {
  any a: Site {
    a.room == room and any b: Site {
      a != b
        and b.room == room
        and survey.dates.has(a)
        and survey.dates.get(a) == survey.dates.get(b)
    }
  }
}

// A room's span. Unless the house is worn, that's one year.
pub fn years_built(survey: Survey, room: Room) -> Years? {
  spec history = survey.house.history
  claim if result is some(span) { span.first <= history.year_built(room) <= span.last }
  claim if result is some(span) {
    if survey.house.is_worn { span == history.span(room) } else { span.first == span.last }
  }

  claim (result is not none) == is_settled(survey, room)
  claim if survey.is_finished() { result is not none }

  if not survey.house.is_worn { return Years.only(try year_of_pair(survey, room)) }
  proof house.truth_is_a_reading(survey.house, room.first_site())
  if survey.judged.has(room) { survey.house.history.span(room) } else { none }
}

// A room went up in the summer after two of its timbers were cut.
fn year_of_pair(survey: Survey, room: Room) -> Year? {
  require not survey.house.is_worn
  claim if result is some(year) { year == survey.house.history.year_built(room) }
  claim (result is not none) == has_dated_pair(survey, room)

  prove every site: Site {
    survey.house.timber(site).last_year == survey.house.timber(site).cut
  }

  paired = try Site.all.first_where(site => site.room == room and has_twin(survey.dates, site))
  (try survey.dates.get(paired)) + 1
}

fn has_twin(dates: Map<Site, Year>, site: Site) -> Bool {
  dates.has(site) and Site.all.any(other => {
    other != site and other.room == site.room and dates.get(other) == dates.get(site)
  })
}

// How a room compares with the family's story.
pub fn verdict(survey: Survey, room: Room) -> Verdict? {
  spec built = survey.house.history.year_built(room)
  claim match result {
    none => not survey.is_finished()
    some(:older) => built < survey.house.legend
    some(:as_told) => built == survey.house.legend
    some(:added) => built > survey.house.legend
    some(:cant_tell) => survey.house.is_worn
  }

  claim (result is not none) == is_settled(survey, room)
  claim if survey.house.is_worn and result is not none { result == survey.house.right_answer(room) }

  readings.judge(try years_built(survey, room), survey.house.legend)
}

// Whether the family may be right or wrong about a room, for all that its timbers show.
pub fn is_left_open(survey: Survey, room: Room) -> Bool {
  spec trio = survey.house.history.trio(room.first_site())
  claim result
    == (verdict(survey, room) == :cant_tell and readings.has_reading(trio, survey.house.legend))

  verdict(survey, room) == :cant_tell
    and survey.house.history.trio(room.first_site()).allows(survey.house.legend)
}

// Whether the family is wrong about a room, though it can't be told if it's older or later.
pub fn is_ruled_out(survey: Survey, room: Room) -> Bool {
  spec trio = survey.house.history.trio(room.first_site())
  spec legend = survey.house.legend
  claim result == (verdict(survey, room) == :cant_tell and not readings.has_reading(trio, legend))

  // She's never told that the family is wrong when they're right, nor told before she has answered.
  claim if result {
    survey.house.history.year_built(room) != legend and survey.judged.has(room)
  }

  // It could be older, and it could be later.
  claim if result {
    span = survey.house.history.span(room)
    span.first < legend < span.last
      and readings.has_reading(trio, span.first)
      and readings.has_reading(trio, span.last)
  }

  proof readings.says_all_it_can(trio)
  verdict(survey, room) == :cant_tell and not is_left_open(survey, room)
}

// The summers that fit a judged room's timbers, in order.
pub fn summers_that_fit(survey: Survey, room: Room) -> List<Int> {
  claim every summer: Int {
    result.has(summer)
      == (survey.judged.has(room)
        and readings.has_reading(survey.house.history.trio(room.first_site()), summer))
  }

  if not survey.judged.has(room) { return [] }
  survey.house.history.trio(room.first_site()).every_summer()
}

// Whether the evidence lets a timber be either original or a repair.
pub spec fn is_in_doubt(house: House, site: Site) -> Bool {
  house.is_worn and house.history.trio(site).role() is none
}

// How a timber came to be in its room, once both of them have been dated.
pub fn role(survey: Survey, site: Site) -> Role? {
  spec timber = survey.house.timber(site)
  spec room_year = survey.house.history.year_built(site.room)
  claim match result {
    none => not survey.is_finished() or is_in_doubt(survey.house, site)
    some(:original) => timber.installed == room_year and timber.installed == timber.cut + 1
    some(:reused) => timber.installed == room_year and timber.installed > timber.cut + 1
    some(:repair) => timber.installed > room_year
  }

  claim (result is not none)
    == (survey.dates.has(site)
      and is_settled(survey, site.room)
      and not is_in_doubt(survey.house, site))

  built = try years_built(survey, site.room)
  if survey.house.is_worn {
    // A role that every reading gives is the true one.
    proof house.truth_is_a_reading(survey.house, site)
    return survey.house.history.trio(site).role()
  }

  cut = try survey.dates.get(site)
  if cut + 1 == built.first { return :original }
  if cut < built.first { :reused } else { :repair }
}

pub fn years_installed(survey: Survey, site: Site) -> Years? {
  claim if result is some(span) {
    span.first <= survey.house.timber(site).installed <= span.last
  } else {
    not survey.is_finished()
  }

  claim if result is some(span) {
    if survey.house.is_worn {
      result == survey.house.history.trio(site).years_installed()
    } else {
      span.first == span.last
    }
  }

  claim (result is not none) == (survey.dates.has(site) and is_settled(survey, site.room))

  // The page never says that a beam went in before its tree could have been cut.
  claim if result is some(span) {
    years_cut(survey, site) is some(cut) and cut.first < span.first
  }

  built = try years_built(survey, site.room)
  if survey.house.is_worn {
    proof house.truth_is_a_reading(survey.house, site)
    return survey.house.history.trio(site).years_installed()
  }

  Years.only(max((try survey.dates.get(site)) + 1, built.first))
}

// A pinned timber's span.
pub fn years_cut(survey: Survey, site: Site) -> Years? {
  spec timber = survey.house.timber(site)
  claim (result is not none) == survey.dates.has(site)
  claim if result is some(span) { span.first <= timber.cut <= span.last }
  claim if result is some(span) {
    if survey.house.is_worn { span == Evidence.of(timber).cut } else { span.first == span.last }
  }

  if survey.dates.has(site) { Evidence.of(survey.house.timber(site)).cut } else { none }
}
