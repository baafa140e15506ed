// What can be concluded about the house. These functions go only by the dates that the visitor has
// found, and their claims say that the conclusions are what really happened.
import ./layout { Room, Site }
import ./readings { Role, Verdict }
import ./rings { Year }
import ./survey { Survey }

// Whether she has dated two of a room's timbers to one winter. Each finding is given as soon as
// that's so, and no sooner.
pub spec fn has_dated_pair(survey: Survey, room: Room) -> Bool {
  any a: Site {
    a.room == room and any b: Site {
      a != b
        and b.room == room
        and survey.dates.has(a)
        and survey.dates.get(a) == survey.dates.get(b)
    }
  }
}

// A room went up in the summer after two of its timbers were cut.
pub fn year_built(survey: Survey, room: Room) -> Year? {
  claim if result is some(year) { year == survey.house.history.year_built(room) }
  claim (result is not none) == has_dated_pair(survey, room)

  paired = try Site.all.first_where(site => site.room == room and has_twin(survey.dates, site))
  (try survey.dates.get(paired)) + 1
}

fn has_twin(dates: Map<Site, Year>, site: Site) -> Bool {
  dates.has(site) and Site.all.any(other => {
    other != site and other.room == site.room and dates.get(other) == dates.get(site)
  })
}

// How a room compares with the family's story.
pub fn verdict(survey: Survey, room: Room) -> Verdict {
  spec built = survey.house.history.year_built(room)
  claim match result {
    :unknown => not survey.is_complete()
    :older => built < survey.house.legend
    :as_told => built == survey.house.legend
    :added => built > survey.house.legend
    :cant_tell => false
  }

  claim (result != :unknown) == has_dated_pair(survey, room)

  year = year_built(survey, room) else return :unknown
  if year == survey.house.legend { return :as_told }
  if year < survey.house.legend { :older } else { :added }
}

// How a timber came to be in its room, once both of them have been dated.
pub fn role(survey: Survey, site: Site) -> Role? {
  spec timber = survey.house.timber(site)
  spec room_year = survey.house.history.year_built(site.room)
  claim match result {
    none => not survey.is_complete()
    some(:original) => timber.installed == room_year and timber.installed == timber.cut + 1
    some(:reused) => timber.installed == room_year and timber.installed > timber.cut + 1
    some(:repair) => timber.installed > room_year
  }

  claim (result is not none) == (survey.dates.has(site) and has_dated_pair(survey, site.room))

  cut = try survey.dates.get(site)
  built = try year_built(survey, site.room)
  if cut + 1 == built { return :original }
  if cut < built { :reused } else { :repair }
}

pub fn year_installed(survey: Survey, site: Site) -> Year? {
  claim if result is some(year) {
    year == survey.house.timber(site).installed
  } else {
    not survey.is_complete()
  }

  claim (result is not none) == (survey.dates.has(site) and has_dated_pair(survey, site.room))

  // The page never says that a beam went in before its tree was cut.
  claim if result is some(year) { survey.dates.get(site) is some(cut) and cut < year }

  cut = try survey.dates.get(site)
  max(cut + 1, try year_built(survey, site.room))
}
