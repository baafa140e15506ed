// The house's story in order, as the timbers tell it.
import ./findings
import ./layout { Room, Site }
import ./readings { Verdict }
import ./survey { Survey }

pub data Event { year: Int, text: Text }

// Whether the replay shows a room in this year. That's from the last in which it could have gone
// up.
pub fn is_standing(survey: Survey, room: Room, year: Int) -> Bool {
  spec history = survey.house.history
  claim if survey.is_finished() {
    result
      == if survey.house.is_worn {
        history.span(room).last <= year
      } else {
        history.year_built(room) <= year
      }
  }

  claim if result { history.year_built(room) <= year }

  findings.years_built(survey, room) is some(built) and built.last <= year
}

// Whether it shows a timber.
pub fn is_in_place(survey: Survey, site: Site, year: Int) -> Bool {
  claim if survey.is_finished() {
    result
      == if survey.house.is_worn {
        survey.house.history.trio(site).years_installed() is some(span) and span.last <= year
      } else {
        survey.house.timber(site).installed <= year
      }
  }

  // No beam is ever shown while its tree still grew, or hanging where there's no room yet.
  claim if result {
    survey.house.timber(site).cut < year and survey.house.history.year_built(site.room) <= year
  }

  claim if result { is_standing(survey, site.room, year) }

  findings.years_installed(survey, site) is some(installed) and installed.last <= year
}

// Rooms that went up in one summer share an event.
pub fn events(survey: Survey) -> List<Event> {
  claim every at in 1..result.size { result[at - 1].year <= result[at].year }

  built = Set.of(Room.all.filter_map(room => findings.years_built(survey, room)?.last))
  var found = List<Event>()
  for year in built { found.push(raising(survey, year)) }
  found.extend(Site.all.filter_map(site => mishap(survey, site)))
  found.sorted_by(event => event.year)
}

fn raising(survey: Survey, year: Int) -> Event {
  rooms = Room.all.filter(room => findings.years_built(survey, room)?.last == year)
  verb = if rooms.size == 1 { "goes" } else { "go" }
  aside = if year == survey.house.legend { ", in the summer that the family remembers" } else { "" }
  Event { year, text: "The {names(rooms)} {verb} up{aside}." }
}

fn mishap(survey: Survey, site: Site) -> Event? {
  part = site.label().lower_ascii()
  match try findings.role(survey, site) {
    :original => none
    :repair => Event {
      year: try findings.years_installed(survey, site)?.last,
      text: "The {part} is replaced.",
    }
    :reused => Event {
      year: try survey.dates.get(site),
      text: "A tree is cut for some other building. One day it will be the {part}.",
    }
  }
}

// Such as "kitchen, hall and parlor".
fn names(rooms: [Room]) -> Text {
  words = rooms.map(room => room.label.lower_ascii())
  last = words.last() else return ""
  if words.size == 1 { last } else { "{words[..words.size - 1].join(", ")} and {last}" }
}

pub fn headline(survey: Survey) -> Text {
  count = rooms_judged(survey, :as_told).size
  "The {survey.house.family}s are right about {count.with_noun("room", "rooms")} of {Room.all.size}"
}

pub fn summary(survey: Survey) -> Text {
  [
    sentence(rooms_judged(survey, :as_told), "did go up in {survey.house.legend}"),
    sentence(rooms_judged(survey, :older), "already stood"),
    sentence(rooms_judged(survey, :added), "came later"),
  ]
    .filter_map(it => it)
    .join(" ")
}

fn rooms_judged(survey: Survey, verdict: Verdict) -> List<Room> {
  claim if survey.is_finished() {
    every room: Room {
      built = survey.house.history.year_built(room)
      is_untold = survey.house.is_worn and survey.house.right_answer(room) == :cant_tell
      result.has(room) == match verdict {
        :unknown => false
        :cant_tell => is_untold
        _ if is_untold => false
        :older => built < survey.house.legend
        :as_told => built == survey.house.legend
        :added => built > survey.house.legend
      }
    }
  }

  rooms = Room.all.filter(room => findings.verdict(survey, room) == verdict)
  prove every room: Room {
    rooms.has(room) == (findings.verdict(survey, room) == verdict)
  }

  rooms
}

fn sentence(rooms: [Room], ending: Str) -> Text? {
  if rooms.is_empty() { none } else { "The {names(rooms)} {ending}." }
}

expect names([:hall]) == "hall"
expect names([:kitchen, :hall, :loom_room]) == "kitchen, hall and loom room"
