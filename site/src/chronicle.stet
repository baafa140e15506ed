// The house's story in order, as the timbers tell it.
import ./findings
import ./house
import ./layout { Room, Site }
import ./readings { Verdict }
import ./survey { Survey }
import ./telling { listed }
import ./years { Years }

// If it isn't exact, it happened by that year, and its text says so.
pub data Event { year: Int, is_exact: Bool, text: Text }

fn Event.within(span: Years, what: Str, rest: Str = ".") -> Event {
  limit = if span.is_exact() { "" } else { " by {span.last}" }
  Event { year: span.last, is_exact: span.is_exact(), text: "{what}{limit}{rest}" }
}

// Whether the replay shows a room in this year. That's from the last in which it could have gone
// up.
pub fn is_standing(survey: Survey, room: Room, year: Int) -> Bool {
  spec history = survey.house.history
  claim if survey.is_finished() {
    result
      == if survey.house.is_worn {
        history.span(room).last <= year
      } else {
        history.year_built(room) <= year
      }
  }

  claim if result { history.year_built(room) <= year }

  findings.years_built(survey, room) is some(built) and built.last <= year
}

// Whether it shows a timber.
pub fn is_in_place(survey: Survey, site: Site, year: Int) -> Bool {
  claim if survey.is_finished() {
    result
      == if survey.house.is_worn {
        survey.house.history.trio(site).years_installed() is some(span) and span.last <= year
      } else {
        survey.house.timber(site).installed <= year
      }
  }

  // No beam is ever shown while its tree still grew, or hanging where there's no room yet.
  claim if result {
    survey.house.timber(site).cut < year and survey.house.history.year_built(site.room) <= year
  }

  claim if result { is_standing(survey, site.room, year) }

  proof house.any_timber_gives_its_rooms_span(survey.house.history, site)
  findings.years_installed(survey, site) is some(installed) and installed.last <= year
}

// Rooms that went up in one summer share an event.
pub fn events(survey: Survey) -> List<Event> {
  claim every at in 1..result.size { result[at - 1].year <= result[at].year }

  spans = Room.all.filter_map(room => findings.years_built(survey, room))
  var found = List<Event>()
  for span in Set.of(spans.filter(it => it.is_exact())) { found.push(raising(survey, span)) }
  found.extend(Room.all.filter_map(room => vague_raising(survey, room)))
  found.extend(Site.all.filter_map(site => mishap(survey, site)))
  found.sorted_by(event => event.year)
}

fn raising(survey: Survey, summer: Years) -> Event {
  rooms = Room.all.filter(room => findings.years_built(survey, room) == summer)
  verb = if rooms.size == 1 { "goes" } else { "go" }
  is_as_told = summer == Years.only(survey.house.legend)
  aside = if is_as_told { ", in the summer that the family remembers" } else { "" }
  Event.within(summer, "The {names(rooms)} {verb} up{aside}")
}

// A room with a longer span has its own event, since nothing says that it went up with any other.
fn vague_raising(survey: Survey, room: Room) -> Event? {
  span = try findings.years_built(survey, room)
  if span.is_exact() { return none }
  own = room.sites().filter(site => findings.role(survey, site) is some(:original | :reused))
  timbers = if own.is_empty() {
    ""
  } else {
    ", with its {listed(own.map(site => Text(site.part)))}"
  }

  Event.within(span, "The {names([room])} goes up", rest: "{timbers}.")
}

fn mishap(survey: Survey, site: Site) -> Event? {
  part = site.label().lower_ascii()
  installed = try findings.years_installed(survey, site)
  match findings.role(survey, site) {
    some(:original) => none
    some(:repair) => Event.within(installed, "The {part} is replaced")
    some(:reused) => Event.within(
      try years_cut_for_reuse(survey, site),
      "A tree is cut for some other building",
      rest: ". One day it will be the {part}.",
    )
    none => Event.within(installed, "The {part} goes in")
  }
}

// A reused timber was cut before its room's own were, though its span may run on past them.
fn years_cut_for_reuse(survey: Survey, site: Site) -> Years? {
  claim if findings.role(survey, site) == :reused {
    result is some(span) and span.first <= survey.house.timber(site).cut <= span.last
  }

  claim if result is some(span) { not is_standing(survey, site.room, span.last) }

  cut = try findings.years_cut(survey, site)
  last_winter = (try findings.years_built(survey, site.room)).last - 1
  Years.between(cut.first, min(cut.last, last_winter - 1))
}

// Such as "kitchen, hall and parlor".
fn names(rooms: [Room]) -> Text { listed(rooms.map(room => room.label.lower_ascii())) }

pub fn headline(survey: Survey) -> Text {
  count = rooms_judged(survey, :as_told).size

  // They may be right about a room that's left open, too.
  right = if rooms_left_open(survey).is_empty() { "right" } else { "proved right" }
  "The {survey.house.family}s are {right} about {count.with_noun("room", "rooms")} of {Room.all.size}"
}

pub fn summary(survey: Survey) -> Text {
  [
    sentence(rooms_judged(survey, :as_told), "did go up in {survey.house.legend}"),
    sentence(rooms_judged(survey, :older), "already stood"),
    sentence(rooms_judged(survey, :added), "came later"),
    sentence(
      Room.all.filter(room => findings.is_ruled_out(survey, room)),
      "didn't go up in {survey.house.legend}, but could be older or later",
    ),
    sentence(rooms_left_open(survey), "can't be told either way"),
  ]
    .filter_map(it => it)
    .join(" ")
}

fn rooms_judged(survey: Survey, verdict: Verdict) -> List<Room> {
  claim if survey.is_finished() {
    every room: Room {
      built = survey.house.history.year_built(room)
      is_untold = survey.house.is_worn and survey.house.right_answer(room) == :cant_tell
      result.has(room) == match verdict {
        :cant_tell => is_untold
        _ if is_untold => false
        :older => built < survey.house.legend
        :as_told => built == survey.house.legend
        :added => built > survey.house.legend
      }
    }
  }

  rooms = Room.all.filter(room => findings.verdict(survey, room) == verdict)
  prove every room: Room {
    rooms.has(room) == (findings.verdict(survey, room) == verdict)
  }

  rooms
}

fn rooms_left_open(survey: Survey) -> List<Room> {
  Room.all.filter(room => findings.is_left_open(survey, room))
}

fn sentence(rooms: [Room], ending: Str) -> Text? {
  if rooms.is_empty() { none } else { "The {names(rooms)} {ending}." }
}

expect names([:hall]) == "hall"
expect names([:kitchen, :hall, :loom_room]) == "kitchen, hall and loom room"
