// What can be concluded about the house.
//
// The code may look only at what the visitor knows: her dates and answers, the family's year,
// whether the house is worn, and `evidence_of` a pinned timber. The claims also look at what really
// happened, and say that the conclusions are true to it.
import ./evidence { Evidence }
import ./house { History, House }
import ./layout { Room, Site }
import ./readings { Role, Trio, Verdict }
import ./rings { Year }
import ./survey { Survey }
import ./years { Years }

// What a timber shows, once it's pinned.
pub fn evidence_of(survey: Survey, site: Site) -> Evidence? {
  claim (result is not none) == survey.dates.has(site)
  claim if result is some(shown) { shown == Evidence.of(survey.house.timber(site)) }

  if survey.dates.has(site) { Evidence.of(survey.house.timber(site)) } else { none }
}

// What a timber and the other two in its room show, once she has judged that room.
fn judged_trio(survey: Survey, site: Site) -> Trio? {
  claim (result is not none) == survey.judged.has(site.room)
  claim if result is some(trio) { trio == survey.house.history.trio(site) }

  if not survey.judged.has(site.room) { return none }
  (second, third) = site.mates()
  Trio {
    own: try evidence_of(survey, site),
    second: try evidence_of(survey, second),
    third: try evidence_of(survey, third),
  }
}

// Each finding about a room is given as soon as this is so, and no sooner.
pub spec fn is_settled(survey: Survey, room: Room) -> Bool {
  if survey.house.is_worn { survey.judged.has(room) } else { has_dated_pair(survey, room) }
}

// Whether she has dated two of a room's timbers to one winter.
spec fn has_dated_pair(survey: Survey, room: Room) -> Bool {
  any a: Site {
    a.room == room and any b: Site {
      a != b
        and b.room == room
        and survey.dates.has(a)
        and survey.dates.get(a) == survey.dates.get(b)
    }
  }
}

// What settles a room, from the side of one of its timbers. A worn room goes by every reading of
// all three. With bark, a date is the year that a tree was cut, so two that agree are enough.
type Grounds = trio(Trio) | pair(Pair)

// The summer that the pair gives, and when this timber was cut, if it has been dated.
data Pair { summer: Year, cut: Year? }

// Only here does the code ask which kind of house it is.
fn grounds(survey: Survey, site: Site) -> Grounds? {
  claim never uses History.timber except [evidence_of]
  claim never uses History.year_built
  claim (result is not none) == is_settled(survey, site.room)
  claim if survey.is_finished() { result is not none }

  if survey.house.is_worn {
    :trio(try judged_trio(survey, site))
  } else {
    :pair(Pair { summer: try year_of_pair(survey, site.room), cut: survey.dates.get(site) })
  }
}

fn Pair.role(self) -> Role? {
  cut = try @cut
  if cut + 1 == @summer { return :original }
  if cut < @summer { :reused } else { :repair }
}

fn Pair.years_installed(self) -> Years? { Years.only(max((try @cut) + 1, @summer)) }

// A room went up in the summer after two of its timbers were cut.
fn year_of_pair(survey: Survey, room: Room) -> Year? {
  require not survey.house.is_worn
  claim if result is some(year) { year == survey.house.history.year_built(room) }
  claim (result is not none) == has_dated_pair(survey, room)

  prove every site: Site {
    survey.house.timber(site).last_year == survey.house.timber(site).cut
  }

  paired = try Site.all.first_where(site => site.room == room and has_twin(survey.dates, site))
  (try survey.dates.get(paired)) + 1
}

fn has_twin(dates: Map<Site, Year>, site: Site) -> Bool {
  dates.has(site) and Site.all.any(other => {
    other != site and other.room == site.room and dates.get(other) == dates.get(site)
  })
}

// A pinned timber's span.
pub fn years_cut(survey: Survey, site: Site) -> Years? {
  spec timber = survey.house.timber(site)
  claim (result is not none) == survey.dates.has(site)
  claim if result is some(span) { span.first <= timber.cut <= span.last }
  claim if result is some(span) {
    if survey.house.is_worn { span == Evidence.of(timber).cut } else { span.first == span.last }
  }

  evidence_of(survey, site)?.cut
}

// A room's span. Unless the house is worn, that's one year.
pub fn years_built(survey: Survey, room: Room) -> Years? {
  spec history = survey.house.history
  claim if result is some(span) { span.first <= history.year_built(room) <= span.last }
  claim if result is some(span) {
    if survey.house.is_worn { span == history.span(room) } else { span.first == span.last }
  }

  claim (result is not none) == is_settled(survey, room)
  claim if survey.is_finished() { result is not none }

  proof house.truth_is_a_reading(survey.house, room.first_site())
  match try grounds(survey, room.first_site()) {
    :trio(trio) => trio.summers()
    :pair(pair) => Years.only(pair.summer)
  }
}

// How a room compares with the family's story.
pub fn verdict(survey: Survey, room: Room) -> Verdict? {
  spec built = survey.house.history.year_built(room)
  claim match result {
    none => not survey.is_finished()
    some(:older) => built < survey.house.legend
    some(:as_told) => built == survey.house.legend
    some(:added) => built > survey.house.legend
    some(:cant_tell) => survey.house.is_worn
  }

  claim (result is not none) == is_settled(survey, room)
  claim if survey.house.is_worn and result is not none { result == survey.house.right_answer(room) }

  readings.judge(try years_built(survey, room), survey.house.legend)
}

// Whether some reading of a room's timbers has it going up in that summer.
spec fn could_date_from(house: House, room: Room, summer: Int) -> Bool {
  readings.has_reading(house.history.room_trio(room), summer)
}

// Whether the family may be right or wrong about a room, for all that its timbers show.
pub fn is_left_open(survey: Survey, room: Room) -> Bool {
  claim result
    == (verdict(survey, room) == :cant_tell
      and could_date_from(survey.house, room, survey.house.legend))

  verdict(survey, room) == :cant_tell
    and judged_trio(survey, room.first_site()) is some(trio)
    and trio.allows(survey.house.legend)
}

// Whether the family is wrong about a room, though it can't be told if it's older or later.
pub fn is_ruled_out(survey: Survey, room: Room) -> Bool {
  spec legend = survey.house.legend
  claim result
    == (verdict(survey, room) == :cant_tell and not could_date_from(survey.house, room, legend))

  // She's never told that the family is wrong when they're right, nor told before she has answered.
  claim if result {
    survey.house.history.year_built(room) != legend and survey.judged.has(room)
  }

  // It could be older, and it could be later.
  claim if result {
    span = survey.house.history.span(room)
    span.first < legend < span.last
      and could_date_from(survey.house, room, span.first)
      and could_date_from(survey.house, room, span.last)
  }

  proof house.truth_is_a_reading(survey.house, room.first_site())
  proof readings.says_all_it_can(survey.house.history.room_trio(room))
  verdict(survey, room) == :cant_tell and not is_left_open(survey, room)
}

// The summers that fit a judged room's timbers, in order.
pub fn summers_that_fit(survey: Survey, room: Room) -> List<Int> {
  claim every summer: Int {
    result.has(summer) == (survey.judged.has(room) and could_date_from(survey.house, room, summer))
  }

  judged_trio(survey, room.first_site())?.every_summer() else []
}

// Whether the evidence lets a timber be either original or a repair.
pub spec fn is_in_doubt(house: House, site: Site) -> Bool {
  house.is_worn and house.history.trio(site).role() is none
}

// How a timber came to be in its room, once both of them have been dated.
pub fn role(survey: Survey, site: Site) -> Role? {
  spec timber = survey.house.timber(site)
  spec room_year = survey.house.history.year_built(site.room)
  claim match result {
    none => not survey.is_finished() or is_in_doubt(survey.house, site)
    some(:original) => timber.installed == room_year and timber.installed == timber.cut + 1
    some(:reused) => timber.installed == room_year and timber.installed > timber.cut + 1
    some(:repair) => timber.installed > room_year
  }

  claim (result is not none)
    == (survey.dates.has(site)
      and is_settled(survey, site.room)
      and not is_in_doubt(survey.house, site))

  // A role that every reading gives is the true one.
  proof house.truth_is_a_reading(survey.house, site)
  match try grounds(survey, site) {
    :trio(trio) => trio.role()
    :pair(pair) => pair.role()
  }
}

pub fn years_installed(survey: Survey, site: Site) -> Years? {
  claim if result is some(span) {
    span.first <= survey.house.timber(site).installed <= span.last
  } else {
    not survey.is_finished()
  }

  claim if result is some(span) {
    if survey.house.is_worn {
      result == survey.house.history.trio(site).years_installed()
    } else {
      span.first == span.last
    }
  }

  claim (result is not none) == (survey.dates.has(site) and is_settled(survey, site.room))

  // The page never says that a beam went in before its tree could have been cut.
  claim if result is some(span) {
    years_cut(survey, site) is some(cut) and cut.first < span.first
  }

  proof house.truth_is_a_reading(survey.house, site)
  match try grounds(survey, site) {
    :trio(trio) => trio.years_installed()
    :pair(pair) => pair.years_installed()
  }
}
