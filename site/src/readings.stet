// What a worn room's three timbers say together. A reading is one way that things could have gone:
// a summer for the room, and a year for each timber's cutting.
import ./evidence { Evidence }
import ./years { Years, covering }

// A repair was cut at least this many years after its room's own timbers.
pub const repair_gap = 20

pub type Role = original | reused | repair

// How a room compares with the family's story.
pub type Verdict = older | as_told | added | cant_tell

// The right answer for a room with this span.
pub fn judge(span: Years, legend: Int) -> Verdict {
  claim (result == :older) == every year in span.first..=span.last { year < legend }
  claim (result == :added) == every year in span.first..=span.last { year > legend }
  claim (result == :as_told) == every year in span.first..=span.last { year == legend }

  if span.last < legend { return :older }
  if span.first > legend { return :added }
  if span.is_exact() { :as_told } else { :cant_tell }
}

// A room's timbers, from the side of the one that's being asked about.
pub data Trio { own: Evidence, second: Evidence, third: Evidence }

pub fn Trio.turned(self) -> Trio { Trio { own: @second, second: @third, third: @own } }

// The rules, which the claims below hold the code to.
pub spec fn is_reading(trio: Trio, summer: Int, own: Int, second: Int, third: Int) -> Bool {
  winter = summer - 1
  could_serve(trio.own, own, winter)
    and could_serve(trio.second, second, winter)
    and could_serve(trio.third, third, winter)
    and if own == winter {
      second == winter or third == winter
    } else {
      second == winter and third == winter
    }
}

// Whether the timbers allow the room to have gone up in that summer.
pub spec fn has_reading(trio: Trio, summer: Int) -> Bool {
  any own: Int {
    any second: Int {
      any third: Int { is_reading(trio, summer, own, second, third) }
    }
  }
}

spec fn could_serve(timber: Evidence, cut: Int, winter: Int) -> Bool {
  timber.cut.first <= cut <= timber.cut.last
    and if timber.has_mortise { cut < winter } else { cut == winter or cut >= winter + 20 }
}

// The summers after a winter from `first` to `last` in which both of the others could be original.
fn Trio.summers_of_others(self, first: Int, last: Int) -> Years? {
  if @second.has_mortise or @third.has_mortise { return none }
  Years.between(
    max(first, max(@second.cut.first, @third.cut.first)) + 1,
    min(last, min(@second.cut.last, @third.cut.last)) + 1,
  )
}

// The summers that fit if this timber is the odd one out: reused with a mortise, or else a repair.
fn Trio.summers_if_odd(self) -> Years? {
  if @own.has_mortise {
    @summers_of_others(@own.cut.first + 1, @second.cut.last)
  } else {
    @summers_of_others(@second.cut.first, @own.cut.last - repair_gap)
  }
}

fn Trio.summers_if_none_odd(self) -> Years? {
  if @own.has_mortise { none } else { @summers_of_others(@own.cut.first, @own.cut.last) }
}

// The summers for each of the four ways that a room can fit: with one of its timbers the odd one
// out, or with none. This timber is the odd one in the first, and original in the rest.
fn Trio.ways_to_fit(self) -> [Years?; 4] {
  next = @turned()
  [@summers_if_odd(), next.summers_if_odd(), next.turned().summers_if_odd(), @summers_if_none_odd()]
}

fn Trio.summers_if_original(self) -> Years? {
  [_, second_odd, third_odd, none_odd] = @ways_to_fit()
  covering(none_odd, covering(second_odd, third_odd))
}

// The room's span. It's none if no reading fits.
pub fn Trio.summers(self) -> Years? {
  [own_odd, second_odd, third_odd, none_odd] = @ways_to_fit()
  covering(covering(own_odd, second_odd), covering(third_odd, none_odd))
}

// Whether a reading has this summer. One that's inside the room's span may have none.
pub fn Trio.allows(self, summer: Int) -> Bool {
  claim result == has_reading(self, summer)

  is_allowed = @ways_to_fit().any(way => way is some(summers) and summers.has(summer))
  prove if is_allowed { could_go_up(self, summer) }
  is_allowed
}

// The summers that have a reading, in order.
pub fn Trio.every_summer(self) -> List<Int> {
  claim every summer: Int { result.has(summer) == has_reading(self, summer) }

  span = @summers() else return []
  var found = List<Int>()
  for summer in span.first..=span.last {
    invariant every year: Int {
      found.has(year) == (year < summer and has_reading(self, year))
    }

    if @allows(summer) { found.push(summer) }
  }

  found
}

// It's none if the timber could be either original or a repair.
pub fn Trio.role(self) -> Role? {
  if @own.has_mortise { return :reused }
  if @summers_if_odd() is none { return :original }
  if @summers_if_original() is none { :repair } else { none }
}

// The first and last years in which the timber could have gone in.
pub fn Trio.years_installed(self) -> Years? {
  // That's after its tree could have been cut, and it isn't sure to be there before its room is.
  claim if result is some(span) { @own.cut.first < span.first }
  claim if result is some(span) { @summers() is some(room) and room.last <= span.last }

  if @own.has_mortise { return @summers() }
  repaired = @summers_if_odd() else return @summers()
  earliest_cut = max(@own.cut.first, repaired.first - 1 + repair_gap)
  covering(@summers_if_original(), Years.between(earliest_cut + 1, @own.cut.last + 1))
}

pub spec fn role_in(summer: Int, cut: Int) -> Role {
  if cut + 1 == summer { return :original }
  if cut < summer { :reused } else { :repair }
}

// Nothing that's concluded rules out a reading that fits, so it never says more than the evidence.
pub proof fn allows_every_reading(trio: Trio, summer: Int, cut: Int, second: Int, third: Int) {
  require is_reading(trio, summer, cut, second, third)
  claim trio.summers() is some(span) and span.first <= summer <= span.last
  claim trio.years_installed() is some(span) and span.first <= max(summer, cut + 1) <= span.last
  claim if trio.role() is some(role) { role == role_in(summer, cut) }
}

// A year in which a timber could have been cut, if its room could have gone up in that summer.
spec fn cut_for(timber: Evidence, summer: Int) -> Int {
  if timber.has_mortise { return timber.cut.first }
  if timber.cut.first < summer { summer - 1 } else { timber.cut.last }
}

spec fn fits(trio: Trio, summer: Int, cut: Int) -> Bool {
  is_reading(trio, summer, cut, cut_for(trio.second, summer), cut_for(trio.third, summer))
}

spec fn could_go_up(trio: Trio, summer: Int) -> Bool {
  fits(trio, summer, cut_for(trio.own, summer))
}

spec fn could_be_repair(trio: Trio, installed: Int) -> Bool {
  trio.summers_if_odd() is some(span)
    and span.first < installed
    and fits(trio, span.first, installed - 1)
}

// Nor does it say less. Each end of a span has a reading, and so has each role that's left open.
pub proof fn says_all_it_can(trio: Trio) {
  claim if trio.summers() is some(span) {
    could_go_up(trio, span.first) and could_go_up(trio, span.last)
  }

  claim if trio.years_installed() is some(span) {
    (could_go_up(trio, span.first) or could_be_repair(trio, span.first))
      and (could_go_up(trio, span.last) or could_be_repair(trio, span.last))
  }

  claim if trio.role() is none {
    could_be_repair(trio, trio.own.cut.last + 1)
      and trio.summers_if_original() is some(span)
      and fits(trio, span.first, span.first - 1)
  }
}

pub proof fn any_side_gives_one_span(trio: Trio) { claim trio.turned().summers() == trio.summers() }
