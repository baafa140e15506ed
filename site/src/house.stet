// A house that's fit to be explored. The builder proposes drafts, and `House.keep` is the only way
// for one to become a House.
import ./envelope { WidthRange, is_clear, is_inside }
import ./evidence { Evidence, edge }
import ./layout { Room, Site }
import ./readings { Trio, Verdict, repair_gap }
import ./rings { Width, Year, least_overlap }
import ./timber { Timber }
import ./years { Years }

// What really happened. `built` has a year for each Room, and `timbers` has one for each Site.
pub data History { built: List<Year>, timbers: List<Timber> }
  where built.size == Room.all.size and timbers.size == Site.all.size

pub fn History.timber(self, site: Site) -> read Timber { @timbers[Int(site)] }
pub fn History.year_built(self, room: Room) -> Year { @built[Int(room)] }

// Whether these are two timbers of one room that were cut in the same winter.
pub fn History.are_pair(self, a: Site, b: Site) -> Bool {
  a != b and a.room == b.room and @timber(a).cut == @timber(b).cut
}

// A timber went in with its room, unless its tree was still growing then.
fn History.went_in_on_time(self, site: Site) -> Bool {
  (timber, built) = (@timber(site), @year_built(site.room))
  timber.installed == if timber.cut < built { built } else { timber.cut + 1 }
}

// Whether the cutting dates are enough to work out the rest. Each room has a pair of timbers, and
// any pair was cut in the winter before its room went up.
pub fn History.is_readable(self) -> Bool {
  Site.all.all(site => @went_in_on_time(site))
    and Room.all.all(
      room => Site.all.any(a => a.room == room and Site.all.any(b => @are_pair(a, b)))
    )
    and Site.all.all(
      a => Site.all.all(b => not @are_pair(a, b) or @timber(a).cut + 1 == @year_built(a.room))
    )
}

// Whether what she's told about this kind of house is true of a timber.
fn History.keeps_to_its_kind(self, site: Site, is_worn: Bool) -> Bool {
  (timber, winter) = (@timber(site), @year_built(site.room) - 1)
  if not is_worn { return timber.sapwood is none }
  timber.sapwood is not none and not (winter < timber.cut < winter + repair_gap)
}

pub data Draft {
  family: Text,
  legend: Year,
  oak: List<Width>,
  history: History,
  is_worn: Bool = false,
}

pub type Flaw = unreadable | out_of_reach | ambiguous | barely_worn | too_vague

pub type House {
  pub readonly family: Text,
  // The summer in which the family says that it all went up.
  pub readonly legend: Year,
  // The rings of the freshly cut tree.
  pub readonly oak: List<Width>,
  pub readonly history: History,
  // The narrowest and the widest ring of each year, from the present back.
  pub readonly envelope: List<WidthRange>,
  pub readonly is_worn: Bool,
}
  claim @history.is_readable()
  claim every site: Site { @history.keeps_to_its_kind(site, @is_worn) }
  // Every timber overlaps the oak or a younger timber by enough to be dated from it.
  claim every site: Site { is_linked(@oak, @history, site) }
  // Every timber's true position is its clear best match, on any chain made of this house's wood.
  claim is_inside(@envelope, @oak, 0)
  claim every timber in @history.timbers {
    is_inside(@envelope, timber.rings, timber.offset()) and is_clear(timber, @envelope)
  }

pub fn House.keep(take draft: Draft) -> House {
  claim if succeeds { result.history == draft.history and result.oak == draft.oak }
  claim if succeeds {
    result.legend == draft.legend
      and result.family == draft.family
      and result.is_worn == draft.is_worn
  }

  Draft { family, legend, oak, history, is_worn } = take draft
  if not history.is_readable() { fail Flaw.unreadable }
  if not Site.all.all(site => history.keeps_to_its_kind(site, is_worn)) { fail Flaw.unreadable }
  if is_worn { check_wear(history, legend) }
  if not Site.all.all(site => is_linked(oak, history, site)) { fail Flaw.out_of_reach }
  ranges = envelope.around(oak, history.timbers)
  if not envelope.holds(ranges, oak, 0) { fail Flaw.ambiguous }
  for timber in history.timbers {
    if not envelope.holds(ranges, timber.rings, timber.offset()) { fail Flaw.ambiguous }
    if not envelope.stands_out(timber, ranges) { fail Flaw.ambiguous }
  }

  House { family, legend, oak, history, envelope: ranges, is_worn }
}

// A worn house has to need some reasoning, and to reward it.
fn check_wear(history: History, legend: Year) {
  edges = history.timbers.map(edge)
  has_both_kinds = edges.has(:heartwood) and edges.any(it => it is :sapwood(_))
  if not has_both_kinds or edges.count(it => it != :bark) < 8 { fail Flaw.barely_worn }
  untold = Room.all.count(room => readings.judge(history.span(room), legend) == :cant_tell)
  if untold > 2 { fail Flaw.too_vague }
}

// What a timber and the other two in its room show, once they're pinned.
pub fn History.trio(self, site: Site) -> Trio {
  (second, third) = site.mates()
  Trio {
    own: Evidence.of(@timber(site)),
    second: Evidence.of(@timber(second)),
    third: Evidence.of(@timber(third)),
  }
}

// Any of a room's timbers gives the same summers, so the first speaks for the room.
pub fn History.room_trio(self, room: Room) -> Trio { @trio(room.first_site()) }

pub fn History.span(self, room: Room) -> Years {
  @room_trio(room).summers() else panic("the truth isn't a reading of the {room.name}")
}

pub fn House.right_answer(self, room: Room) -> Verdict {
  readings.judge(@history.span(room), @legend)
}

pub fn House.timber(self, site: Site) -> read Timber { @history.timber(site) }

// No beam went in before its tree was cut, or before there was a room to put it in.
pub proof fn nothing_goes_in_early(house: House, site: Site) {
  spec timber = house.timber(site)
  claim timber.installed > timber.cut and timber.installed >= house.history.year_built(site.room)
}

// What really happened is one of a worn room's readings, so no span or role can leave it out.
pub proof fn truth_is_a_reading(house: House, site: Site) {
  spec (trio, timber) = (house.history.trio(site), house.timber(site))
  spec built = house.history.year_built(site.room)
  claim if house.is_worn { readings.has_reading(trio, built) }
  claim if house.is_worn {
    trio.summers() is some(span) and span.first <= built <= span.last
  }

  claim if house.is_worn {
    trio.years_installed() is some(span) and span.first <= timber.installed <= span.last
  }

  claim if house.is_worn and trio.role() is some(role) {
    role == readings.role_in(built, timber.cut)
  }

  spec (second, third) = (house.timber(site.mates().0), house.timber(site.mates().1))
  if house.is_worn {
    readings.allows_every_reading(trio, built, timber.cut, second.cut, third.cut)
  }
}

pub proof fn any_timber_gives_its_rooms_span(history: History, site: Site) {
  claim history.trio(site).summers() == history.room_trio(site.room).summers()

  spec trio = history.room_trio(site.room)
  prove history.trio(site) == trio
    or history.trio(site) == trio.turned()
    or history.trio(site) == trio.turned().turned()
  readings.any_side_gives_one_span(trio)
  readings.any_side_gives_one_span(trio.turned())
}

pub fn is_linked(oak: [Width], history: History, site: Site) -> Bool {
  offset = history.timber(site).offset()
  offset + least_overlap <= oak.size or Site.all.any(other => {
    younger = history.timber(other)
    younger.offset() < offset and offset + least_overlap <= younger.reach()
  })
}
