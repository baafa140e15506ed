// Makes up houses. Nothing here has to be right, since `House.keep` judges each draft.
import random { Rng }
import ./house { Draft, History, House }
import ./layout { Room, Site }
import ./readings { repair_gap }
import ./rings { Year, least_overlap, present }
import ./timber { Timber, least_sapwood, most_sapwood }
import ./weather { Weather }

// There are this many houses with their bark, and as many worn ones.
pub const house_count = 999
const worn_offset = 1000

pub type HouseNumber = Int where 1 <= it <= worn_offset + house_count and it != worn_offset

fn is_worn(number: HouseNumber) -> Bool { number > worn_offset }

// The worn house for one with its bark, and the other way round.
pub fn counterpart(number: HouseNumber) -> HouseNumber {
  if is_worn(number) { number - worn_offset } else { number + worn_offset }
}

// The next house of the same kind. The last leads round to the first.
pub fn next(number: HouseNumber) -> HouseNumber {
  if number % worn_offset == house_count { number - house_count + 1 } else { number + 1 }
}

const families: List<Text> = [
  "Ashdown", "Thackeray", "Penhallow", "Marlowe", "Garrick", "Holloway", "Tregarth", "Winslade",
  "Fairbrother", "Quill", "Orchard", "Loveridge", "Kettlewell",
]

const most_rings = 116

type Phase = before | legend | later | latest

// When each room went up, from west to east. A house only grows outward from its oldest rooms.
const stories: List<List<Phase>> = [
  [:latest, :before, :legend, :legend, :later],
  [:later, :legend, :legend, :later, :latest],
  [:latest, :later, :legend, :before, :legend],
  [:legend, :legend, :before, :later, :latest],
  [:latest, :later, :before, :legend, :legend],
  [:latest, :legend, :legend, :legend, :later],
  [:latest, :latest, :later, :legend, :later],
  [:legend, :before, :legend, :later, :latest],
]

// The same number always gives the same house.
pub fn build(number: HouseNumber) -> House {
  var rng = random.new(number)
  loop {
    return House.keep(draft(edit rng, number)) catch _ { continue }
  }
}

fn draft(edit rng: Rng, number: HouseNumber) -> Draft {
  worn = is_worn(number)
  weather = Weather(edit rng)
  legend = Year(rng.between(1772, 1808))
  built = if worn {
    worn_story(edit rng, legend)
  } else {
    stories[(number - 1) % stories.size].map(phase => year_of(edit rng, phase, legend))
  }

  cuts = cutting_years(edit rng, built, worn)
  wear = Site.all.map(_ => if worn { some(Wear(edit rng)) } else { none })
  last_rings = Site.all.map(site => Year(cuts[Int(site)] - (wear[Int(site)]?.lost else 0)))
  timbers = Site.all.map(site => {
    (cut, last_ring) = (cuts[Int(site)], last_rings[Int(site)])
    widths = weather.grow(edit rng, cut, cut - last_ring + age_for(edit rng, last_ring, last_rings))
    whole =
      Timber.of(widths, cut, max(cut + 1, built[Int(site.room)])) else panic("a timber is unsound")
    if wear[Int(site)] is some(it) { whole.worn(it.sapwood, it.lost) } else { whole }
  })

  Draft {
    family: families[(number - 1) % families.size],
    legend,
    oak: weather.grow(edit rng, present, rng.between(125, 140)),
    history: History { built, timbers },
    is_worn: worn,
  }
}

// A worn house follows none of the stories, so its number gives nothing away. Its rooms can be
// close to the family's year, where they take some thought.
fn worn_story(edit rng: Rng, legend: Year) -> List<Year> {
  var summers: List<Year> = [legend, year_of(edit rng, :latest, legend)]
  while summers.size < Room.all.size {
    summers.push(match rng.below(10) {
      0..=3 => legend - rng.between(4, 45)
      4..=6 => legend
      else => legend + rng.between(4, 66)
    })
  }

  var built = List<Year>()
  for summer in summers.sorted() {
    built.insert(if rng.below(2) == 0 { 0 } else { built.size }, summer)
  }

  built
}

// How much sapwood a tree had, and how many rings its timber has lost.
data Wear { sapwood: Size, lost: Size }

fn Wear.new(edit rng: Rng) -> Wear {
  sapwood = rng.between(least_sapwood, most_sapwood)
  lost = match rng.below(6) {
    0 | 1 => 0
    2 => sapwood + rng.between(0, 12)
    else => rng.between(1, sapwood - 1)
  }

  Wear { sapwood, lost }
}

fn year_of(edit rng: Rng, phase: Phase, legend: Year) -> Year {
  match phase {
    :before => legend - rng.between(32, 58)
    :legend => legend
    :later => legend + rng.between(36, 66)
    :latest => rng.between(1886, 1924)
  }
}

// Most timbers were cut in the winter before their room went up. Two rooms have a repair, and two
// others have a timber from an earlier building.
fn cutting_years(edit rng: Rng, built: [Year], worn: Bool) -> List<Year> {
  var cuts = Site.all.map(site => Year(built[Int(site.room)] - 1))
  for turn, room in rng.sample(Room.all, 4) {
    site = rng.choice(room.sites()) else panic("a room has no timbers")
    year = built[Int(room)]
    cuts[Int(site)] = match turn {
      // One repair is recent, so that the oak has something to reach.
      0 => rng.between(1945, 1985)
      // In a worn house, the others can be near enough that their spans overlap the room's.
      1 if worn => year - 1 + rng.between(repair_gap, 60)
      _ if worn => year - rng.between(5, 50)
      1 => rng.between(year + 25, min(year + 110, 1985))
      else => year - rng.between(30, 65)
    }
  }

  cuts
}

// A tree is made old enough to overlap the next timber back, if one of its size can.
fn age_for(edit rng: Rng, last_ring: Year, last_rings: [Year]) -> Size {
  gap = last_ring - (last_rings.filter(other => other < last_ring).max() else last_ring)
  (gap + least_overlap + rng.between(2, 14)).clamp(rng.between(68, 90), most_rings)
}
