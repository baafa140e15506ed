// Makes up houses. Nothing here has to be right, since `House.keep` judges each draft.
import random { Rng }
import ./house { Draft, History, House }
import ./layout { Room, Site }
import ./rings { Year, least_overlap, present }
import ./timber { Timber }
import ./weather { Weather }

pub const house_count = 999
pub type HouseNumber = Int where 1 <= it <= house_count

const families: List<Text> = [
  "Ashdown", "Thackeray", "Penhallow", "Marlowe", "Garrick", "Holloway", "Tregarth", "Winslade",
  "Fairbrother", "Quill", "Orchard", "Loveridge", "Kettlewell",
]

const most_rings = 116

type Phase = before | legend | later | latest

// When each room went up, from west to east. A house only grows outward from its oldest rooms.
const stories: List<List<Phase>> = [
  [:latest, :before, :legend, :legend, :later],
  [:later, :legend, :legend, :later, :latest],
  [:latest, :later, :legend, :before, :legend],
  [:legend, :legend, :before, :later, :latest],
  [:latest, :later, :before, :legend, :legend],
  [:latest, :legend, :legend, :legend, :later],
  [:latest, :latest, :later, :legend, :later],
  [:legend, :before, :legend, :later, :latest],
]

// The same number always gives the same house.
pub fn build(number: HouseNumber) -> House {
  var rng = random.new(number)
  loop {
    return House.keep(draft(edit rng, number)) catch _ { continue }
  }
}

fn draft(edit rng: Rng, number: HouseNumber) -> Draft {
  weather = Weather(edit rng)
  legend = Year(rng.between(1772, 1808))
  built = stories[(number - 1) % stories.size].map(phase => year_of(edit rng, phase, legend))
  cuts = cutting_years(edit rng, built)
  timbers = Site.all.map(site => {
    cut = cuts[Int(site)]
    widths = weather.grow(edit rng, cut, age_for(edit rng, cut, cuts))
    Timber.of(widths, cut, max(cut + 1, built[Int(site.room)])) else panic("a timber is unsound")
  })

  Draft {
    family: families[(number - 1) % families.size],
    legend,
    oak: weather.grow(edit rng, present, rng.between(125, 140)),
    history: History { built, timbers },
  }
}

fn year_of(edit rng: Rng, phase: Phase, legend: Year) -> Year {
  match phase {
    :before => legend - rng.between(32, 58)
    :legend => legend
    :later => legend + rng.between(36, 66)
    :latest => rng.between(1886, 1924)
  }
}

// Most timbers were cut in the winter before their room went up. Two rooms have a repair, and two
// others have a timber from an earlier building.
fn cutting_years(edit rng: Rng, built: [Year]) -> List<Year> {
  var cuts = Site.all.map(site => Year(built[Int(site.room)] - 1))
  for turn, room in rng.sample(Room.all, 4) {
    site = rng.choice(room.sites()) else panic("a room has no timbers")
    year = built[Int(room)]
    cuts[Int(site)] = match turn {
      // One repair is recent, so that the oak has something to reach.
      0 => rng.between(1945, 1985)
      1 => rng.between(year + 25, min(year + 110, 1985))
      else => year - rng.between(30, 65)
    }
  }

  cuts
}

// A tree is made old enough to overlap the next timber back, if one of its size can.
fn age_for(edit rng: Rng, cut: Year, cuts: [Year]) -> Size {
  gap = cut - (cuts.filter(other => other < cut).max() else cut)
  (gap + least_overlap + rng.between(2, 14)).clamp(rng.between(68, 90), most_rings)
}
