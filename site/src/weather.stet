// The good and bad years that every tree around one farm lives through.
import random { Rng }
import ./rings { Width, Year, years_ago }

const years_kept = 500

// One tree's ring is at most this far from what the weather alone would make it.
const tree_noise = 5

// In a lean year every tree's ring is this narrow, and in any other year none is.
pub const widest_lean_ring = 22

pub data Landmark { year: Year, name: Text }

// The rest of the weather is made up, but these hard years really happened.
pub const landmarks: List<Landmark> = [
  Landmark { year: 1976, name: "The long drought" },
  Landmark { year: 1921, name: "The dry year" },
  Landmark { year: 1879, name: "The ruined harvest" },
  Landmark { year: 1816, name: "The year without a summer" },
  Landmark { year: 1740, name: "The year of the frost" },
  Landmark { year: 1709, name: "The great winter" },
]

// How well trees grew in each year, from the present back.
pub type Weather { growth: List<Int> }

pub fn Weather.new(edit rng: Rng) -> Weather {
  var growth = List<Int>(), trend = 0
  while growth.size < years_kept {
    // Runs of lean years give the eye something to match.
    if rng.below(15) == 0 {
      for _ in 0..rng.between(1, 4) { growth.push(rng.between(9, 17)) }
    }

    trend = trend * 2 / 3 + rng.between(-16, 16)
    growth.push((60 + trend + rng.between(-30, 30)).clamp(28, 95))
  }

  for landmark in landmarks { growth[years_ago(landmark.year)] = 8 }
  Weather { growth }
}

// The rings of a tree that grew for `age` years, and was cut at the end of the year `cut`.
pub fn Weather.grow(self, edit rng: Rng, cut: Year, age: Size) -> List<Width> {
  claim result.size == age

  List.filled_by(age, ring => {
    Width(@growth[years_ago(cut) + ring] + rng.between(-tree_noise, tree_noise))
  })
}

test "a tree has one ring for each year, which follows that year's weather" (seed: u32) {
  var rng = random.new(seed)
  weather = Weather(edit rng)
  widths = weather.grow(edit rng, 1820, 90)
  expect widths.size == 90
  for ring, width in widths { expect (width - weather.growth[206 + ring]).abs() <= 5 }

  // These are 1816 and 1740.
  expect widths[4] <= 13 and widths[80] <= 13
}
