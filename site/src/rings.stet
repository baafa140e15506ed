// How two runs of rings are compared.
//
// Rings are always listed from the outside in, so each is one year older than the one before it.
// The chain is such a list too, and it begins at the present.

// The year of the last ring in the freshly cut oak.
pub const present = 2026

// Fewer rings than this can agree by luck, so they don't count as a comparison.
pub const least_overlap = 40

// No two trees grow quite alike, so rings agree if their widths are this close.
pub const tolerance = 9

// At a timber's true position, at least the first share of its rings agree with the chain. At every
// other position, no more than the second share do.
pub const match_percent = 85
pub const chance_percent = 60

pub type Year = Int where 1 <= it <= present

// A ring's width, as a share of the most that its tree could grow in a year.
pub type Width = Int where 1 <= it <= 100

// The place of a year's ring in the chain.
pub fn years_ago(year: Year) -> Size { present - year }

pub fn agree(a: Width, b: Width) -> Bool {
  // The other claims count by this function, so it has one of its own, with README.md's figure.
  claim result == (a - 9 <= b <= a + 9)

  (a - b).abs() <= tolerance
}

// How many of a sample's rings lie along the chain, and how many of those agree with it.
pub data Fit { overlap: Size, agreeing: Size } where agreeing <= overlap

pub fn Fit.is_match(self) -> Bool {
  @overlap >= least_overlap and @agreeing * 100 >= @overlap * match_percent
}

pub fn Fit.is_chance(self) -> Bool { @agreeing * 100 <= @overlap * chance_percent }

pub fn Fit.percent(self) -> Int {
  // The gauge reaches its mark just when there's a match.
  claim 0 <= result <= 100
  claim if @overlap >= 40 { (result >= 85) == @is_match() }

  if @overlap == 0 { 0 } else { @agreeing * 100 / @overlap }
}

// How many of the sample's first `count` rings agree with the chain, from `offset` on.
pub spec fn agreeing_among(sample: [Width], chain: [Width], offset: Int, count: Int) -> Int {
  require count <= 0 or (offset >= 0 and count <= sample.size and offset + count <= chain.size)

  if count <= 0 { return 0 }
  agreeing_among(sample, chain, offset, count - 1)
    + (if agree(sample[count - 1], chain[offset + count - 1]) { 1 } else { 0 })
}

// Lays the sample along the chain, with its last ring `offset` years before the present.
pub fn compare(sample: [Width], chain: [Width], offset: Size) -> Fit {
  claim result.overlap == max(0, min(sample.size, chain.size - offset))
  claim result.agreeing == agreeing_among(sample, chain, offset, result.overlap)

  overlap = max(0, min(sample.size, chain.size - offset))
  var agreeing = 0
  for ring in 0..overlap {
    if agree(sample[ring], chain[offset + ring]) { agreeing += 1 }
  }

  Fit { overlap, agreeing }
}
