import ./rings { Width, Year, least_overlap, present, years_ago }

// In a worn house, every tree had this many rings of sapwood under its bark.
pub const least_sapwood = 9
pub const most_sapwood = 41

// A piece of a tree, with the rings that it has left, from the outermost to the pith. Trees are cut
// in winter, so `cut` is the year of the ring that was under the bark, and the earliest that it can
// go up is next summer.
pub type Timber {
  pub readonly rings: List<Width>,
  // The year of the outermost ring that's left. That's the one that she pins.
  pub readonly last_year: Year,
  // How many of the rings that are left are sapwood. It's only counted in a worn house.
  pub readonly sapwood: Size?,
  pub readonly cut: Year,
  pub readonly installed: Year,
}
  // No beam was installed before its tree was cut.
  claim @cut < @installed
  claim least_overlap <= @rings.size <= @last_year <= @cut
  // It has lost just the sapwood that it lacks, and perhaps more if it has none left.
  claim match @sapwood {
    none => @last_year == @cut
    some(0) => @cut - @last_year >= 9
    some(left) => 9 <= left + @cut - @last_year <= 41 and left < @rings.size
  }

pub fn Timber.of(take rings: List<Width>, cut: Year, installed: Year) -> Timber? {
  claim (result is not none) == (cut < installed and least_overlap <= rings.size <= cut)
  claim if result is some(it) {
    it.rings == rings and it.cut == cut and it.installed == installed and it.has_bark()
  }

  if installed <= cut or not (least_overlap <= rings.size <= cut) { return none }
  Timber { rings, last_year: cut, sapwood: none, cut, installed }
}

// The same timber in a worn house. Its tree had `sapwood` rings of that, and `lost` rings are gone.
pub fn Timber.worn(self, sapwood: Size, lost: Size) -> Timber {
  require @has_bark() and least_sapwood <= sapwood <= most_sapwood and sapwood < @rings.size
  require lost <= @rings.size - least_overlap

  // Each ring that's left keeps its own year.
  claim result.rings == @rings[lost..] and result.last_year == @cut - lost
  claim result.cut == @cut and result.installed == @installed

  Timber {
    ..self,
    rings: @rings[lost..].list(),
    last_year: @cut - lost,
    sapwood: max(0, sapwood - lost),
  }
}

pub fn Timber.has_bark(self) -> Bool { @last_year == @cut }

// A reused timber has the empty slot of a joint from another building.
pub fn Timber.has_mortise(self) -> Bool { @installed > @cut + 1 }

// Where the last ring belongs in the chain.
pub fn Timber.offset(self) -> Size { years_ago(@last_year) }

// How many years a chain must have to include the pith.
pub fn Timber.reach(self) -> Size { @offset() + @rings.size }

pub fn Timber.first_year(self) -> Year {
  // Every ring is exactly one year, so there are as many years as rings.
  claim @last_year - result + 1 == @rings.size

  present - @reach() + 1
}

test "a timber with fifty rings grew for fifty years" {
  timber = Timber.of(List.filled(50, Width(40)), 1800, 1801) else panic("it was refused")
  expect timber.first_year() == 1751
  expect timber.offset() == 226 and timber.reach() == 276
}

test "a timber can't go up until its tree has been cut" {
  expect Timber.of(List.filled(50, Width(40)), 1800, 1799) is none
  expect Timber.of(List.filled(50, Width(40)), 1800, 1800) is none
}

test "a worn timber loses its outer rings, sapwood first" {
  widths = List.filled_by(80, ring => Width(ring + 1))
  whole = Timber.of(widths, 1800, 1801) else panic("it was refused")
  for (lost, left) in [(0, 20), (15, 5), (20, 0), (30, 0)] {
    timber = whole.worn(20, lost)
    expect timber.sapwood == left and timber.has_bark() == (lost == 0)
    expect timber.rings[0] == lost + 1 and timber.offset() == 226 + lost
    expect timber.first_year() == 1721
  }
}
