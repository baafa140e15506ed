import ./rings { Width, Year, least_overlap, present, years_ago }

// A piece of a tree, with all of its rings from the bark to the pith. Trees are cut in winter, so
// `cut` is the year of the ring under the bark, and the earliest that it can go up is next summer.
pub type Timber {
  pub readonly rings: List<Width>,
  pub readonly cut: Year,
  pub readonly installed: Year,
}
  // No beam was installed before its tree was cut.
  claim @cut < @installed
  claim least_overlap <= @rings.size <= @cut

pub fn Timber.of(take rings: List<Width>, cut: Year, installed: Year) -> Timber? {
  claim (result is not none) == (cut < installed and least_overlap <= rings.size <= cut)
  claim if result is some(it) {
    it.rings == rings and it.cut == cut and it.installed == installed
  }

  if installed <= cut or not (least_overlap <= rings.size <= cut) { return none }
  Timber { rings, cut, installed }
}

// Where the bark ring belongs in the chain.
pub fn Timber.offset(self) -> Size { years_ago(@cut) }

// How many years a chain must have to include the pith.
pub fn Timber.reach(self) -> Size { @offset() + @rings.size }

pub fn Timber.first_year(self) -> Year {
  // Every ring is exactly one year, so there are as many years as rings.
  claim @cut - result + 1 == @rings.size

  present - @reach() + 1
}

test "a timber with fifty rings grew for fifty years" {
  timber = Timber.of(List.filled(50, Width(40)), 1800, 1801) else panic("it was refused")
  expect timber.first_year() == 1751
  expect timber.offset() == 226 and timber.reach() == 276
}

test "a timber can't go up until its tree has been cut" {
  expect Timber.of(List.filled(50, Width(40)), 1800, 1799) is none
  expect Timber.of(List.filled(50, Width(40)), 1800, 1800) is none
}
