// A house that's written out by hand, so that tests know its answers.
import random
import ./house { Draft, History, House }
import ./layout { Room, Site }
import ./rings { Width, Year, years_ago }
import ./survey { Survey }
import ./timber { Timber }

pub fn weather() -> List<Width> {
  var rng = random.new(7)
  List.filled_by(400, _ => Width(rng.between(1, 100)))
}

// A timber of a hundred rings, which are exactly as wide as the weather made them.
pub fn timber(cut: Year, installed: Year) -> Timber {
  offset = years_ago(cut)
  Timber.of(weather()[offset..offset + 100].list(), cut, installed) else panic("it was refused")
}

// The family says 1800. The kitchen is older than that, the dairy and the loom room are later, the
// hall has a repair and the parlor has a reused sill.
pub fn draft() -> Draft {
  built: List<Year> = [1900, 1760, 1800, 1800, 1850]
  var timbers = Site.all.map(site => timber(built[Int(site.room)] - 1, built[Int(site.room)]))
  timbers[Int(Site.hall_ridge)] = timber(1950, 1951)
  timbers[Int(Site.parlor_sill)] = timber(1730, 1800)
  Draft {
    family: "Test",
    legend: 1800,
    oak: weather()[..120].list(),
    history: History { built, timbers },
  }
}

pub fn kept() -> House {
  House.keep(draft()) catch flaw { panic("the example is {flaw.name}") }
}

// A worn timber with a hundred rings left, in a room that went up in `built`.
pub fn worn_timber(last_ring: Year, sapwood_left: Size, cut: Year, built: Year) -> Timber {
  (offset, lost) = (years_ago(cut), Size(cut - last_ring))
  widths = weather()[offset..offset + lost + 100].list()
  whole = Timber.of(widths, cut, max(built, cut + 1)) else panic("it was refused")
  whole.worn(min(41, sapwood_left + lost), lost)
}

// The family says 1804. Each timber has its last ring, the sapwood that's left and its true cutting
// year, and each room's comment has their spans.
pub fn worn_draft() -> Draft {
  built: List<Year> = [1900, 1799, 1804, 1804, 1841]
  facts: List<(Year, Size, Year)> = [
    // The dairy: 1899, 1891 to 1911, and 1880 to 2025.
    (1899, 20, 1899), (1890, 20, 1899), (1870, 0, 1899),
    // The kitchen: 1790 to 1802, 1792 to 1815, and 1740 to 1760 with a mortise.
    (1770, 9, 1798), (1791, 17, 1798), (1739, 20, 1750),
    // The hall: 1950, 1795 to 1820, and 1798 to 1830.
    (1950, 20, 1950), (1794, 15, 1803), (1797, 8, 1803),
    // The parlor: 1803, 1795 to 1820, and 1798 to 1823.
    (1803, 20, 1803), (1794, 15, 1803), (1797, 15, 1803),
    // The loom room: 1790 to 1879, 1830 to 1855, and 1780 with a mortise.
    (1775, 0, 1840), (1829, 15, 1840), (1780, 20, 1780),
  ]
  timbers = Site.all.map(site => {
    (last_ring, sapwood, cut) = facts[Int(site)]
    worn_timber(last_ring, sapwood, cut, built[Int(site.room)])
  })

  Draft { ..draft(), legend: 1804, history: History { built, timbers }, is_worn: true }
}

pub fn worn() -> House {
  House.keep(worn_draft()) catch flaw { panic("the example is {flaw.name}") }
}

pub fn all_pinned(take house: House) -> Survey {
  var survey = Survey(house)
  while survey.next_timber() is some(site) {
    expect survey.pin(site, survey.house.timber(site).last_year)
  }

  survey
}

pub fn all_judged(take house: House) -> Survey {
  var survey = all_pinned(house)
  for room in Room.all { survey.answer(room, survey.house.right_answer(room)) }
  survey
}
