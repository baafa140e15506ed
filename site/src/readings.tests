import random

fn span(first: Int, last: Int, has_mortise: Bool = false) -> Evidence {
  Evidence { cut: Years { first, last }, has_mortise }
}

fn sides(trio: Trio) -> List<Trio> { [trio, trio.turned(), trio.turned().turned()] }

// The room's span, and then each timber's role and the years in which it could have gone in.
fn read(own: Evidence, second: Evidence, third: Evidence) -> Text {
  trio = Trio { own, second, third }
  timbers = sides(trio).map(side => {
    "{side.role()?.name else "dated"} {side.years_installed()?.words() else "never"}"
  })

  "{trio.summers()?.words() else "never"}: {timbers.join(", ")}"
}

test "a timber with bark dates its room, and one that could be a repair stays just dated" {
  expect read(span(1803, 1803), span(1795, 1820), span(1798, 1823))
    == "1804: original 1804, original 1804, dated 1804 to 1824"
  expect read(span(1803, 1803), span(1795, 1820), span(1798, 1822))
    == "1804: original 1804, original 1804, original 1804"
}

test "a repair leaves its room to the other two" {
  expect read(span(1950, 1950), span(1795, 1820), span(1798, 1830))
    == "1799 to 1821: repair 1951, original 1799 to 1821, original 1799 to 1821"
}

test "a reused timber leaves its room to the other two, and neither can be a repair" {
  expect read(span(1790, 1879), span(1830, 1855), span(1780, 1780, has_mortise: true))
    == "1831 to 1856: original 1831 to 1856, original 1831 to 1856, reused 1831 to 1856"
}

test "a room goes up in the summer after its timbers' last winter, at the latest" {
  (second, third) = (span(1792, 1815), span(1740, 1760, has_mortise: true))
  expect read(span(1790, 1802), second, third).starts_with("1793 to 1803:")
  expect read(span(1790, 1803), second, third).starts_with("1793 to 1804:")
}

test "a room's own timbers were cut after its reused one" {
  expect read(span(1790, 1810), span(1792, 1815), span(1800, 1830, has_mortise: true))
    .starts_with("1802 to 1811:")
}

test "the twenty years can leave a repair just one year to go in" {
  expect read(span(1803, 1803), span(1803, 1803), span(1810, 1823)).ends_with("repair 1824")
}

// A reading, with each timber's role and the year that it went in.
data Told { summer: Int, timbers: List<(Role, Int)> }

// Tries every year for every timber, by README.md's rule for a room's span.
fn every_reading(timbers: [Evidence]) -> List<Told> {
  var found = List<Told>()
  for odd, timber in timbers {
    pair = [timbers[(odd + 1) % 3], timbers[(odd + 2) % 3]]
    for winter in pair[0].cut.first..=pair[0].cut.last {
      if pair.any(it => it.has_mortise or winter < it.cut.first or winter > it.cut.last) {
        continue
      }

      for cut in timber.cut.first..=timber.cut.last {
        if timber.has_mortise != (cut < winter) or winter < cut < winter + 20 { continue }
        var told = Told { summer: winter + 1, timbers: List.filled(3, (Role.original, winter + 1)) }
        if cut < winter { told.timbers[odd] = (:reused, winter + 1) }
        if cut > winter { told.timbers[odd] = (:repair, cut + 1) }
        found.push(told)
      }
    }
  }

  found
}

pub fn summers_of_every_reading(timbers: [Evidence]) -> Set<Int> {
  Set.of(every_reading(timbers).map(told => told.summer))
}

fn ends(all: [Int]) -> Years? { Years { first: try all.min(), last: try all.max() } }

test "spans and roles are those found by trying every reading" (seed: u32) {
  var rng = random.new(seed)
  for _ in 0..20 {
    timbers = List.filled_by(3, _ => {
      first = rng.between(1790, 1820)
      span(first, first + max(0, rng.between(-8, 32)), has_mortise: rng.below(6) == 0)
    })

    all = every_reading(timbers)
    for at, side in sides(Trio { own: timbers[0], second: timbers[1], third: timbers[2] }) {
      expect side.summers() == ends(all.map(told => told.summer))
      expect side.every_summer() == summers_of_every_reading(timbers).keys().sorted()
      expect side.years_installed() == ends(all.map(told => told.timbers[at].1))
      role = (all.first() else continue).timbers[at].0
      expect side.role()
        == if all.all(told => told.timbers[at].0 == role) { some(role) } else { none }
    }
  }
}
