// The shapes of the rings on a sawn end. They're measured from the pith, with the measuring line
// running along the x axis.
import math { pi }
import random
import ./rings { Width, Year }

// How far the outside of the last ring is from the pith, along the measuring line.
pub const wood_radius = 88.0

// A ring, by the distances of its two edges along the measuring line.
pub data Band { inner: F64, outer: F64 }

pub fn Band.width(self) -> F64 { @outer - @inner }
pub fn Band.middle(self) -> F64 { (@inner + @outer) / 2.0 }

// One band for each ring, from the outside in and to scale.
pub fn bands(widths: [Width]) -> List<Band> {
  claim result.size == widths.size

  scale = wood_radius / F64(widths.sum())
  List.filled_by(widths.size, ring => Band {
    inner: F64(widths[ring + 1..].sum()) * scale,
    outer: F64(widths[ring..].sum()) * scale,
  })
}

// A ring that's marked on the measuring line.
pub data Decade { number: Int, radius: F64 }

// Every tenth year once the last is known, and every tenth ring until then, from the outside in.
pub fn decades(widths: [Width], last_year: Year?) -> List<Decade> {
  var found = List<Decade>()
  for ring, band in bands(widths) {
    number = if last_year is some(year) { year - ring } else { widths.size - ring }
    if number % 10 == 0 { found.push(Decade { number, radius: band.middle() }) }
  }

  found
}

// Leaves out each decade that's within `gap` of the last one that was kept.
pub fn thin_out(all: [Decade], gap: F64) -> List<Decade> {
  var kept = List<Decade>()
  for decade in all {
    if kept.last() is some(outer) and outer.radius - decade.radius < gap { continue }
    kept.push(decade)
  }

  kept
}

// A closed path of radius about 1, which all of a tree's rings share. No tree is quite round, but
// the path crosses the measuring line at exactly 1, so the widths are true there.
pub fn outline(seed: Int) -> Text {
  var rng = random.new(seed)
  phases = List.filled_by(3, _ => rng.float() * 2.0 * pi)
  step = 2.0 * pi / 16.0
  var path = "M {point(phases, 0.0)}"
  for corner in 0..16 {
    // The control point lies a little outside the curve, where the tangents meet.
    angle = F64(corner) * step
    path.add(" Q {point(phases, angle + step / 2.0, 1.02)} {point(phases, angle + step)}")
  }

  path + " Z"
}

fn point(phases: [F64], angle: F64, stretch: F64 = 1.0) -> Text {
  radius = stretch * (1.0 + wobble(phases, angle) - wobble(phases, 0.0))
  "{(radius * angle.cos()).to_fixed(4)} {(radius * angle.sin()).to_fixed(4)}"
}

fn wobble(phases: [F64], angle: F64) -> F64 {
  0.03 * (2.0 * angle + phases[0]).sin()
    + 0.018 * (3.0 * angle + phases[1]).sin()
    + 0.007 * (5.0 * angle + phases[2]).sin()
}

test "bands are to scale, and fill the wood from the last ring to the pith" {
  expect bands([10, 30, 4]) == [
    Band { inner: 68.0, outer: 88.0 },
    Band { inner: 8.0, outer: 68.0 },
    Band { inner: 0.0, outer: 8.0 },
  ]
}

test "only the decades that are too close to a kept one are left out" {
  all = [80, 77, 75, 71, 60].map(number => Decade { number, radius: F64(number) })
  expect thin_out(all, 5.0).map(decade => decade.number) == [80, 75, 60]
  expect thin_out(all, 2.0) == all and thin_out([], 5.0).is_empty()
}

test "an outline starts on the measuring line" (seed: u8) {
  expect outline(seed).starts_with("M 1.0000 0.0000 Q")
}
