// The path that the camera takes from one view of the picture to another.
import math { pi }

// The middle of a view, and how much it takes in. All three are shares of the whole picture.
pub data Shot { x: F64, y: F64, extent: F64 }

// The view at `progress`, from 0 to 1. Between two close-ups that are far apart, the camera pulls
// back on the way, so that the visitor sees where she's going.
pub fn between(from: Shot, to: Shot, progress: F64) -> Shot {
  eased = progress * progress * progress * (progress * (progress * 6.0 - 15.0) + 10.0)
  distance = (to.x - from.x).hypot(to.y - from.y)
  lift = max(0.0, distance - max(from.extent, to.extent)) * (eased * pi).sin()
  Shot {
    x: mix(from.x, to.x, eased),
    y: mix(from.y, to.y, eased),
    extent: min(1.0, mix(from.extent, to.extent, eased) + lift),
  }
}

fn mix(from: F64, to: F64, share: F64) -> F64 { from * (1.0 - share) + to * share }

test "a flight joins its two ends, and pulls back between close-ups" {
  (from, to) = (Shot { x: 0.25, y: 0.5, extent: 0.125 }, Shot { x: 0.75, y: 0.5, extent: 0.125 })
  expect between(from, to, 0.0) == from
  expect between(from, to, 0.5) == Shot { x: 0.5, y: 0.5, extent: 0.5 }
  expect between(from, to, 1.0).x == to.x and between(from, to, 1.0).extent.is_near(to.extent, 1e-9)
}
