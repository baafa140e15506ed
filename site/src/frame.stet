// The part of the page that the picture is seen through, and how a close-up fits in it.
import extra/zoomable/zoom { Extent, Zoom }
import ./flight { Shot }
import ./measurements { Point, beam_size, picture_height, picture_width }

// A close-up leaves this share of the frame's shorter side at each edge.
pub const margin = 0.06

// The buttons lie in the frame's corners. They reach this far in, or across if they're spread out.
const button_room = 58.0
const spread_button_room = 160.0

// In pixels.
pub data Frame { width: F64, height: F64 }

// How many pixels one of the picture's units takes up, while all of it is shown.
pub fn Frame.pixels_a_unit(self) -> F64 {
  min(@width / F64(picture_width), @height / F64(picture_height))
}

// A beam's end nearly fills the frame, but stays clear of the buttons.
fn Frame.beam_pixels(self) -> F64 {
  min((1.0 - 2.0 * margin) * min(@width, @height), max(@width, @height) - 2.0 * button_room)
}

// Whether the buttons are beside a close-up, and would cover it if they were spread out.
pub fn Frame.is_cramped(self) -> Bool {
  @height <= @width < @beam_pixels() + 2.0 * spread_button_room
}

pub fn Frame.close_up(self, middle: Point) -> Shot {
  Shot {
    x: F64(middle.x) / F64(picture_width),
    y: F64(middle.y) / F64(picture_height),
    extent: F64(beam_size) * @pixels_a_unit() / @beam_pixels(),
  }
}

// How far a point of the picture is outside the frame, across and down, in the picture's units.
pub fn Frame.distance_to(self, point: Point, shown: Zoom) -> (F64, F64) {
  unit = @pixels_a_unit()
  across = Extent(@width, F64(picture_width) * unit)
  down = Extent(@height, F64(picture_height) * unit)
  (
    outside(F64(point.x) * unit, shown.x, shown.scale, across) / unit,
    outside(F64(point.y) * unit, shown.y, shown.scale, down) / unit,
  )
}

// The same in one direction, in pixels of the picture before it's enlarged.
fn outside(pixel: F64, middle: F64, scale: F64, extent: Extent) -> F64 {
  drawn = zoom.drawn_at(pixel / extent.picture, middle, scale, extent)
  (drawn - drawn.clamp(0.0, extent.frame)).abs() / scale
}
