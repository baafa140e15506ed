// Picking a beam or the oak with a pointer. The first half of a double tap moves the picture and
// may scroll the page, so the second can land on anything. Whatever it does there, the first one
// wins.
import ./visit { Wood }

// A second tap ends within this many milliseconds of the first, and this many pixels from it.
const most_pause = 600.0
const most_distance = 24.0

data Tap { wood: Wood, x: F64, y: F64, time: F64 }

var first: Tap? = none

pub fn is_second(event: PointerEvent) -> Bool {
  @first is some(tap)
    and event.time_stamp - tap.time <= most_pause
    and (event.client_x - tap.x).hypot(event.client_y - tap.y) <= most_distance
}

pub fn pick(wood: Wood, event: PointerEvent) {
  if is_second(event) { return }
  @first = Tap { wood, x: event.client_x, y: event.client_y, time: event.time_stamp }
  visit.look_at(wood)
}

pub fn pick_again_if_second(event: PointerEvent) {
  if @first is some(tap) and is_second(event) { visit.look_at(tap.wood) }
}
