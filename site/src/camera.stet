// Which part of the picture is in the frame. The visitor can move it, and so can the page.
import page
import extra/zoomable { Zoom, Zoomable }
import ./flight { Shot }
import ./frame { Frame }
import ./measurements { Point, picture_height, picture_width }

const flight_ms = 1100.0
const most_zoom = 48.0
const whole_picture = Shot { x: 0.5, y: 0.5, extent: 1.0 }

var zoom = Zoom.new()
var frame = Frame { width: F64(picture_width), height: F64(picture_height) }

// The middle of the close-up that was last asked for, or none for the whole picture.
var aim: Point? = none

// The view that the page last chose, until the visitor pans or zooms.
var shown: Zoom? = none

// Whether the camera has reached a close-up since the whole house was last shown. The zoom buttons
// are stacked only then, since they'd cover the loom room, and they hold still while she zooms in.
var has_closed_in = false

live has_taken_over = @shown != @zoom
live destination = if @aim is some(middle) { @frame.close_up(middle) } else { whole_picture }

pub live is_close = @zoom.scale > 1.2
pub live is_at_one_beam = @zoom.scale > 8.0
pub live pixels_a_unit = @frame.pixels_a_unit() * @zoom.scale
pub live is_cramped = @aim is not none and @frame.is_cramped()

task measure {
  await page.watch_rect("#camera", found => {
    if found is some(rect) { @frame = Frame { width: rect.width, height: rect.height } }
  })
}

// The view stays hers, even if she brings it back to where it was.
task hand_over {
  run while @has_taken_over

  @shown = none
}

task spread_buttons {
  run while not @is_close

  @has_closed_in = false
}

task refit {
  restart on @frame

  if not @has_taken_over and not fly.running { show(@destination) }
}

pub view Camera(children: view()) {
  <div
    id="camera"
    class.stacked={@is_cramped and @has_closed_in}
    on.pointerdown={fly.stop()}
    on.wheel={fly.stop()}
  >
    <Zoomable
      label="The farmhouse"
      zoom={edit @zoom}
      fills={true}
      wheel_zooms={true}
      most={most_zoom}
    >
      children()
    </Zoomable>
  </div>
}

pub fn distance_to(point: Point) -> (F64, F64) { @frame.distance_to(point, @zoom) }

pub fn show_all() {
  @aim = none
  fly()
}

// Closes in until a beam's end, at this point, nearly fills the frame.
pub fn close_in(middle: Point) {
  @aim = middle
  fly()
}

fn show(shot: Shot) {
  @zoom = Zoom.new(1.0 / shot.extent, shot.x, shot.y)
  @shown = @zoom
  if @is_at_one_beam { @has_closed_in = true }
}

action fly() {
  restart if running

  from = Shot { x: @zoom.x, y: @zoom.y, extent: 1.0 / @zoom.scale }
  start = await Window.next_frame()
  var progress = if Window.matches_media("(prefers-reduced-motion: reduce)") { 1.0 } else { 0.0 }
  loop {
    show(flight.between(from, @destination, progress))
    if progress >= 1.0 { return }
    progress = min(1.0, (await Window.next_frame() - start) / flight_ms)
    if @has_taken_over { return }
  }
}
