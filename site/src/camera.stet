// Which part of the picture is in the frame. The visitor can move it, and so can the page.
import page
import extra/zoomable { Zoom, Zoomable }
import ./flight { Shot }
import ./frame { Frame }
import ./measurements { Point, picture_height, picture_width }

const flight_ms = 1100.0
const most_zoom = 48.0
const whole_picture = Shot { x: 0.5, y: 0.5, extent: 1.0 }

// A pinch or the wheel can stop a little short of all the way out. Up to this scale, five sixths of
// the picture still shows each way, and that counts as the whole house.
const most_whole_house_scale = 1.2

// A close-up has a scale of about 14, or more in a tall frame. This is well below any of them, so
// that what would cover the beam is out of the way before the camera arrives.
const least_one_beam_scale = 8.0

type Aim = whole_house | close_up(middle: Point)

// Who moved the picture last. Zoomable doesn't say when the visitor does, so the page remembers
// where it left it.
type Steering = page(left_at: Zoom) | visitor

var zoom = Zoom.new()
var frame = Frame { width: F64(picture_width), height: F64(picture_height) }

// What the page was last asked to show. While it steers, it flies there and keeps that fitted to
// the frame. Once she pans or zooms, it leaves the picture alone until it's asked again.
var aim = Aim.whole_house
var steering = Steering.visitor

live is_page_steering = @steering == :page(@zoom)

live destination = match @aim {
  :whole_house => whole_picture
  :close_up(middle) => @frame.close_up(middle)
}

pub live is_close = @zoom.scale > most_whole_house_scale
pub live is_at_one_beam = @zoom.scale > least_one_beam_scale
pub live pixels_a_unit = @frame.pixels_a_unit() * @zoom.scale
pub live is_cramped = @aim is :close_up(_) and @frame.is_cramped()

task measure {
  await page.watch_rect("#camera", found => {
    if found is some(rect) { @frame = Frame { width: rect.width, height: rect.height } }
  })
}

// The view stays hers, even if she brings it back to where the page left it.
task hand_over {
  run while not @is_page_steering

  @steering = :visitor
}

task refit {
  restart on @frame

  if @is_page_steering and not fly.running { steer_to(@destination) }
}

pub view Camera(children: view()) {
  // In a cramped frame, a row of zoom buttons would cover a close-up, and a stack would cover the
  // loom room in the whole house. Between the two they stay as they were, so that they hold still
  // while she zooms.
  var would_stack = false

  task arrange_buttons {
    restart on @is_close, @is_at_one_beam, @is_page_steering

    if not @is_close { @would_stack = false }
    if @is_at_one_beam and @is_page_steering { @would_stack = true }
  }

  <div
    id="camera"
    class.stacked={@is_cramped and @would_stack}
    on.pointerdown={fly.stop()}
    on.wheel={fly.stop()}
  >
    <Zoomable
      label="The farmhouse"
      zoom={edit @zoom}
      fills={true}
      wheel_zooms={true}
      most={most_zoom}
    >
      children()
    </Zoomable>
  </div>
}

pub fn distance_to(point: Point) -> (F64, F64) { @frame.distance_to(point, @zoom) }

pub fn show_all() {
  @aim = :whole_house
  fly()
}

// Closes in until a beam's end, at this point, nearly fills the frame.
pub fn close_in(middle: Point) {
  @aim = :close_up(middle)
  fly()
}

fn steer_to(shot: Shot) {
  @zoom = Zoom.new(1.0 / shot.extent, shot.x, shot.y)
  @steering = :page(@zoom)
}

action fly() {
  restart if running

  from = Shot { x: @zoom.x, y: @zoom.y, extent: 1.0 / @zoom.scale }
  start = await Window.next_frame()
  var progress = if Window.matches_media("(prefers-reduced-motion: reduce)") { 1.0 } else { 0.0 }
  loop {
    steer_to(flight.between(from, @destination, progress))
    if progress >= 1.0 { return }
    progress = min(1.0, (await Window.next_frame() - start) / flight_ms)
    if not @is_page_steering { return }
  }
}

test "a close-up is at one beam, in a frame of any shape" {
  sides = [200.0, 290.0, 360.0, 800.0, 1920.0]
  shape = Frame { width: each(sides), height: each(sides) }
  expect 1.0 / shape.close_up(measurements.oak_quarter).extent > least_one_beam_scale
}
