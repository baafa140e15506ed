// Which part of the picture is in the frame. The visitor can move it, and so can the page.
import page
import extra/zoomable { Zoom, Zoomable }
import ./flight { Shot }
import ./frame { Frame }
import ./measurements { Point, picture_height, picture_width }

const flight_ms = 1100.0
const most_zoom = 48.0

var zoom = Zoom.new()
var frame = Frame { width: F64(picture_width), height: F64(picture_height) }

// The middle of the close-up that was last asked for, or none for the whole picture.
var aim: Point? = none

pub live is_close = @zoom.scale > 1.2
pub live pixels_a_unit = @frame.pixels_a_unit() * @zoom.scale
pub live is_cramped = @aim is not none and @frame.is_cramped()

task measure {
  await page.watch_rect("#camera", found => {
    if found is some(rect) { @frame = Frame { width: rect.width, height: rect.height } }
  })
}

pub view Camera(children: view()) {
  <div id="camera" class.cramped={@is_cramped} on.pointerdown={fly.stop()} on.wheel={fly.stop()}>
    <Zoomable
      label="The farmhouse"
      zoom={edit @zoom}
      fills={true}
      wheel_zooms={true}
      most={most_zoom}
    >
      children()
    </Zoomable>
  </div>
}

pub fn show_all() {
  @aim = none
  fly(Shot { x: 0.5, y: 0.5, extent: 1.0 })
}

// Closes in until a beam's end, at this point, nearly fills the frame.
pub fn close_in(middle: Point) {
  @aim = middle
  fly(@frame.close_up(middle))
}

action fly(to: Shot) {
  restart if running

  from = Shot { x: @zoom.x, y: @zoom.y, extent: 1.0 / @zoom.scale }
  start = await Window.next_frame()
  var progress = if Window.matches_media("(prefers-reduced-motion: reduce)") { 1.0 } else { 0.0 }
  loop {
    shot = flight.between(from, to, progress)
    shown = Zoom.new(1.0 / shot.extent, shot.x, shot.y)
    @zoom = shown
    if progress >= 1.0 { return }
    progress = min(1.0, (await Window.next_frame() - start) / flight_ms)

    // The visitor has taken over.
    if @zoom != shown { return }
  }
}
