// Which part of the picture is in the frame. The visitor can move it, and so can the page.
import page
import extra/zoomable { Zoom, Zoomable }
import ./flight { Shot }
import ./measurements { Point, picture_height, picture_width }

const flight_ms = 1100.0
const most_zoom = 48.0

var zoom = Zoom.new()

pub live is_close = @zoom.scale > 1.2

pub view Camera(children: view()) {
  <div id="camera" on.pointerdown={fly.stop()} on.wheel={fly.stop()}>
    <Zoomable
      label="The farmhouse"
      zoom={edit @zoom}
      fills={true}
      wheel_zooms={true}
      most={most_zoom}
    >
      children()
    </Zoomable>
  </div>
}

pub fn show_all() { fly(Shot { x: 0.5, y: 0.5, extent: 1.0 }) }

// Closes in until a square of this size nearly fills the frame.
pub fn close_in(middle: Point, size: Int) {
  frame = page.rect("#camera") else return
  pixels_a_unit = min(frame.width / F64(picture_width), frame.height / F64(picture_height))
  scale = 0.88 * min(frame.width, frame.height) / (F64(size) * pixels_a_unit)
  fly(Shot {
    x: F64(middle.x) / F64(picture_width),
    y: F64(middle.y) / F64(picture_height),
    extent: 1.0 / min(scale, most_zoom),
  })
}

action fly(to: Shot) {
  restart if running

  from = Shot { x: @zoom.x, y: @zoom.y, extent: 1.0 / @zoom.scale }
  start = await Window.next_frame()
  var progress = if Window.matches_media("(prefers-reduced-motion: reduce)") { 1.0 } else { 0.0 }
  loop {
    shot = flight.between(from, to, progress)
    shown = Zoom.new(1.0 / shot.extent, shot.x, shot.y)
    @zoom = shown
    if progress >= 1.0 { return }
    progress = min(1.0, (await Window.next_frame() - start) / flight_ms)

    // The visitor has taken over.
    if @zoom != shown { return }
  }
}
