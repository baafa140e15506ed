// The farmhouse, in a frame that can be panned and zoomed.
import extra/zoomable { Zoomable }
import ./landscape { Landscape }
import ./layout { Room }
import ./measurements { picture_height, picture_width }
import ./wings { Cutaway, Materials }

pub view Scene() {
  <section class="scene">
    <Zoomable label="The farmhouse" fills={true} wheel_zooms={true} most={40.0}>
      <svg class="picture" viewBox="0 0 {picture_width} {picture_height}">
        <Materials/>
        <Landscape/>
        for room in Room.all {
          <g class="wing"><Cutaway room={room}/></g>
        }
      </svg>
    </Zoomable>
  </section>
}
