// The farmhouse, in a frame that can be panned and zoomed.
import icons { Icon }
import ./beams { Beam, Oak }
import ./camera { Camera }
import ./end_grain { GrainDefinitions }
import ./landscape { Landscape }
import ./layout { Room, Site }
import ./measurements { picture_height, picture_width }
import ./visit
import ./wings { Cutaway, Materials }

pub view Scene() {
  <section class="scene">
    <Camera>
      <svg class="picture" viewBox="0 0 {picture_width} {picture_height}">
        <Materials/>
        <GrainDefinitions/>
        <Landscape/>
        for room in Room.all {
          <g class="wing"><Cutaway room={room}/></g>
        }
        <Oak/>
        for site in Site.all { <Beam site={site}/> }
      </svg>
    </Camera>
    if camera.is_close {
      <button class="step-back" on.click={visit.step_back()}>
        <Icon name={icons.house}/>"Whole house"
      </button>
    }
  </section>
}
