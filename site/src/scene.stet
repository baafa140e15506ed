// The farmhouse, in a frame that can be panned and zoomed.
import icons { Icon }
import ./beams { Beam, Oak }
import ./camera { Camera }
import ./end_grain { GrainDefinitions }
import ./landscape { Landscape }
import ./layout { Room, Site }
import ./measurements { picture_height, picture_width }
import ./replay
import ./taps
import ./visit
import ./wings { Cutaway, Materials }

pub view Scene() {
  // During a question the whole house is in the frame, and on a phone the words would cover a beam.
  live is_icon_only = camera.is_cramped or visit.asked is not none

  // The second half of a double tap would stop the camera, zoom it and take the focus.
  <section
    class="scene"
    on.pointerup={taps.pick_again_if_second(event)}
    on.mousedown={if taps.is_second(event) { event.prevent_default() }}
  >
    <Camera>
      <svg class="picture" viewBox="0 0 {picture_width} {picture_height}">
        <Materials/>
        <GrainDefinitions/>
        <Landscape/>
        for room in Room.all {
          <g class="wing" class.unbuilt={replay.is_unbuilt(room)}><Cutaway room={room}/></g>
        }
        <g class="fitting" class.absent={replay.year is not none}><Oak/></g>
        for site in Site.all {
          <g class="fitting" class.absent={replay.is_absent(site)}><Beam site={site}/></g>
        }
      </svg>
    </Camera>
    <replay.Caption/>
    if camera.is_close or not visit.is_at_whole_house {
      <button class="step-back" class.icon={@is_icon_only} on.click={visit.step_back()}>
        <Icon name={icons.house}/><span class.sr-only={@is_icon_only}>"Whole house"</span>
      </button>
    }
  </section>
}
