// What the visitor is looking at.
import ./builder
import ./camera
import ./layout { Site }
import ./measurements

type Subject = whole_house | oak | timber(Site)

var subject = Subject.whole_house

pub live house = builder.build(1)
pub live is_at_oak = @subject == :oak
pub live picked: Site? = if @subject is :timber(site) { site } else { none }

pub fn pick(site: Site) {
  @subject = :timber(site)
  camera.close_in(measurements.place(site), measurements.beam_size)
}

pub fn look_at_oak() {
  @subject = :oak
  camera.close_in(measurements.oak_quarter, measurements.beam_size)
}

pub fn step_back() {
  @subject = :whole_house
  camera.show_all()
}
