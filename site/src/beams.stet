// The timbers in the picture, each of which can be picked.
import ./camera
import ./clues
import ./end_grain { EndGrain, MeasuringLine, PointedRing }
import ./estate
import ./findings
import ./layout { Site }
import ./measurements { beam_size, oak_middle, oak_size }
import ./rings { present }
import ./taps
import ./telling
import ./visit

// A beam is drawn a hundred units wide. It was squared with its pith near one corner, and its
// last ring at the opposite one.
const grain_placement = "translate(-27 27) rotate(-45)"
const beam_scale = F64(beam_size) / 100.0
const oak_scale = F64(oak_size) / 190.0

pub view Beam(site: Site) {
  live timber = estate.house.timber(site)
  live is_picked = visit.picked == site

  // A span's tag is large enough to reach into a neighbor's close-up, where it would be cut off.
  live has_tag = not @is_picked and not (estate.house.is_worn and camera.is_at_one_beam)
  place = measurements.place(site)

  <g
    class="beam {visit.standing(site).name}"
    class.picked={@is_picked}
    class.near={camera.is_close}
    transform="translate({place.x} {place.y}) scale({beam_scale})"
    role="button"
    tabindex={if is_beam_in_frame(site) { 0 } else { -1 }}
    aria-label={site.label()}
    aria-description={visit.standing(site).label}
    on.click={taps.pick(:timber(site), event)}
    on.keydown.enter={visit.pick(site)}
    on.keydown.space.prevent={visit.pick(site)}
  >
    if visit.standing(site) == :ready and not @is_picked {
      <circle class="glow" r="125" fill="url(#glow)"/>
    }
    <rect class="halo" x="-56" y="-56" width="112" height="112" rx="7"/>
    <g clip-path="url(#squared)">
      <g transform={grain_placement}>
        <EndGrain
          widths={@timber.rings}
          color={color(clues.toolmarks(@timber.cut))}
          has_bark={@timber.has_bark()}
          sapwood={@timber.sapwood}
        />
        if @is_picked and visit.pointed_ring is some(ring) {
          <PointedRing widths={@timber.rings} ring={ring}/>
        }
      </g>
      if @timber.has_mortise() { <EmptyMortise/> }
    </g>
    <rect class="shadow" x="-50" y="-50" width="100" height="100"/>
    if findings.years_cut(estate.survey, site) is some(span) and @has_tag {
      <g class="tag tone-{telling.timber_tone(estate.survey, site).name}">
        if span.is_exact() {
          <rect x="-54" y="46" width="108" height="48" rx="9"/><text y="84">"{span.first}"</text>
        } else {
          // On one line, it would cover its neighbor's.
          <rect x="-70" y="46" width="140" height="88" rx="9"/>
          <text y="84">
            "{span.first} "<tspan x="0" y="122"><tspan class="to">"to "</tspan>"{span.last}"</tspan>
          </text>
        }
      </g>
    }
    if @is_picked {
      <g transform={grain_placement}>
        <MeasuringLine
          widths={@timber.rings}
          last_year={estate.survey.dates.get(site)}
          pixels_a_unit={camera.pixels_a_unit * beam_scale}
        />
      </g>
    }
  </g>
}

// Tab skips a timber that's wholly outside the frame. A beam's end is square, and the oak is round.
fn is_beam_in_frame(site: Site) -> Bool {
  (across, down) = camera.distance_to(measurements.place(site))
  max(across, down) < F64(beam_size) / 2.0
}

fn is_oak_in_frame() -> Bool {
  (across, down) = camera.distance_to(oak_middle)
  across.hypot(down) < F64(oak_size) / 2.0
}

// Oak darkens as it ages.
table color(marks: clues.Toolmarks) -> Literal {
  :mill_saw => "#eed3a2"
  :pit_saw  => "#e2bd84"
  :axe      => "#d3a86c"
}

// The slot of a joint from another building, for anyone who looks closely.
view EmptyMortise() {
  <g class="mortise">
    <path d="M 22 51 V 28 h 16 V 51" fill="#1c120b"/>
    <path d="M 22 51 V 28 l 3 3 V 51" fill="#4b3019"/>
  </g>
}

pub view Oak() {
  <path d="M 66 528 q 16 -8 16 -40 h 62 q 0 32 18 40 z" fill="#4b3524"/>
  <ellipse cx="113" cy="488" rx="31" ry="7" fill="#efd6a4"/>
  <g
    class="beam"
    class.picked={visit.is_at_oak}
    class.near={camera.is_close}
    transform="translate({oak_middle.x} {oak_middle.y}) scale({oak_scale})"
    role="button"
    tabindex={if is_oak_in_frame() { 0 } else { -1 }}
    aria-label="The fresh oak"
    on.click={taps.pick(:oak, event)}
    on.keydown.enter={visit.look_at(:oak)}
    on.keydown.space.prevent={visit.look_at(:oak)}
  >
    <circle class="halo" r="102"/>
    <g transform="rotate(-45)">
      <EndGrain widths={estate.house.oak} color="#f6e0b0"/>
      if visit.is_at_oak {
        <MeasuringLine
          widths={estate.house.oak}
          last_year={present}
          pixels_a_unit={camera.pixels_a_unit * oak_scale}
        />
      }
    </g>
    <g class="oak-tag" transform="translate(-50 0)">
      <rect x="-165" y="112" width="330" height="52" rx="9"/>
      <text y="151">"Fresh oak, {present}"</text>
    </g>
  </g>
}
