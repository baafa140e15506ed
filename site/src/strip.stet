// The chain and the picked timber, with one bar for each ring. The chain's bars stand up and the
// timber's hang down, so where they match, one is the other's reflection.
import ./controls
import ./estate
import ./layout { Site }
import ./rings { Width, Year, agree, least_overlap, present, years_ago }
import ./telling
import ./visit
import ./weather { landmarks, widest_lean_ring }

const height = 190
const year_width = 7
const chain_base = 96
const sample_base = 108

// The drawing is far wider than any screen, and is cropped. Its middle is a little to the left of
// the last ring, since that's where the timber is.
const middle = -150
const view_box = "{middle - 3000} 0 6000 {height}"

// A drag, by where it began.
data Grip { pointer: Int, x: F64, year: Year }

fn x_of(year: Int) -> Int { (year - present) * year_width }

// The drawing is scaled to the element's height.
fn years_in(pixels: F64, event: PointerEvent) -> Int {
  (pixels * F64(height) / event.height / F64(year_width)).round().to_int_clamped(-9999, 9999)
}

fn ring_under(event: PointerEvent) -> Size? {
  last_ring_x = event.width / 2.0 - F64(middle) * event.height / F64(height)
  Size.of(years_in(last_ring_x - event.x, event))
}

pub view Strip(site: Site) {
  var grip: Grip? = none

  live is_reached = visit.standing(site) != :out_of_reach
  live first_year = estate.survey.first_year()

  live sample_year = if @is_reached { visit.ring_year } else { @first_year - 4 }

  // The chain holds still during a drag, and afterward the view catches up with the timber.
  live viewed_year = @grip?.year else @sample_year

  fn grab(event: PointerEvent) {
    if event.button != 0 or not visit.can_slide or @grip is not none { return }
    @grip = Grip { pointer: event.id, x: event.x, year: visit.ring_year }
  }

  fn follow(event: PointerEvent) {
    if @grip is none { visit.point_at(ring_under(event)) }
    held = @grip else return
    if held.pointer == event.id {
      visit.slide_to(held.year + years_in(event.x - held.x, event))
    }
  }

  fn let_go(event: PointerEvent) {
    if @grip?.pointer == event.id { @grip = none }
  }

  <svg
    id="strip"
    class.movable={visit.can_slide}
    class.held={@grip is not none}
    viewBox={view_box}
    preserveAspectRatio="xMidYMid slice"
    role={if visit.can_slide { "slider" } else { "img" }}
    tabindex="0"
    aria-label={
      if visit.can_slide {
        "Year of the {telling.outer_ring(estate.house.timber(site))}"
      } else {
        "The chain of rings"
      }
    }
    aria-valuemin={if visit.can_slide { @first_year + least_overlap - 1 }}
    aria-valuemax={if visit.can_slide { present }}
    aria-valuenow={if visit.can_slide { visit.ring_year }}
    on.pointerdown={grab(event)}
    on.pointermove={follow(event)}
    on.pointerup={let_go(event)}
    on.pointerleave={visit.point_at(none)}
    on.pointercancel={let_go(event)}
    on.keydown={controls.handle_key(event, :rings)}
  >
    <g class="viewed" style.transform="translateX({-x_of(@viewed_year)}px)">
      if visit.can_slide and visit.hint is some(years) {
        <rect
          class="hinted"
          x={x_of(years.first) - 4}
          y="18"
          width={x_of(years.last) - x_of(years.first) + 8}
          height={height}
        />
      }
      <YearMarks first_year={@first_year}/>
      <g class="chain" transform="translate(0 {chain_base}) scale(1 -1)">
        <Bars widths={estate.survey.chain}/>
      </g>
      <Sample site={site} year={@sample_year}/>
    </g>
  </svg>
}

view YearMarks(first_year: Int) {
  for year in first_year..=present if year % 10 == 0 {
    <g class="year" transform="translate({x_of(year)} 0)">
      <path d="M 0 18 V {height}"/>
      <text y="13">"{year}"</text>
    </g>
  }
  for landmark in landmarks if landmark.year >= first_year key landmark.year {
    <g class="landmark" transform="translate({x_of(landmark.year)} 0)">
      <path d="M 0 31 V {chain_base - 12}"/>
      <text y="28">{landmark.name}</text>
    </g>
  }
}

// The last ring is at the origin, and older rings are to its left.
view Bars(widths: List<Width>, sapwood: Size = 0) {
  for ring, width in widths key ring {
    if width <= widest_lean_ring {
      <rect class="stripe" x={-ring * year_width - 3} width="6" height="64"/>
    }
    <rect
      class="bar {shade(width)}"
      class.sapwood={ring < sapwood}
      x={-ring * year_width - 3}
      width="6"
      height={F64(width) * 0.64}
    />
  }
}

fn shade(width: Width) -> Literal {
  if width <= widest_lean_ring { return "lean" }
  if width < 72 { "fair" } else { "rich" }
}

view Sample(site: Site, year: Int) {
  live timber = estate.house.timber(site)
  live widths = @timber.rings
  live is_match = Year.of(year) is some(last) and estate.survey.fit(site, last).is_match()
  live length = @widths.size * year_width

  <g
    class="sample {visit.standing(site).name}"
    class.matching={@is_match}
    transform="translate({x_of(year)} {sample_base})"
  >
    <rect class="core" x={-@length} y="-1" width={@length + 10} height="72" rx="5"/>
    if @timber.has_bark() {
      <rect class="bark" x="4" y="-1" width="9" height="72" rx="3"/>
    } else {
      <path class="broken-edge" d="M 12 -2 {"l -7 6 l 7 6.3 ".repeat(6)}"/>
    }
    <Bars widths={@widths} sapwood={@timber.sapwood else 0}/>
    for ring, width in @widths key ring {
      other = estate.survey.chain.get(years_ago(Year(year)) + ring) else continue
      if agree(width, other) {
        <circle class="agrees" cx={-ring * year_width} cy="-6.5" r="2.6"/>
      }
    }
    if visit.pointed_ring is some(ring) and ring < @widths.size {
      <rect class="pointed" x={-ring * year_width - 4} y="-1" width="8" height="72" rx="2"/>
    }
    top = if @timber.sapwood is none { 31 } else { 14 }
    <text x="19" y={top}>
      if @timber.has_bark() { "bark" } else { "last ring" }
    </text>
    <text class="ring-year" x="19" y={top + 17}>
      if visit.standing(site) == :out_of_reach { "?" } else { "{year}" }
    </text>
    if @timber.sapwood is some(count) {
      if count > 0 {
        <path class="sapwood-brace" d="M 3.5 64 v 4 h {-count * year_width} v -4"/>
      }
      <text class="sapwood-count" x="19" y="52">
        if count > 0 { "{count} of " } else { "no " }
        <tspan x="19" y="65">"sapwood"</tspan>
      </text>
    }
  </g>
}
