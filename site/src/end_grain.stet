// Draws the sawn end of a tree, with its pith at the origin.
import ./grain { Band, wood_radius }
import ./rings { Width, Year }

const usual_type_size = 3.2
const least_type_pixels = 10.5

// The rings that are left always fill the end, so its size says nothing of how many were lost.
pub view EndGrain(
  widths: List<Width>,
  color: Literal,
  has_bark: Bool = true,
  sapwood: Size? = none,
) {
  live outline = grain.outline(widths.sum())
  live bands = grain.bands(widths)

  if has_bark {
    <path class="bark" d={@outline} transform="scale({wood_radius + 4.0})" fill="#3d2816"/>
  }
  if sapwood is some(count) {
    heart_radius = @bands[count].outer
    if count > 0 {
      <path class="sapwood" d={@outline} transform="scale({wood_radius})"/>
    }
    <path d={@outline} transform="scale({heart_radius})" fill={color}/>
    <path class="heartwood" d={@outline} transform="scale({heart_radius})"/>
  } else {
    <path d={@outline} transform="scale({wood_radius})" fill={color}/>
    <path d={@outline} transform="scale({wood_radius})" fill="url(#heartwood)"/>
  }
  <g fill="none" stroke="#5e3413" stroke-opacity="0.72">
    for ring, band in @bands key ring {
      // Each year ends with a dark line of summer wood.
      line = min(0.09 + band.width() * 0.2, band.width() * 0.7)
      radius = band.outer - line / 2.0
      <path class="ring" d={@outline} transform="scale({radius})" stroke-width={line / radius}/>
    }
  </g>
  <g transform="rotate({widths.sum() % 50 + 50})">
    <path d="M 2 0 l 14 0.8 l 15 -0.9 l 26 1.6 l -26 -0.4 l -15 0.6 z" fill="#3d2816"/>
    <path d="M -2 -1 l -9 -5 l -14 -10 l 13 11 z" fill="#3d2816"/>
  </g>
  <circle r="0.7" fill="#3d2816"/>
}

// The line along which the rings are counted. Its numbers grow and shrink with the wood, but are
// never too small to read.
pub view MeasuringLine(widths: List<Width>, last_year: Year?, pixels_a_unit: F64) {
  live decades = grain.decades(widths, last_year)
  live type_size = max(usual_type_size, least_type_pixels / pixels_a_unit)

  // Enlarged numbers hide more of the rings, so they're kept further apart.
  live lines_apart = if @type_size > usual_type_size { 2.5 } else { 1.2 }
  live numbered = grain.thin_out(@decades, @lines_apart * @type_size)

  <g class="measuring-line" font-size={@type_size}>
    <path d="M 0 0 H {wood_radius}" stroke="#fffaf0" stroke-width="0.25"/>
    for decade in @decades key decade.number {
      <g class="decade" transform="translate({decade.radius} 0)">
        <circle r="0.55"/>
        if @numbered.has(decade) {
          <text transform="rotate(90)" x="0.5em" dominant-baseline="central">
            "{decade.number}"
          </text>
        }
      </g>
    }
  </g>
}

// Picks out one ring, counted in from the last.
pub view PointedRing(widths: List<Width>, ring: Size) {
  band = grain.bands(widths).get(ring) else return

  <path
    class="pointed-ring"
    d={grain.outline(widths.sum())}
    transform="scale({band.middle()})"
    stroke-width={max(band.width(), 0.35) / band.middle()}
  />
}

pub view GrainDefinitions() {
  <defs>
    <clipPath id="squared"><rect x="-50" y="-50" width="100" height="100" rx="2"/></clipPath>
    <radialGradient id="heartwood">
      <stop offset="0" stop-color="#8a4a18" stop-opacity="0.4"/>
      <stop offset="0.8" stop-color="#a8641f" stop-opacity="0.2"/>
      <stop offset="0.86" stop-color="#fff3d0" stop-opacity="0.25"/>
    </radialGradient>
  </defs>
}
