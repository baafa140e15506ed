// The whole chain at once, over the timbers that it's made of. Everything is placed by percentages,
// so that it fits any width without stretching the text.
import ./estate
import ./replay
import ./rings { present }
import ./telling
import ./weather { widest_lean_ring }

// The chain takes this much of the width, which leaves room for the labels.
const left = 3.0
const chain_width = 87.0

// A label is about this many years wide.
const label_years = 10

// How far across a year begins.
fn across(year: Int) -> F64 {
  years = estate.survey.chain.size
  left + chain_width * F64(year - estate.survey.first_year()) / F64(years)
}

fn middle_of(year: Int) -> Text { "{(across(year) + across(year + 1)) / 2.0}%" }

pub view WholeChain() {
  live chain = estate.survey.chain
  live oldest_last =
    estate.survey.dates.keys().sorted_by(site => -estate.house.timber(site).last_year)
  live row_height = min(11.0, 52.0 / F64(@oldest_last.size + 1))
  live step = if @chain.size > 200 { 50 } else { 20 }

  <svg
    class="whole-chain"
    role="img"
    aria-label="The chain, from {estate.survey.first_year()} to {present}"
  >
    for year in estate.survey.first_year()..=present if year % @step == 0 {
      middle = middle_of(year)
      <line x1={middle} x2={middle} y1="18" y2="100%"/>
      <text class="axis" x={middle} y="13">"{year}"</text>
    }
    for ago, width in @chain key ago {
      height = F64(width) * 0.3
      <rect
        class="bar"
        class.lean={width <= widest_lean_ring}
        x="{across(present - ago)}%"
        y="{42.0 - height}%"
        width="{0.85 * chain_width / F64(@chain.size)}%"
        height="{height}%"
      />
    }
    <g class="tone-oak" data-tip="The fresh oak">
      <Link
        from={present - estate.house.oak.size + 1}
        to={present}
        row={0}
        row_height={@row_height}
        is_labeled={true}
      />
    </g>
    for at, site in @oldest_last key site {
      timber = estate.house.timber(site)
      <g
        class="tone-{telling.timber_tone(estate.survey, site).name}"
        data-tip="{site.label()}, {if timber.has_bark() { "" } else { "rings left from " }}{timber.first_year()} to {timber.last_year}"
      >
        <Link
          from={timber.first_year()}
          to={timber.last_year}
          row={at + 1}
          row_height={@row_height}
          is_labeled={
            at == 0
              or estate.house.timber(@oldest_last[at - 1]).last_year - timber.last_year
                >= label_years
          }
        />
      </g>
    }
    if replay.year is some(year) {
      <line class="shown-year" x1={middle_of(year)} x2={middle_of(year)} y1="18" y2="100%"/>
    }
    if @oldest_last.is_empty() {
      <text class="note" x="{left + chain_width / 2.0}%" y="76%">
        "The oak is the first link. Each beam that you date adds another."
      </text>
    }
  </svg>
}

// One timber's years. It has no label if the one above would be in the way.
view Link(from: Int, to: Int, row: Int, row_height: F64, is_labeled: Bool) {
  top = 45.0 + F64(row) * row_height

  <rect
    class="link"
    x="{across(from)}%"
    y="{top}%"
    width="{across(to + 1) - across(from)}%"
    height="{row_height * 0.8}%"
    rx="2"
  />
  if is_labeled {
    <text class="cut" x="{across(to + 1)}%" y="{top + row_height * 0.4}%" dx="4" dy="2">
      "{to}"
    </text>
  }
}
