// A room's three spans on one scale, with the family's year. The room's own span joins them once
// it has been judged.
import ./estate
import ./findings
import ./layout { Room }
import ./telling { Tone }
import ./years { Years }

// The years that the scale runs over. They come from the timbers' spans, so they give nothing away.
fn extent(room: Room) -> Years {
  var first: Int = estate.house.legend, last: Int = estate.house.legend
  for site in room.sites() {
    cut = findings.years_cut(estate.survey, site) else continue
    first = min(first, cut.first)
    last = max(last, cut.last)
  }

  margin = 2 + (last - first) / 20
  Years { first: first - margin, last: last + margin }
}

// How far across a year begins, as a percentage.
fn across(scale: Years, year: Int) -> F64 {
  100.0 * F64(year - scale.first) / F64(scale.last + 1 - scale.first)
}

fn middle_of(scale: Years, year: Int) -> F64 {
  (across(scale, year) + across(scale, year + 1)) / 2.0
}

pub view TimeScale(room: Room) {
  scale = extent(room)
  step = [2, 5, 10, 20, 50].first_where(it => scale.last - scale.first < 5 * it) else 100

  <div id="time-scale" role="group" aria-label="The spans of {telling.the(room)}'s timbers">
    <div class="axis">
      for year in scale.first..=scale.last if year % step == 0 {
        <div class="tick" aria-hidden="true" style.left="{middle_of(scale, year)}%">
          <span>"{year}"</span>
        </div>
      }
      <div class="legend" style.left="{middle_of(scale, estate.house.legend)}%">
        <span>"Family: {estate.house.legend}"</span>
      </div>
    </div>
    for site in room.sites() {
      shown = findings.evidence_of(estate.survey, site) else continue
      <Line
        scale={scale}
        span={shown.cut}
        tone={telling.timber_tone(estate.survey, site)}
        has_mortise={shown.has_mortise}
      >
        <b>{site.part}</b>
        if estate.survey.judged.has(room) { ": {telling.role_label(estate.survey, site)}" }
      </Line>
    }
    if findings.years_built(estate.survey, room) is some(span)
        and findings.verdict(estate.survey, room) is some(verdict) {
      <Line scale={scale} span={span} tone={telling.room_tone(estate.survey, room)}>
        <b>{room.label}</b>": {telling.answer_label(verdict)}"
      </Line>
    }
  </div>
}

view Line(scale: Years, span: Years, tone: Tone, has_mortise: Bool = false, children: view()) {
  <div class="line tone-{tone.name}">
    <p>
      <span class="name">children()" "</span>
      <span>
        {span.words()} if has_mortise { ", "<b>"empty mortise"</b> }
      </span>
    </p>
    <div class="lane">
      <div
        class="span"
        class.mortised={has_mortise}
        style.left="{across(scale, span.first)}%"
        style.width="{across(scale, span.last + 1) - across(scale, span.first)}%"
      ></div>
    </div>
  </div>
}
