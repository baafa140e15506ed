// The ground plan, colored by what has been found. Beams run from the front of the house to the
// back, so each is drawn as far east as its end is in the picture. In the replay, it grows as the
// picture does.
import ./estate
import ./findings
import ./layout { Room, Site }
import ./measurements
import ./replay
import ./telling
import ./visit

const front_wall = 520

pub view Plan() {
  <svg class="plan" viewBox="232 -18 1306 640" role="img" aria-label="A plan of the house">
    for room in Room.all if not replay.is_unbuilt(room) { <Floor room={room}/> }
    for site in Site.all if not replay.is_absent(site) { <TimberLine site={site}/> }
    for room in Room.all if not replay.is_unbuilt(room) { <Walls room={room}/> }
    if not replay.is_unbuilt(:hall) {
      <path class="opening" d="M 770 {front_wall} h 70"/>
      <path class="door" d="M 770 {front_wall} v -70 a 70 70 0 0 1 70 70"/>
    }
  </svg>
}

view Floor(room: Room) {
  wing = measurements.wing(room)

  <rect
    class="floor tone-{telling.room_tone(estate.survey, room).name}"
    x={wing.west}
    y={front_wall - wing.depth}
    width={wing.width()}
    height={wing.depth}
  />
}

view TimberLine(site: Site) {
  depth = measurements.wing(site.room).depth

  <path
    class="timber {site.level.name} tone-{telling.timber_tone(estate.survey, site).name}"
    class.picked={visit.picked == site}
    data-site={site.name}
    d="M {measurements.place(site).x} {front_wall} v {-depth}"
  />
}

view Walls(room: Room) {
  wing = measurements.wing(room)
  back_wall = front_wall - wing.depth

  <rect class="walls" x={wing.west} y={back_wall} width={wing.width()} height={wing.depth}/>
  if room != Room.all[0] { <path class="opening" d="M {wing.west} 380 v 70"/> }
  <text class="name" x={wing.middle()} y={front_wall + 66}>{room.label}</text>
  if findings.years_built(estate.survey, room) is some(span) {
    <g class="year" transform="translate({wing.middle()} {back_wall + wing.depth / 2})">
      if span.is_exact() {
        <rect x="-76" y="-38" width="152" height="76" rx="14"/>
        <text y="19">"{span.first}"</text>
      } else {
        <rect x="-88" y="-62" width="176" height="124" rx="14"/>
        <text class="span" y="-10">
          "{span.first} "<tspan x="0" y="42"><tspan class="to">"to "</tspan>"{span.last}"</tspan>
        </text>
      }
    </g>
  }
}
