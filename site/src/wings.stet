// Each room's part of the house, cut open from its roof to its cellar.
import ./furniture { Furniture }
import ./layout { Room }
import ./measurements { Wing, ceiling, cellar_floor, ground }

table plaster(room: Room) -> Literal {
  :dairy     => "#d9dfd2"
  :kitchen   => "#ecc994"
  :hall      => "#e6d3ae"
  :parlor    => "#b9c3a0"
  :loom_room => "#dfb9a0"
}

// The textures that the wings share.
pub view Materials() {
  <defs>
    <pattern id="boards" width="52" height="140" patternUnits="userSpaceOnUse">
      <rect width="52" height="140" fill="#4b3323"/>
      <rect width="26" height="140" fill="#533927"/>
      <path
        d="M 0 0 v 140 M 26 0 v 140 M 0 40 h 26 M 26 112 h 26"
        stroke="#362418"
        stroke-width="1.2"
      />
      <path
        d="M 8 0 q 4 35 0 70 t 0 70 M 17 0 q -3 35 0 70 t 0 70 M 36 0 q -4 35 0 70 t 0 70 M 44 0 q 2 35 0 70 t 0 70"
        fill="none"
        stroke="#3f2a1c"
        stroke-width="0.4"
      />
    </pattern>
    <pattern id="stones" width="64" height="40" patternUnits="userSpaceOnUse">
      <rect width="64" height="40" fill="#2b2828"/>
      <rect x="1" y="1" width="36" height="18" rx="6" fill="#423e3d"/>
      <rect x="39" y="1" width="24" height="18" rx="6" fill="#3a3737"/>
      <rect x="15" y="21" width="30" height="18" rx="6" fill="#3d3a38"/>
      <rect x="47" y="21" width="30" height="18" rx="6" fill="#474240"/>
      <rect x="-17" y="21" width="30" height="18" rx="6" fill="#474240"/>
    </pattern>
    <radialGradient id="glow">
      <stop offset="0" stop-color="#ffd98a" stop-opacity="0.7"/>
      <stop offset="1" stop-color="#ffd98a" stop-opacity="0"/>
    </radialGradient>
    <linearGradient id="shade" x1="0" y1="0" x2="0" y2="1">
      <stop offset="0" stop-color="#3a2010" stop-opacity="0.4"/>
      <stop offset="0.45" stop-color="#3a2010" stop-opacity="0"/>
    </linearGradient>
  </defs>
}

pub view Cutaway(room: Room) {
  wing = measurements.wing(room)
  (west, width) = (wing.west, wing.width())

  <rect x={west} y={ground} width={width} height={cellar_floor - ground} fill="url(#stones)"/>
  <polygon points="{west},{ceiling} {wing.roof()} {wing.east},{ceiling}" fill="url(#boards)"/>
  <rect x={west} y={ceiling} width={width} height={ground - ceiling} fill={plaster(room)}/>
  <rect x={west} y={ceiling} width={width} height={ground - ceiling} fill="url(#shade)"/>
  <g transform="translate({west} 0)"><Furniture room={room}/></g>
  <WallsAndRoof wing={wing}/>
}

view WallsAndRoof(wing: Wing) {
  <path
    d="M {wing.west} {ground} V {cellar_floor} H {wing.east} V {ground}"
    fill="none"
    stroke="#7b7369"
    stroke-width="14"
    stroke-linejoin="round"
  />
  <g fill="none" stroke="#7a5233" stroke-width="11">
    <path d="M {wing.west} {wing.west_eave} V {ground} H {wing.east} V {wing.east_eave}"/>
    <path d="M {wing.west} {ceiling} H {wing.east}"/>
    <path
      d="M {wing.west} {ceiling + 28} l 28 -28 M {wing.east} {ceiling + 28} l -28 -28"
      stroke-width="6"
    />
    <polyline points={wing.roof()} stroke-width="14"/>
  </g>
  <g fill="none" stroke-linejoin="round" transform="translate(0 -11)">
    <polyline points={wing.roof()} stroke="#8c3f2b" stroke-width="13" stroke-linecap="round"/>
    <polyline points={wing.roof()} stroke="#b3593a" stroke-width="9" stroke-dasharray="15 3"/>
  </g>
}
