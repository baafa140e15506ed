// The evening sky, the hills and the earth. They run on past the picture's edges, so that they fill
// a frame of any shape.
import ./measurements { ground }

const stars: List<(Int, Int)> = [
  (60, 70), (330, 40), (420, 130), (560, 60), (690, 24), (1080, 50), (1190, 84), (1290, 26),
  (1420, 120), (1560, 56), (250, 170), (1500, 200), (-120, 110), (1730, 90), (480, -60),
  (1130, -90),
]

const stones: List<(Int, Int, Int)> = [
  (40, 610, 13), (180, 690, 18), (205, 600, 8), (420, 722, 11), (760, 716, 15), (1130, 724, 10),
  (1400, 714, 16), (1570, 600, 12), (1580, 690, 8), (-90, 660, 15), (1700, 650, 17),
]

pub view Landscape() {
  <defs>
    <linearGradient id="sky" gradientUnits="userSpaceOnUse" x1="0" y1="-60" x2="0" y2="500">
      <stop offset="0" stop-color="#1f3149"/>
      <stop offset="0.5" stop-color="#4f6680"/>
      <stop offset="0.8" stop-color="#c99a82"/>
      <stop offset="1" stop-color="#f3c487"/>
    </linearGradient>
    <linearGradient id="earth" gradientUnits="userSpaceOnUse" x1="0" y1={ground} x2="0" y2="780">
      <stop offset="0" stop-color="#55402e"/>
      <stop offset="1" stop-color="#2c2019"/>
    </linearGradient>
  </defs>
  <rect x="-2400" y="-2000" width="6400" height="2540" fill="url(#sky)"/>
  for (x, y) in stars key x {
    <circle cx={x} cy={y} r="1.8" fill="#fff6dc" opacity="0.75"/>
  }
  <path d="M 170 62 a 34 34 0 1 0 30 52 a 30 30 0 0 1 -30 -52" fill="#fdf0c8"/>
  <path
    d="M -2400 540 V 450 Q -1400 380 -500 470 Q -100 410 300 468 Q 900 400 1500 470 Q 1900 410 2400 460 H 4000 V 540"
    fill="#77768a"
  />
  <path
    d="M -2400 540 V 490 Q -1000 450 -100 506 Q 300 460 800 500 Q 1400 470 1900 504 Q 2600 460 4000 490 V 540"
    fill="#4f6659"
  />
  <Tree x={28} size={1.0}/>
  <Tree x={-150} size={1.4}/>
  <Tree x={1590} size={1.25}/>
  <Tree x={1760} size={0.9}/>
  <rect x="-2400" y={ground} width="6400" height="2000" fill="url(#earth)"/>
  for (x, y, size) in stones key x {
    <ellipse cx={x} cy={y} rx={size} ry={size / 2 + 1} fill="#6b5643" opacity="0.6"/>
  }
  <path
    d="M 100 536 q -14 40 -56 52 m 36 -20 q 0 34 -22 60 M 126 536 q 8 60 -8 116 m 11 -66 q 26 20 34 54 M 150 536 q 24 28 66 34"
    fill="none"
    stroke="#8a6a48"
    stroke-width="5"
    stroke-linecap="round"
    opacity="0.55"
  />
  <rect x="-2400" y={ground - 6} width="6400" height="13" fill="#5f7a45"/>
}

view Tree(x: Int, size: F64) {
  <g transform="translate({x} {ground}) scale({size})" fill="#33473f">
    <path d="M -8 0 l 3 -90 h 10 l 3 90"/>
    <circle cy="-132" r="46"/>
    <circle cx="-34" cy="-98" r="34"/>
    <circle cx="36" cy="-100" r="36"/>
  </g>
}
