// What the family keeps in each room. It's all placed from the room's west wall.
import ./layout { Room }

pub view Furniture(room: Room) {
  match room {
    :dairy => <Dairy/>
    :kitchen => <Kitchen/>
    :hall => <Hall/>
    :parlor => <Parlor/>
    :loom_room => <LoomRoom/>
  }
}

view Dairy() {
  <Casement x={34} y={436}/>
  <path d="M 104 458 h 82 M 104 490 h 82" stroke="#7a5233" stroke-width="4"/>
  for x in [108, 134, 160] {
    <rect x={x} y="443" width="22" height="13" rx="4" fill="#eab94e"/>
    <path d="M {x} 477 h 22 l -4 11 h -14 z" fill="#a8623f"/>
  }
  <path d="M 76 525 l 5 -42 h 16 l 5 42 z" fill="#a97a4a"/>
  <path d="M 89 483 v -24 M 79 494 h 20 M 77 514 h 24" stroke="#54402e" stroke-width="2.5"/>
  <path d="M 24 525 v -22 l 6 -7 v -6 h 10 v 6 l 6 7 v 22 z" fill="#8f9ba1"/>
  <Jars x={22} y={669}/>
  <Barrel x={160}/>
}

view Kitchen() {
  <path d="M 206 525 V 176 h 38 V 525" fill="#8f4f3a"/>
  <path d="M 201 176 h 48" stroke="#6e3b2c" stroke-width="9"/>
  <path
    d="M 225 164 q -16 -20 2 -36 t -4 -40"
    fill="none"
    stroke="#d9d4d0"
    stroke-width="12"
    stroke-linecap="round"
    opacity="0.25"
  />
  <rect x="176" y="450" width="92" height="75" fill="#9d5840"/>
  <path d="M 190 525 v -36 q 32 -30 64 0 v 36" fill="#2a1a13"/>
  <path d="M 170 450 h 104" stroke="#54371f" stroke-width="7"/>
  <circle cx="222" cy="500" r="64" fill="url(#glow)"/>
  <path d="M 206 525 q -4 -14 8 -22 q 1 8 5 7 q -1 -9 6 -14 q 16 16 11 29 z" fill="#f39a3a"/>
  <path d="M 216 525 q 0 -9 7 -13 q 7 6 5 13 z" fill="#ffe08a"/>
  <Casement x={44} y={430}/>
  <path d="M 36 492 h 104 M 48 492 v 33 M 128 492 v 33" stroke="#6b4527" stroke-width="6"/>
  <path d="M 98 489 q 14 -20 28 0 z" fill="#c98a45"/>
  <path d="M 116 405 v 18 M 140 405 v 24" stroke="#54402e" stroke-width="2"/>
  <circle cx="116" cy="431" r="9" fill="#b9682f"/>
  <circle cx="140" cy="440" r="12" fill="#b9682f"/>
  <Trunk x={100} y={395}/>
  <Cobweb x={6} y={296}/>
  <path d="M 140 206 v 74" stroke="#22170f" stroke-width="1.5"/>
  <Lantern x={140} y={292}/>
  <path d="M 206 669 V 590 q 0 -30 -20 -55 h 78 q -20 25 -20 55 V 669" fill="#5d3a2f"/>
  <Barrel x={44}/>
  <Barrel x={92}/>
}

view Hall() {
  <rect y="290" width="320" height="110" fill="#b7bfc4"/>
  <rect y="290" width="320" height="110" fill="url(#shade)"/>
  <path d="M 0 290 h 320" stroke="#7a5233" stroke-width="10"/>
  <Casement x={140} y={314}/>
  <rect x="26" y="366" width="92" height="18" rx="5" fill="#a8453c"/>
  <rect x="28" y="358" width="24" height="11" rx="5" fill="#f6eedd"/>
  <path
    d="M 24 395 v -52 M 120 395 v -34"
    stroke="#5d3b21"
    stroke-width="6"
    stroke-linecap="round"
  />
  <path d="M 246 395 v -46 h 48 v 46 z" fill="#7d5433"/>
  <path d="M 250 364 h 40 M 250 379 h 40" stroke="#54371f" stroke-width="2"/>
  <path d="M 40 525 v -78 q 24 -22 48 0 v 78" fill="#3f5f5a"/>
  <circle cx="80" cy="488" r="3" fill="#e8c169"/>
  <path d="M 116 525 v -62 h -3 v -28 q 14 -14 28 0 v 28 h -3 v 62" fill="#6b4023"/>
  <circle cx="127" cy="446" r="9" fill="#f6eedd"/>
  <path d="M 127 440 v 6 h 5" fill="none" stroke="#33241a" stroke-width="1.3"/>
  <path
    d="M 168 525 v -17 h 20 v -17 h 20 v -17 h 20 v -17 h 20 v -17 h 20 v -17 h 20 v -17 h 27 V 525"
    fill="#96693f"
  />
  <path d="M 170 508 v -36 l 78 -66" fill="none" stroke="#5d3b21" stroke-width="4"/>
  <Owl x={226} y={285}/>
  <Trunk x={108} y={285}/>
  <path
    d="M 236 669 l 50 -134 M 256 669 l 50 -134 M 245 645 h 20 M 254 621 h 20 M 263 597 h 20 M 272 573 h 20"
    stroke="#7a5a3b"
    stroke-width="4"
  />
  <path d="M 70 536 v 46" stroke="#191616" stroke-width="1.5"/>
  <Lantern x={70} y={594}/>
  <Jars x={110} y={669}/>
}

view Parlor() {
  <Casement x={200} y={430}/>
  <rect x="62" y="426" width="32" height="40" fill="#3d4a45" stroke="#c99c44" stroke-width="4"/>
  <path d="M 67 464 q 11 -22 22 0 M 78 436 a 6 7 0 1 0 0.1 0" fill="#e3cfae"/>
  <rect x="34" y="480" width="88" height="30" rx="12" fill="#853b3b"/>
  <rect x="28" y="497" width="100" height="19" rx="7" fill="#9e4a45"/>
  <path
    d="M 38 516 v 9 M 118 516 v 9 M 146 494 h 34 M 163 494 v 31"
    stroke="#54371f"
    stroke-width="5"
  />
  <circle cx="163" cy="472" r="52" fill="url(#glow)"/>
  <path d="M 152 478 l 5 -15 h 12 l 5 15 h -8 v 14 h -6 v -14 z" fill="#fbe7ae"/>
  <path
    d="M 202 525 q 0 -19 20 -17 l 5 -10 l 4 6 h 5 l 4 -6 q 5 14 0 27 z M 204 523 q -14 0 -12 -14 q 4 9 13 8"
    fill="#3a302c"
  />
  <g fill="none" stroke="#a97a4a" stroke-width="3">
    <circle cx="78" cy="352" r="24"/>
    <path d="M 54 352 h 48 M 78 328 v 48 M 61 335 l 34 34 M 95 335 l -34 34" stroke-width="1.2"/>
    <path d="M 62 395 l 16 -43 l 14 43 M 66 382 l 56 -8 l 8 21 M 120 374 v -26"/>
  </g>
  <Trunk x={176} y={395}/>
  <Barrel x={176}/>
  <Barrel x={224}/>
  <path d="M 60 669 q -6 -34 14 -42 l -4 -8 h 18 l -4 8 q 20 8 14 42 z" fill="#94805c"/>
}

view LoomRoom() {
  <Casement x={136} y={432}/>
  <path d="M 30 525 v -84 h 80 v 84 M 30 506 h 80" fill="none" stroke="#6b4527" stroke-width="6"/>
  for x in 40..=100 by 6 { <path d="M {x} 444 v 30" stroke="#f6eedd"/> }
  <rect x="38" y="474" width="64" height="29" fill="#3f5f7d"/>
  <path d="M 38 482 h 64 M 38 494 h 64" stroke="#e8c169" stroke-width="3"/>
  <circle cx="148" cy="506" r="8" fill="#a8453c"/>
  <circle cx="161" cy="506" r="8" fill="#3f5f7d"/>
  <path d="M 136 508 h 38 l -5 17 h -28 z" fill="#b58a52"/>
  <Cobweb x={7} y={537}/>
  <Jars x={112} y={669}/>
}

view Casement(x: Int, y: Int) {
  <g transform="translate({x} {y})" stroke="#6b4527">
    <rect width="40" height="46" fill="#647a96" stroke-width="4"/>
    <path d="M 20 0 v 46 M 0 15 h 40 M 0 31 h 40" stroke-width="1.6"/>
  </g>
}

view Barrel(x: Int) {
  <g transform="translate({x} 669)">
    <path d="M -17 0 q -9 -27 0 -54 h 34 q 9 27 0 54 z" fill="#7d5836"/>
    <path d="M -20 -13 h 40 M -20 -41 h 40" stroke="#37302b" stroke-width="3.5"/>
  </g>
}

view Jars(x: Int, y: Int) {
  <g transform="translate({x} {y})">
    <path d="M 2 0 q -6 -22 6 -28 v -6 h 10 v 6 q 12 6 6 28 z" fill="#8d6f52"/>
    <path
      d="M 32 0 v -18 l 4 -5 v -8 h 5 v 8 l 4 5 v 18 z M 50 0 v -18 l 4 -5 v -8 h 5 v 8 l 4 5 v 18 z"
      fill="#4d6b55"
    />
  </g>
}

view Trunk(x: Int, y: Int) {
  <g transform="translate({x} {y})">
    <path d="M 0 0 v -24 q 0 -12 12 -12 h 38 q 12 0 12 12 v 24 z" fill="#44595a"/>
    <path d="M 14 0 v -36 M 48 0 v -36 M 0 -22 h 62" stroke="#a5803f" stroke-width="2.5"/>
  </g>
}

view Lantern(x: Int, y: Int) {
  <g transform="translate({x} {y})">
    <circle r="58" fill="url(#glow)" opacity="0.7"/>
    <path d="M -7 10 v -16 l 7 -6 l 7 6 v 16 z" fill="#ffe29b" stroke="#22170f" stroke-width="2"/>
  </g>
}

view Cobweb(x: Int, y: Int) {
  <path
    transform="translate({x} {y})"
    d="M 0 0 l 42 2 M 0 0 l 36 22 M 0 0 l 20 36 M 0 0 l 2 42 M 36 2 q -8 7 -5 17 q -11 2 -14 12 q -8 -2 -15 5 M 20 1 q -4 4 -3 9 q -6 1 -8 7 q -4 -1 -8 3"
    fill="none"
    stroke="#e8e0d0"
    stroke-width="0.6"
    opacity="0.5"
  />
}

view Owl(x: Int, y: Int) {
  <g transform="translate({x} {y})">
    <path d="M -9 0 q -9 -22 -2 -38 q 11 -9 22 0 q 7 16 -2 38 z" fill="#c9a36b"/>
    <path d="M 0 -34 q -10 -7 -10 4 q 1 8 10 11 q 9 -3 10 -11 q 0 -11 -10 -4" fill="#faf3e3"/>
    <path
      d="M -4.5 -29 h 0.1 M 4.5 -29 h 0.1"
      stroke="#22170f"
      stroke-width="3.4"
      stroke-linecap="round"
    />
  </g>
}
