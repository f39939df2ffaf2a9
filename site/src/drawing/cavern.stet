// The parts of the picture that are the same in every case.
import ./railway { height, main_line_y, rail_path, rail_y, width }
import ../rules/dilemma { Track }

pub view Cavern() {
  <defs>
    <radialGradient id="lamplight">
      <stop offset="0" stop-color="#ffc46b" stop-opacity="0.42"/>
      <stop offset="1" stop-color="#ffc46b" stop-opacity="0"/>
    </radialGradient>
    <radialGradient id="ghostlight">
      <stop offset="0" stop-color="#8ff5d2" stop-opacity="0.35"/>
      <stop offset="1" stop-color="#8ff5d2" stop-opacity="0"/>
    </radialGradient>
  </defs>
  <Rock/>
  <Tunnel/>
  <Trestles/>
  <Lamp x={462} y={62}/>
  <circle fill="url(#lamplight)" cx="730" cy="120" r="210"/>
  <circle fill="url(#lamplight)" cx="730" cy="320" r="210"/>
}

view Rock() {
  <rect fill="#33241d" width={width} height={height}/>
  <path
    fill="#3c2b22"
    d="M0 120 q120 -50 250 -10 t260 0 t240 -30 t210 20 v90 q-150 50 -290 20 t-300 10 t-370 -20 z"
  />
  <path fill="#2c1f19" d="M0 320 q140 -40 300 -8 t330 -14 t330 10 V420 H0 z"/>
  <path
    fill="#1a120e"
    d="M0 0 H960 V20 l-40 6 l-14 22 l-14 -26 l-110 -8 l-130 4 l-50 8 l-16 34 l-16 -30 l-70 -8 l-90 6 l-22 26 l-14 -22 l-90 -8 l-90 10 l-20 44 l-20 -36 l-60 14 l-14 30 l-16 -22 L0 96 z"
  />
  <path fill="#1a120e" d="M0 392 q120 -10 260 0 t300 2 H960 V420 H0 z"/>
  <path
    fill="#d9a441"
    opacity="0.55"
    d="M402 118 l7 -5 l4 7 l-7 4 z M417 128 l5 -2 l2 5 l-5 2 z M560 262 l6 -4 l4 6 l-6 4 z M40 344 l7 -4 l3 7 l-7 3 z M58 354 l4 -2 l2 4 l-4 2 z"
  />
}

view Tunnel() {
  <path fill="#0b0807" d="M-10 {main_line_y} V130 q50 -26 96 0 V{main_line_y} z"/>
  <g fill="#7a5231" stroke="#1c120c" stroke-width="3">
    <rect x="80" y="124" width="16" height="140"/>
    <rect x="-10" y="108" width="118" height="18" transform="rotate(2)"/>
  </g>
}

view Trestles() {
  <g fill="none" stroke="#573a24" stroke-width="9">
    for x in [24, 124, 300] {
      <path d="M{x} {main_line_y + 6.0} V394"/>
    }
    for x in [410, 512, 950] {
      <path d="M{x} {rail_y(:upper, F64(x)) + 6.0} V394"/>
    }
    <path
      stroke-width="6"
      d="M24 280 L124 384 M124 280 L24 384 M512 236 l50 -50 M950 236 l-50 -50"
    />
  </g>
}

view Lamp(x: Int, y: Int) {
  <g transform="translate({x} {y})">
    <circle fill="url(#lamplight)" r="120"/>
    <path stroke="#120c09" stroke-width="3" d="M0 -44 V-14"/>
    <path
      fill="#ffd98a"
      stroke="#120c09"
      stroke-width="3"
      stroke-linejoin="round"
      d="M-8 -12 h16 l4 24 h-24 z"
    />
    <path fill="#120c09" d="M-12 -10 l12 -10 l12 10 z"/>
  </g>
}

pub view Rails() {
  <g fill="none">
    for track in Track.all {
      <path
        stroke="#8a5d38"
        stroke-width="12"
        stroke-dasharray="16 12"
        transform="translate(0 7)"
        d={rail_path(track)}
      />
    }
    for track in Track.all {
      <path stroke="#a9a5a0" stroke-width="5" d={rail_path(track)}/>
    }
  </g>
}
