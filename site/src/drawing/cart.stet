// The runaway cart, and the lever and points that decide where it goes.
import ./railway { fork_x, main_line_y, rail_path, rail_y, tilt }
import ../rules/dilemma { Track }

pub view Cart(track: Track, x: F64) {
  <g
    class="cart"
    transform="translate({x.to_fixed(1)} {rail_y(track, x).to_fixed(1)}) rotate({tilt(track, x).to_fixed(1)})"
  >
    <g class="rattle" stroke="#1c120c" stroke-width="3" stroke-linejoin="round">
      <path
        stroke="#f3e7cf"
        opacity="0.5"
        stroke-linecap="round"
        d="M-66 -58 h-34 M-62 -42 h-52 M-58 -26 h-28"
      />
      <path fill="#4b4642" d="M-46 -64 l8 -18 l16 -2 l10 -14 l20 2 l8 12 l18 0 l12 20 z"/>
      <path
        fill="#ffd24a"
        stroke-width="2"
        d="M-8 -86 l9 -3 l5 8 l-9 5 z M20 -76 l7 -1 l3 7 l-8 2 z"
      />
      <path fill="#b3502d" d="M-50 -62 h100 l-10 48 h-80 z"/>
      <rect fill="#cf6a3e" x="-55" y="-68" width="110" height="11" rx="3"/>
      <path stroke="#6e2c16" d="M-18 -56 v40 M18 -56 v40"/>
      for wheel in [-26, 26] {
        <g transform="translate({wheel} -14) rotate({(x * 4.0).to_fixed(0)})">
          <circle fill="#8f8a85" r="13"/>
          <path d="M-12 0 h24 M0 -12 v24"/>
        </g>
      }
    </g>
  </g>
}

// The way that the cart will go, as things stand.
pub view Route(track: Track) {
  <path class="route" data-track={track.name} d={rail_path(track)}/>
}

pub view Signal(track: Track) {
  <g transform="translate({fork_x + 10.0} {main_line_y - 62.0})">
    <path stroke="#a9a5a0" stroke-width="5" d="M0 20 V58"/>
    <circle fill="#1c120c" stroke="#a9a5a0" stroke-width="3" r="22"/>
    <path class="arrow {track.name}" d="M-13 -4 h13 v-8 l15 12 l-15 12 v-8 h-13 z"/>
  </g>
}

pub view Switchman(is_thrown: Bool) {
  <g
    transform="translate(236 392)"
    stroke="#1c120c"
    stroke-width="3"
    stroke-linejoin="round"
    stroke-linecap="round"
  >
    <path fill="none" stroke="#77716c" stroke-width="4" d="M0 -6 H50 V-124"/>
    <g transform="translate(-58 0)">
      <path fill="#2f4a6b" d="M-17 0 l2 -40 h30 l2 40 h-14 l-3 -22 l-3 22 z"/>
      <path fill="#3f6494" d="M-19 -34 q-2 -34 19 -34 q21 0 19 34 z"/>
      <circle fill="#f6c39c" cy="-78" r="16"/>
      <path fill="#ffd24a" d="M-20 -84 q2 -20 19 -20 q17 0 19 18 l8 3 z"/>
      <circle fill="#fffaf0" stroke-width="2" cx="13" cy="-95" r="5"/>
      <path stroke-width="4" d="M3 -79 h0.1 M11 -79 h0.1"/>
      <path fill="#6b4226" stroke-width="2" d="M-3 -68 q10 -10 21 0 z"/>
    </g>
    <path
      class="arm"
      class.thrown={is_thrown}
      d={if is_thrown { "M-52 -56 L-26 -42" } else { "M-52 -56 L-30 -34" }}
    />
    <g class="lever" class.thrown={is_thrown}>
      <rect fill="#c9c4be" x="-4" y="-70" width="8" height="70"/>
      <circle fill="#e2432f" cy="-74" r="12"/>
    </g>
    <path fill="#57524d" d="M-22 0 q22 -34 44 0 z"/>
  </g>
}
