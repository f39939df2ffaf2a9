// A load as it stands on its track, with a prop for each of its features.
import ./things { Pile }
import ../rules/dilemma { Load, Owner, Thing }
import ../words/loads

table label(owner: Owner) -> Str {
  :you     => "YOURS"
  :foreman => "FOREMAN'S"
  :lender  => "BORROWED"
  :nobody  => "STRAY"
}

pub view Cargo(load: Load, is_flattened: Bool) {
  if load.is_trespassing { <KeepClear/> }
  <g class="squashable" class.flattened={is_flattened}><Pile load={load}/></g>
  if load.is_irreplaceable { <Rosette/> }
  <OwnerTag owner={load.owner}/>
  if load.is_promised { <Promise/> }
  if is_flattened { <Crash thing={load.thing}/> }
}

view Crash(thing: Thing) {
  <g class="crash" transform="translate(-4 -92) rotate(-5)">
    <g class="burst">
      <path d="M-122 -6 l30 -14 l-16 -26 l44 6 l8 -26 l36 18 l24 -24 l20 24 l38 -18 l6 28 l44 -6 l-16 26 l28 16 l-30 12 l14 26 l-42 -6 l-10 24 l-34 -18 l-22 22 l-20 -22 l-38 16 l-6 -24 l-44 4 l16 -24 z"/>
      <text y="9">{loads.noise(thing)}</text>
    </g>
  </g>
}

view KeepClear() {
  <g class="prop keep-clear" transform="translate(-180 0)">
    <path stroke="#a9a5a0" stroke-width="5" d="M0 -2 V-44"/>
    <rect
      fill="#ffd24a"
      stroke="#1c120c"
      stroke-width="3"
      x="-33"
      y="-82"
      width="66"
      height="42"
      rx="5"
    />
    <text y="-64">"KEEP"</text>
    <text y="-48">"CLEAR"</text>
  </g>
}

view Rosette() {
  <g class="prop rosette" transform="translate(-128 -116) rotate(-10)">
    <path
      fill="#7c5cd6"
      stroke="#1c120c"
      stroke-width="2"
      d="M-16 16 l-6 30 l12 -6 l8 8 l3 -28 M16 16 l6 30 l-12 -6 l-8 8"
    />
    <circle fill="#ffe9a8" stroke="#a488f2" stroke-width="8" stroke-dasharray="5 3" r="28"/>
    <text y="5">"RARE"</text>
  </g>
}

view OwnerTag(owner: Owner) {
  <g class="prop owner" transform="translate(168 -122) rotate(4)">
    <path stroke="#d8c3a0" stroke-width="2" d="M-30 -14 V-48 M30 -14 V-52"/>
    <rect
      fill="#d8b47e"
      stroke="#1c120c"
      stroke-width="3"
      x="-54"
      y="-15"
      width="108"
      height="30"
      rx="4"
    />
    <text y="5">{label(owner)}</text>
  </g>
}

view Promise() {
  <g class="prop promise" transform="translate(182 -72) rotate(-7)">
    <rect
      fill="#fff4e0"
      stroke="#1c120c"
      stroke-width="3"
      x="-38"
      y="-28"
      width="76"
      height="56"
      rx="3"
    />
    <text y="-9">"I"</text>
    <text y="7">"promise"</text>
    <circle fill="#c93226" stroke="#1c120c" stroke-width="2" cx="18" cy="26" r="11"/>
  </g>
}
