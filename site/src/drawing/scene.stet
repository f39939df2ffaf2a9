// The picture of a case.
import ./cargo { Cargo }
import ./cavern { Cavern, Rails }
import ./railway { height, load_x, track_y, width }
import ../rules/dilemma { Dilemma, Track }
import ../words/loads

pub view Scene(dilemma: Dilemma) {
  <svg
    class="scene"
    viewBox="0 0 {width} {height}"
    role="img"
    aria-label="A mine railway, with {loads.name(dilemma.upper)} on the upper track and {loads.name(dilemma.lower)} on the lower"
  >
    <Cavern/>
    <Rails/>
    for track in Track.all {
      <g class="cargo cargo-{track.name}" transform="translate({load_x} {track_y(track)})">
        <Cargo load={dilemma.load(track)}/>
      </g>
    }
  </svg>
}
