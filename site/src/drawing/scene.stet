// The picture of a case. The lever and the loads can be clicked, and the buttons below it do the
// same for someone who has no pointer.
import ./apparition { Apparition }
import ./cargo { Cargo }
import ./cart { Cart, Route, Signal, Switchman }
import ./cavern { Cavern, Rails }
import ./marks { Mark }
import ./railway { height, impact_x, load_x, start_x, track_y, width }
import ../rules/dilemma { Dilemma, Track }
import ../rules/features { Feature }
import ../words/loads
import ../words/speeches { Mood }

// `aim` is the track that the points are set for now.
pub view Scene(
  dilemma: Dilemma,
  changes: [Feature],
  mood: Mood,
  aim: Track,
  cart_x: F64,
  on.aim: Track,
) {
  live has_hit = cart_x >= impact_x
  live description = "A mine railway, with {loads.bare_name(dilemma.upper)} on the upper track and "
    + "{loads.bare_name(dilemma.lower)} on the lower"

  <svg
    id="scene"
    class="scene"
    class.waiting={cart_x == start_x}
    class.shaken={@has_hit}
    viewBox="0 0 {width} {height}"
    role="img"
    aria-label={@description}
  >
    <Cavern/>
    <Rails/>
    if not @has_hit { <Route track={aim}/> }
    <Signal track={aim}/>
    <g class="handle switchman" role="presentation" on.click={on.aim(aim.other())}>
      <rect fill="transparent" x="140" y="280" width="170" height="120"/>
      <Switchman is_thrown={aim != dilemma.heading}/>
    </g>
    for track in Track.all {
      <g
        class="handle cargo-{track.name}"
        role="presentation"
        transform="translate({load_x} {track_y(track)})"
        on.click={on.aim(track)}
      >
        <rect fill="transparent" x="-210" y="-170" width="440" height="180"/>
        <Cargo load={dilemma.load(track)} is_flattened={@has_hit and track == aim}/>
      </g>
    }
    if not @has_hit {
      for i, feature in changes key i { <Mark feature={feature}/> }
    }
    <g transform="translate(196 92) scale(1.15)">
      <circle fill="url(#ghostlight)" r="110"/>
      <Apparition mood={mood}/>
    </g>
    <Cart track={aim} x={cart_x}/>
  </svg>
}
