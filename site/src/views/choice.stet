// The facts about both loads, and the buttons that choose between them.
import icons { Icon }
import ../rules/dilemma { Dilemma, Track }
import ../words/loads

pub view Choice(dilemma: Dilemma, aim: Track, is_rolling: Bool, on.aim: Track, on.release) {
  <div class="loads">
    for track in Track.all {
      <article class="load load-{track.name}" class.doomed={track == aim} on.click={on.aim(track)}>
        <header>
          <span>"{loads.capitalized(track.name)} track"</span>
          <strong class="fate">
            if track == aim { "In the cart's path" } else { "Safe" }
          </strong>
        </header>
        <h3>{loads.capitalized(loads.name(dilemma.load(track)))}</h3>
        <Facts dilemma={dilemma} track={track}/>
      </article>
    }
  </div>
  <div class="actions">
    <button disabled={is_rolling} on.click={on.aim(aim.other())}>
      <Icon name={icons.split}/>
      if aim == dilemma.heading { "Throw the lever" } else { "Put the lever back" }
    </button>
    <button class="primary" disabled={is_rolling} on.click={on.release()}>
      "Flatten {loads.name(dilemma.load(aim))}"
    </button>
  </div>
}

view Facts(dilemma: Dilemma, track: Track) {
  <ul class="facts">
    for i, feature in loads.notable_features(dilemma, track) key i {
      <li>{loads.fact(dilemma, feature)}</li>
    }
  </ul>
}
