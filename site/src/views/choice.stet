// The facts about both loads, and the buttons that choose between them.
import icons { Icon }
import ../rules/dilemma { Dilemma, Track }
import ../rules/features
import ../words/loads

pub view Choice(
  dilemma: Dilemma,
  earlier: Dilemma,
  aim: Track,
  is_rolling: Bool,
  on.aim: Track,
  on.release,
) {
  <div class="loads">
    for track in Track.all {
      <div
        role="presentation"
        class="load load-{track.name}"
        class.doomed={track == aim}
        on.click={on.aim(track)}
      >
        <p class="where">
          <span>"{loads.capitalized(track.name)} track"</span>
          <strong class="fate">
            if track == aim { "In the cart's path" } else { "Safe" }
          </strong>
        </p>
        <h2>{loads.capitalized(loads.bare_name(dilemma.load(track)))}</h2>
        <Facts dilemma={dilemma} earlier={earlier} track={track}/>
      </div>
    }
  </div>
  <div class="actions">
    <button disabled={is_rolling} on.click={on.aim(aim.other())}>
      <Icon name={icons.split}/>
      if aim == dilemma.heading { "Throw the lever" } else { "Put the lever back" }
    </button>
    <button class="primary" disabled={is_rolling} on.click={on.release()}>
      "Flatten {loads.name(dilemma, aim)}"
    </button>
  </div>
}

// `earlier` is the case that this one was made from, or else this one itself.
pub view Facts(dilemma: Dilemma, earlier: Dilemma, track: Track) {
  live changes = features.changes(earlier, dilemma)

  <ul class="facts">
    for i, feature in loads.notable_features(dilemma, track, changes: @changes) key i {
      if @changes.has(feature) {
        <li class="changed">
          <ins>{loads.fact(dilemma, feature)}</ins>
          " "
          <span>"was: " <del>{loads.fact(earlier, feature)}</del></span>
        </li>
      } else {
        <li>{loads.fact(dilemma, feature)}</li>
      }
    }
  </ul>
}
