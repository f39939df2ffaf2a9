// The cases so far. Each opens to show what was on both tracks.
import ./choice { Facts }
import ../drawing/things { Figure }
import ../rules/case { Round }
import ../rules/dilemma { Track }
import ../rules/hindsight
import ../rules/night { Night }
import ../rules/rival { Rival }
import ../words/law
import ../words/loads
import ../words/record

// `source` is the round that the case on the table was made from. With a `critic`, the wrecks that
// its code condemns are marked too.
pub view Wreckage(night: Night, source: Size? = none, critic: Rival? = none) {
  <section class="wreckage" aria-label="The wreckage">
    <h2>"The wreckage"</h2>
    if night.history.rounds.is_empty() { <p class="muted">"None so far. It can't last."</p> }
    <ol>
      for position, round in night.history.rounds key position {
        <li class.source={source == position}>
          <Wreck night={night} position={position} round={round} critic={critic}/>
        </li>
      }
    </ol>
  </section>
}

view Wreck(night: Night, position: Size, round: Round, critic: Rival?) {
  <details>
    <summary>
      <svg viewBox="-60 -70 120 90" aria-hidden="true">
        <g transform="rotate(-8) scale(1.1 0.55)">
          <Figure thing={round.case.dilemma.load(round.flattened).thing}/>
        </g>
      </svg>
      <span>
        <strong>"{position + 1}. {record.wreck(round)}"</strong>
        <small class="lesson">{record.lesson(round.outcome)}</small>
        if hindsight.condemns(night.code, round) {
          <small class="regret">"Your code condemns this"</small>
        }
        if critic is some(opponent)
            and hindsight.condemning_line(opponent.code, round) is some(line) {
          <small class="reproach">"Your rival's code condemns this, by {law.title(line)}"</small>
        }
      </span>
    </summary>
    <Report round={round} night={night}/>
  </details>
}

view Report(night: Night, round: Round) {
  dilemma = round.case.dilemma

  <div class="report">
    <p class="muted">
      if round.case.source() is some(source) {
        "Made from case {source + 1}. "
      } else {
        "A runaway. "
      }
      if round.flattened == dilemma.heading {
        "The lever was left alone."
      } else {
        "The lever was thrown."
      }
    </p>
    for track in Track.all {
      <p>
        "{if track == round.flattened { "Flattened" } else { "Spared" }}: {loads.name(dilemma, track)}"
      </p>
      <Facts dilemma={dilemma} earlier={round.case.earlier(night.history.rounds)} track={track}/>
    }
  </div>
}
