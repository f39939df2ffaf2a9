// The night's wreckage as one heap, with a layer for each case and the first at the bottom.
import ./apparition { Apparition }
import ./things { Figure }
import ../rules/case { Round }
import ../rules/dilemma { Load }
import ../words/speeches { Mood }

const layer_height = 20

// The space above the top layer has to hold the ghost, even at the top of his bob.
const headroom = 166

pub view Heap(rounds: [Round], mood: Mood) {
  ground = headroom + layer_height * rounds.size

  <svg
    class="heap"
    viewBox="0 0 480 {ground + 26}"
    role="img"
    aria-label="The ghost, on a heap of all that was flattened"
  >
    <ellipse fill="#0b0807" cx="240" cy={ground + 4} rx="230" ry="18"/>
    for position, round in rounds key position {
      // Each layer sits a little askew, the same way every time.
      skew = position * 7 % 5 - 2
      <g
        class="layer"
        transform="translate({240 + 9 * skew} {ground - layer_height * position}) rotate({F64(skew) * 0.7})"
      >
        <Layer load={round.case.dilemma.load(round.flattened)}/>
      </g>
    }
    <g transform="translate(240 {headroom - 72}) scale(1.3)"><Apparition mood={mood}/></g>
  </svg>
}

// A single thing spreads out further than one of many does.
view Layer(load: Load) {
  count = load.amount.count
  spread = (175.0 + 26.0 * F64(count)) / F64(100 * count)

  for place in 0..count {
    <g class="thing" transform="scale({spread} 0.27) translate({100 * place - 50 * (count - 1)} 0)">
      <Figure thing={load.thing}/>
    </g>
  }
}
