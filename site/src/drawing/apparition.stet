// The ghost, centered on the origin. He still wears his switchman's cap.
import ../words/speeches { Mood }

pub view Apparition(mood: Mood) {
  <g
    class="apparition"
    data-mood={mood.name}
    stroke="#12382f"
    stroke-width="3"
    stroke-linejoin="round"
    stroke-linecap="round"
  >
    <path
      fill="#c9fbe9"
      fill-opacity="0.9"
      d="M-32 -8 q0 -34 32 -34 q34 0 34 36 q0 34 -16 52 l-9 -9 l-11 13 l-9 -11 q-24 22 -58 12 q38 -14 37 -59 z"
    />
    <path
      fill="#c9fbe9"
      d={
        if mood == :triumphant {
          "M30 6 q22 -6 28 -32 q10 0 6 12 q-6 30 -36 36"
        } else {
          "M28 12 q20 2 32 12 q2 10 -10 8 l-26 -6"
        }
      }
    />
    <path fill="#2f6b5d" d="M-27 -30 l2 -22 q26 -12 52 0 l2 22 z"/>
    <path fill="#1d4a40" d="M-28 -32 h56 q14 2 18 9 q-40 -6 -74 -2 z"/>
    <circle fill="#ffd98a" stroke-width="2" cx="4" cy="-44" r="5"/>
    <Face mood={mood}/>
  </g>
}

view Face(mood: Mood) {
  <g fill="#12382f">
    <ellipse cx="-4" cy="-6" rx="3" ry="5"/>
    <ellipse cx="18" cy="-6" rx="3" ry="5"/>
    match mood {
      :watchful => <ellipse cx="7" cy="14" rx="3" ry="3"/>
      :sly => <path fill="none" d="M-12 -14 l13 3 M12 -15 l13 -4 M-6 11 q14 10 27 -3"/>
      :sulky => <path fill="none" d="M-12 -11 h14 M12 -11 h14 M-3 18 q10 -9 20 0"/>
      :triumphant => <path d="M-12 -17 l13 5 M26 -17 l-13 5 M-8 7 h30 q-3 18 -15 18 q-12 0 -15 -18 z"/>
    }
  </g>
}
