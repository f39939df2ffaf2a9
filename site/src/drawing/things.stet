// The things that get flattened. Each stands on the origin, and fits in a box 100 units square.
import ../rules/dilemma { Amount, Load, Thing }

data Stacking { rows: List<Int>, scale: F64 }

table stacking(amount: Amount) -> Stacking {
  :one   => Stacking { rows: [1], scale: 1.25 }
  :two   => Stacking { rows: [2], scale: 1.1 }
  :three => Stacking { rows: [2, 1], scale: 0.8 }
  :six   => Stacking { rows: [4, 2], scale: 0.7 }
  :ten   => Stacking { rows: [5, 4, 1], scale: 0.54 }
}

// The whole load, stacked up on the origin.
pub view Pile(load: Load) {
  stack = stacking(load.amount)

  <g class="pile" transform="scale({stack.scale})">
    for row, width in stack.rows key row {
      for place in 0..width {
        <g class="thing" transform="translate({100 * place - 50 * (width - 1)} {-84 * row})">
          <Figure thing={load.thing}/>
        </g>
      }
    }
  </g>
}

pub view Figure(thing: Thing) {
  <g
    data-thing={thing.name}
    stroke="#1c120c"
    stroke-width="3"
    stroke-linejoin="round"
    stroke-linecap="round"
  >
    match thing {
      :lunch => <Lunch/>
      :cake => <Cake/>
      :cheese => <Cheese/>
      :accordion => <Accordion/>
      :tuba => <Tuba/>
      :gnome => <Gnome/>
      :teapot => <Teapot/>
      :duck => <Duck/>
    }
  </g>
}

view Lunch() {
  <path fill="#e2a857" d="M-44 -16 h88 v6 q0 10 -10 10 h-68 q-10 0 -10 -10 z"/>
  <rect fill="#e88c8c" x="-47" y="-27" width="94" height="11" rx="5"/>
  <path fill="#ffd24a" d="M-44 -34 h88 v7 h-22 l-12 12 l-12 -12 h-42 z"/>
  <path
    fill="#77b84a"
    d="M-46 -42 h92 q4 12 -10 9 q-9 8 -18 0 q-9 8 -18 0 q-9 8 -18 0 q-9 8 -18 0 q-14 3 -10 -9 z"
  />
  <path fill="#e2a857" d="M-44 -42 q0 -28 44 -28 q44 0 44 28 z"/>
  <path stroke="#f8e0b0" d="M-24 -54 l6 -5 M-4 -54 l6 -6 M16 -52 l6 -6"/>
  <path stroke="#f8e0b0" d="M0 -70 v-18"/>
  <circle fill="#77b84a" cy="-80" r="6"/>
}

view Cake() {
  <rect fill="#fff4e6" x="-42" y="-28" width="84" height="26" rx="4"/>
  <rect fill="#fff4e6" x="-30" y="-52" width="60" height="24" rx="4"/>
  <rect fill="#fff4e6" x="-18" y="-72" width="36" height="20" rx="4"/>
  <path
    fill="none"
    stroke="#ee87a8"
    stroke-width="4"
    d="M-36 -20 q9 11 18 0 q9 11 18 0 q9 11 18 0 q9 11 18 0 M-24 -45 q8 10 16 0 q8 10 16 0 q8 10 16 0 M-12 -66 q6 8 12 0 q6 8 12 0"
  />
  <path fill="#e0455f" d="M0 -72 q-16 -10 -9 -18 q6 -4 9 3 q3 -7 9 -3 q7 8 -9 18 z"/>
  <rect fill="#b9c4c9" x="-48" y="-5" width="96" height="5" rx="2"/>
}

view Cheese() {
  <path fill="#ffe27a" d="M-46 -46 L14 -82 q28 8 32 36 z"/>
  <rect fill="#f7c437" x="-46" y="-46" width="92" height="46" rx="3"/>
  <g fill="#cf921c" stroke="none">
    <circle cx="-26" cy="-28" r="8"/>
    <circle cx="2" cy="-14" r="6"/>
    <circle cx="25" cy="-28" r="10"/>
    <circle cx="-3" cy="-35" r="4"/>
    <ellipse cx="12" cy="-61" rx="9" ry="4"/>
  </g>
}

view Accordion() {
  <path
    fill="#f3e3c3"
    d="M-22 -72 l7 -10 l7 8 l8 -10 l8 10 l7 -8 l7 10 v62 l-7 7 l-7 -7 l-8 8 l-8 -8 l-7 7 l-7 -7 z"
  />
  <path stroke="#8d2b26" d="M-14 -74 v64 M0 -76 v68 M14 -74 v64"/>
  <rect fill="#d2402f" x="-47" y="-80" width="26" height="80" rx="6"/>
  <rect fill="#d2402f" x="21" y="-76" width="25" height="74" rx="6"/>
  <rect fill="#fffaf0" x="-47" y="-70" width="15" height="60"/>
  <path stroke-width="4" d="M-39 -60 h6 M-39 -50 h6 M-39 -32 h6 M-39 -22 h6"/>
  <path stroke="#fffaf0" stroke-width="6" d="M34 -60 h0.1 M34 -46 h0.1 M34 -32 h0.1 M34 -18 h0.1"/>
}

view Tuba() {
  <path fill="none" stroke-width="12" d="M-6 -24 h-14 q-12 0 -12 -14 v-14 q0 -10 -10 -10"/>
  <path
    fill="none"
    stroke="#f0b938"
    stroke-width="6"
    d="M-6 -24 h-14 q-12 0 -12 -14 v-14 q0 -10 -10 -10"
  />
  <path
    fill="#f0b938"
    d="M-12 -78 q20 14 20 46 q0 16 -12 16 q-10 0 -10 -14 h-13 q-2 30 24 30 q34 0 34 -32 q0 -32 16 -46 z"
  />
  <ellipse fill="#ffdb76" cx="17" cy="-78" rx="30" ry="9"/>
  <ellipse fill="#6d4413" stroke="none" cx="17" cy="-78" rx="19" ry="4"/>
  <path
    stroke="#fff0bd"
    stroke-width="4"
    d="M-21 -32 v-18 M-13 -32 v-18 M-5 -32 v-18 M22 -56 q-3 14 -2 26"
  />
}

view Gnome() {
  <path fill="#6b4226" d="M-28 0 q0 -12 14 -12 h28 q14 0 14 12 z"/>
  <path fill="#3f7fc4" d="M-26 -10 q-8 -34 14 -42 h24 q22 8 14 42 z"/>
  <circle fill="#f6c39c" cy="-52" r="17"/>
  <path fill="#fffaf0" d="M-18 -52 q18 12 36 0 q2 24 -18 36 q-20 -12 -18 -36 z"/>
  <path fill="#d2402f" d="M-21 -58 q6 -24 27 -38 q2 20 15 38 q-21 -6 -42 0 z"/>
  <circle fill="#ee9a86" stroke-width="2" cy="-47" r="5"/>
  <path stroke-width="4" d="M-8 -54 h0.1 M8 -54 h0.1"/>
}

view Teapot() {
  <path fill="none" stroke-width="11" d="M28 -52 q20 -4 17 14 q-2 14 -18 18"/>
  <path fill="none" stroke="#8fd0d8" stroke-width="5" d="M28 -52 q20 -4 17 14 q-2 14 -18 18"/>
  <path fill="#8fd0d8" d="M-26 -16 q-16 -6 -16 -24 q0 -12 -7 -20 q14 -2 18 16 z"/>
  <path fill="#8fd0d8" d="M-18 0 q-16 -12 -15 -34 q2 -22 15 -28 h38 q13 6 15 28 q1 22 -15 34 z"/>
  <path fill="#e9f7f7" d="M-19 -62 q20 -20 40 0 z"/>
  <circle fill="#ee87a8" cx="1" cy="-78" r="6"/>
  <path stroke="#fffaf0" stroke-width="9" d="M1 -39 h0.1 M-7 -32 h0.1 M9 -32 h0.1 M1 -25 h0.1"/>
  <circle fill="#ee87a8" stroke="none" cx="1" cy="-32" r="4"/>
}

view Duck() {
  <path fill="#ffd93d" d="M-30 -42 q26 4 52 2 q12 -2 22 -16 q10 56 -34 56 h-20 q-38 -4 -20 -42 z"/>
  <path fill="#f57c28" d="M-32 -66 l-17 4 q4 12 19 9 z"/>
  <circle fill="#ffd93d" cx="-13" cy="-61" r="22"/>
  <path fill="#f2b824" d="M-4 -26 q14 2 30 -5 q-2 20 -18 19 q-10 -2 -12 -14 z"/>
  <path stroke-width="6" d="M-20 -66 h0.1"/>
}
