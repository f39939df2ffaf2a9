import ../rules/nickname { temperament }

fn temperament_with(exceptions: Int, lapses: Int) -> Str {
  tally = Tally { cases: 12, things: 20, accepted: 1, exceptions, lapses, condemned: 0 }
  adjective(temperament(tally))
}

expect temperament_with(0, 0) == "Unbending" and temperament_with(0, 1) == "Wayward"
expect temperament_with(3, 3) == "Reasonable" and temperament_with(4, 0) == "Much-Amended"
