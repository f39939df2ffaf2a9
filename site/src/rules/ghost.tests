import ./dilemma { Load, Owner, Track }
import ./samples { accordions, classic, code_of, history_of, lunch, precious, promised_lunch }

test "a code that says nothing can't be embarrassed" {
  expect nearest_traps(Code(), history_of([classic])).is_empty()
}

test "a trap needs as many ideas against the verdict as for it" {
  code = code_of([:number])

  // The accordions have four ideas on their side. A promised lunch has four too.
  expect is_trap(code, history_of([classic]), promised_lunch)
  expect not is_trap(code, history_of([classic]), Dilemma {
    ..promised_lunch,
    lower: Load { ..accordions, is_irreplaceable: true },
  })
}

test "objections that a reason has already faced don't make another trap" {
  code = code_of([:number])
  faced = Dilemma { ..classic, upper: precious }
  more_accordions = Dilemma { ..faced, lower: Load { ..accordions, amount: :ten } }
  expect is_trap(code, history_of([classic]), more_accordions)
  expect not is_trap(code, history_of([classic, faced]), more_accordions)
  expect not is_trap(code, history_of([classic, faced]), faced.mirrored())
}

test "the nearest traps for a lover of lunch each change one feature" {
  traps = nearest_traps(code_of([:appetite]), history_of([classic]))
  expect traps
    .map(trap => trap.dilemma)
    .has(Dilemma { ..classic, lower: Load { ..accordions, is_promised: true } })
  expect traps.all(trap => distance(classic, trap.dilemma) == 1)
}

// Music has faced the worst that can be said for a lunch, under each owner that matters.
fn worst_cases(heading: Track) -> List<Dilemma> {
  tuba = Load { thing: :tuba, is_trespassing: true }
  [Owner.you, Owner.foreman, Owner.lender].map(owner => Dilemma {
    upper: Load { ..precious, amount: :ten, owner },
    lower: tuba,
    heading,
  })
}

test "the ghost finds the last traps that are left, and gives up once there are none" {
  code = code_of([:music])
  traps = nearest_traps(code, history_of(worst_cases(:lower)))
  expect traps.map(trap => trap.dilemma) == worst_cases(:upper)
  expect traps.map(trap => trap.source) == [0, 1, 2]
  expect nearest_traps(code, history_of(worst_cases(:lower) + worst_cases(:upper))).is_empty()
}

test "the ghost makes two changes when no single one would do" {
  // It takes one change to bring in an instrument, and another to give the gnome a case.
  plain = Dilemma { upper: Load { thing: :gnome }, lower: Load { thing: :duck }, heading: :lower }
  traps = nearest_traps(code_of([:music]), history_of([plain]))
  expect traps.map(trap => trap.dilemma).has(Dilemma {
    ..plain,
    upper: Load { thing: :gnome, owner: :you },
    lower: Load { thing: :tuba },
  })

  expect traps.all(trap => distance(plain, trap.dilemma) == 2)
}

test "the ghost doesn't make four changes for a trap" {
  // It takes two to bring in a promised instrument, and two more to give the gnome a case.
  plain = Dilemma { upper: Load { thing: :gnome }, lower: Load { thing: :duck }, heading: :lower }
  trap = Dilemma {
    ..plain,
    upper: Load { thing: :gnome, owner: :you, is_irreplaceable: true },
    lower: Load { thing: :tuba, is_promised: true },
  }

  var code = Code()
  _ = code.adopt(Reason.of([:promises, :music]), trap, :lower)
  expect is_trap(code, history_of([plain]), trap) and distance(plain, trap) == 4
  expect nearest_traps(code, history_of([plain])).is_empty()
}
