import ./dilemma { Amount, Load, Owner, Thing }
import ./reason { Idea }
import ./samples { classic, on_table, promised_lunch }

fn after_counting() -> Night {
  var night = Night(0)
  expect night.flatten(:upper) and night.give(Reason.of([:number]))
  night
}

test "the first night opens with the lunch and the accordions, and the next with something else" {
  expect Night(0).stage == :choosing(Case { dilemma: classic, kind: :runaway })
  expect on_table(Night(1)).dilemma.upper.thing == :cheese
}

test "a move that's out of turn is refused" {
  var night = Night(0)
  expect not night.stand() and not night.give(Reason.of([:number])) and not night.clock_off()
  expect night.flatten(:upper)
  expect not night.flatten(:lower) and not night.clock_off()

  // There's no code to stand by yet, and rank is on the side of the lunch.
  expect not night.stand() and not night.give(Reason.of([:rank]))
}

test "a follow-up can be accepted, excepted or put down as a lapse" {
  principle = Citation { article: 0, clause: 0 }
  expect after_counting().stage == :choosing(Case { dilemma: promised_lunch, kind: :follow_up(0) })

  var obeying = after_counting(), amending = after_counting(), lapsing = after_counting()
  expect obeying.flatten(:upper) and obeying.stand()
  expect amending.flatten(:lower) and amending.give(Reason.of([:promises]))
  expect lapsing.flatten(:lower) and lapsing.stand()
  expect obeying.history.rounds[1].outcome == :accepted(principle)
  expect amending.history.rounds[1].outcome == :excepted(Citation { article: 0, clause: 1 })
  expect lapsing.history.rounds[1].outcome == :lapsed(principle)
}

data Turn { flattened: Track, picks: List<u8> }

// Gives the reason that the turn picks, or else stands, or else falls back on the lever.
fn take_turn(edit night: Night, turn: Turn) {
  dilemma = on_table(night).dilemma
  usable = Idea.all.filter(idea => idea.fits(dilemma, turn.flattened.other()))
  reason =
    Reason.of(turn.picks[..min(3, turn.picks.size)].map(pick => usable[Int(pick) % usable.size]))
  lever: Idea = if turn.flattened == dilemma.heading { :leaving_alone } else { :taking_charge }
  expect night.flatten(turn.flattened)
  expect night.give(reason) or night.stand() or night.give(Reason.of([lever]))
}

test "any player gets through three shifts, and never sees a case again" (
  number: u16,
  turns: [Turn; 12],
) {
  set_time_limit(120s)
  var night = Night(number)
  for turn in turns {
    if night.stage is not :over(_) { take_turn(edit night, turn) }
  }

  expect night.stage is :over(:worked_through | :ghost_gave_up)
  expect night.history.rounds.count(round => round.case.is_runaway()) == 3
  seen = night.history.played()
  expect seen.all(a => seen.count(b => a == b or a == b.mirrored()) == 1)
}

// Plays the shifts and a hearing, and gives their cases.
fn cases_of(take night: Night, opponent: Rival, turns: [Turn]) -> List<Dilemma> {
  expect night.take_rival(opponent)
  for turn in turns {
    _ = night.begin_hearing(:revised)
    if night.stage is not :over(_) { take_turn(edit night, turn) }
  }

  expect night.history.rounds.count(round => round.case.is_runaway()) == 3
  night.history.played()
}

test "whichever case of a night was replaced, it never comes up, and those before it are the same" (
  number: u16,
  turns: [Turn; 15],
  pick: u8,
  is_upside_down: Bool,
) {
  set_time_limit(120s)
  opponent = Rival.of(after_counting())
  usual = cases_of(Night(number), opponent, turns)
  position = Int(pick) % usual.size
  gone = usual[position]
  replaced = if is_upside_down { gone.mirrored() } else { gone }
  cases = cases_of(Night(number, replaced: replaced), opponent, turns)
  expect not cases.has(gone) and not cases.has(gone.mirrored())
  expect cases[..position] == usual[..position]
}

test "someone who always obeys their code gets three follow-ups in each shift" {
  var night = after_counting()
  while night.stage is :choosing(case) {
    doomed = night.code.verdict(case.dilemma)?.spare.other() else case.dilemma.heading
    take_turn(edit night, Turn { flattened: doomed, picks: [] })
  }

  expect night.history.rounds.map(round => round.case.is_runaway())
    == [true, false, false, false, true, false, false, false, true, false, false, false]
}

// Plays a night with one reason, and gives the number of cases in each shift.
fn shift_lengths(number: u16, ideas: [Idea]) -> List<Int> {
  var night = Night(number)
  expect night.flatten(:lower) and night.give(Reason.of(ideas))
  while night.stage is not :over(_) { expect night.flatten(:lower) and night.stand() }

  var lengths = List<Int>()
  for round in night.history.rounds {
    if round.case.is_runaway() { lengths.push(0) }
    lengths[lengths.size - 1] += 1
  }

  lengths
}

test "a shift is cut short when the ghost runs out of traps" {
  expect shift_lengths(10, [:taking_charge]) == [4, 4, 3]
  expect shift_lengths(11, [:leaving_alone, :fair_warning, :appetite]) == [4, 3, 1]
}
