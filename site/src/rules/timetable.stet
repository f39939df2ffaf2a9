// The timetable of a night's shifts. Each has a runaway, and then the ghost's follow-ups.
import ./case { Case, Ending, Round, Stage, dilemmas }
import ./code { Code }
import ./dilemma { Dilemma }
import ./ghost
import ./runaways { next_runaway }
import ./search { FollowUp, reach }
import ./spite

pub const shifts = 3
pub const cases_per_shift = 4

fn shifts_opened(rounds: [Round]) -> Int { rounds.count(round => round.case.is_runaway()) }

// Which shift a case is in, counting from 1, if it comes after these rounds.
pub fn shift_of(case: Case, rounds: [Round]) -> Int {
  shifts_opened(rounds) + Int(case.is_runaway())
}

// Whether the latest shift has room for another follow-up. If none comes, the ghost has given up.
pub fn has_room_in_shift(rounds: [Round]) -> Bool {
  rounds.find_last_where(round => round.case.is_runaway()) is some(start)
    and rounds.size - start < cases_per_shift
}

pub fn next_stage(number: u16, code: Code, rounds: [Round], replaced: Dilemma?) -> Stage {
  proved require keeps_hours(rounds)

  claim result is not :explaining(_, _)
  claim if result.case() is some(case) {
    is_fair(case, code, rounds, replaced) and is_due(case, code, rounds, replaced)
  }

  claim if result is :over(ending) {
    is_dawn(code, rounds, replaced) and ending == true_ending(code, rounds, replaced)
  }

  seen = dilemmas(rounds)
  is_follow_up_due = has_room_in_shift(rounds)
  if is_follow_up_due
      and spite.favorite(code, seen, ghost.nearest_traps(code, seen, replaced: replaced))
        is some(trap) {
    return :choosing(Case { dilemma: trap.dilemma, kind: :follow_up(trap.source) })
  }

  if shifts_opened(rounds) >= shifts {
    return :over(if is_follow_up_due { :ghost_gave_up } else { :worked_through })
  }

  presented = if replaced is some(gone) { seen + [gone] } else { seen }

  // The claim about dawn proves that the runaways never run out, which it wouldn't with a panic.
  runaway = next_runaway(Int(number) * shifts, presented) else return :over(:worked_through)
  :choosing(Case { dilemma: runaway, kind: :runaway })
}

// The case is new, and if it's a follow-up, then no trap could be made with fewer changes.
pub spec fn is_fair(case: Case, code: Code, rounds: [Round], replaced: Dilemma?) -> Bool {
  (every round in rounds { not case.dilemma.repeats(round.case.dilemma) })
    and not case.dilemma.brings_back(replaced)
    and not case.is_dispute()
    and if case.kind is :follow_up(source) {
      ghost.is_nearest_trap(code, dilemmas(rounds), replaced, FollowUp {
        dilemma: case.dilemma,
        source,
      })
    }
}

spec fn shifts_begun(rounds: [Round]) -> Int { rounds.count(round => round.case.is_runaway()) }

// The latest shift hasn't had all its cases, since one of the last three rounds was its runaway.
spec fn is_mid_shift(rounds: [Round]) -> Bool {
  any start in 0..rounds.size {
    rounds[start].case.is_runaway() and rounds.size - start < cases_per_shift
  }
}

// A shift only ends when it's had all its cases, or when no trap at all is within reach.
spec fn is_shift_over(code: Code, rounds: [Round], replaced: Dilemma?) -> Bool {
  not is_mid_shift(rounds) or ghost.has_no_trap_under(code, dilemmas(rounds), replaced, reach + 1)
}

// There haven't been too many shifts, and none has started later than full ones would have let it.
pub spec fn keeps_hours(rounds: [Round]) -> Bool {
  shifts_begun(rounds) <= shifts
    and rounds.size <= shifts_begun(rounds) * cases_per_shift
    and every start, round in rounds {
      if round.case.is_runaway() { start <= (shifts_begun(rounds) - 1) * cases_per_shift }
    }
}

pub spec fn is_dawn(code: Code, rounds: [Round], replaced: Dilemma?) -> Bool {
  shifts_begun(rounds) == shifts and is_shift_over(code, rounds, replaced)
}

// If it's dawn in the middle of a shift, then no trap at all was within reach.
pub spec fn true_ending(code: Code, rounds: [Round], replaced: Dilemma?) -> Ending {
  if not is_dawn(code, rounds, replaced) { return :clocked_off }
  if is_mid_shift(rounds) { :ghost_gave_up } else { :worked_through }
}

// It's time for a case of this kind.
pub spec fn is_due(case: Case, code: Code, rounds: [Round], replaced: Dilemma?) -> Bool {
  if case.is_runaway() {
    is_shift_over(code, rounds, replaced) and shifts_begun(rounds) < shifts
  } else {
    is_mid_shift(rounds)
  }
}
