// The timetable of a night's shifts. Each has a runaway, and then the ghost's follow-ups.
import ./case { Case, Ending, Round, Stage }
import ./code { Code }
import ./ghost
import ./history { History }
import ./runaways { next_runaway }
import ./search { FollowUp, reach }
import ./spite

pub const shifts = 3
pub const cases_per_shift = 4

fn shifts_opened(rounds: [Round]) -> Int { rounds.count(round => round.case.is_runaway()) }

// Which shift a case is in, counting from 1, if it comes after these rounds.
pub fn shift_of(case: Case, rounds: [Round]) -> Int {
  shifts_opened(rounds) + Int(case.is_runaway())
}

// Whether the latest shift has room for another follow-up. If none comes, the ghost has given up.
pub fn has_room_in_shift(rounds: [Round]) -> Bool {
  rounds.find_last_where(round => round.case.is_runaway()) is some(start)
    and rounds.size - start < cases_per_shift
}

pub fn next_stage(number: u16, code: Code, history: History) -> Stage {
  proved require keeps_hours(history.rounds)

  claim result is not :explaining(_, _)
  claim if result.case() is some(case) {
    is_fair(case, code, history) and is_due(case, code, history)
  }

  claim if result is :over(ending) {
    is_dawn(code, history) and ending == true_ending(code, history)
  }

  is_follow_up_due = has_room_in_shift(history.rounds)
  if is_follow_up_due
      and spite.favorite(code, history.played(), ghost.nearest_traps(code, history)) is some(trap) {
    return :choosing(Case { dilemma: trap.dilemma, kind: :follow_up(trap.source) })
  }

  if shifts_opened(history.rounds) >= shifts {
    return :over(if is_follow_up_due { :ghost_gave_up } else { :worked_through })
  }

  // The claim about dawn proves that the runaways never run out, which it wouldn't with a panic.
  runaway = next_runaway(Int(number) * shifts, history) else return :over(:worked_through)
  :choosing(Case { dilemma: runaway, kind: :runaway })
}

// The case is new, and if it's a follow-up, then no trap could be made with fewer changes.
pub spec fn is_fair(case: Case, code: Code, history: History) -> Bool {
  (every round in history.rounds { not case.dilemma.repeats(round.case.dilemma) })
    and not case.dilemma.brings_back(history.replaced)
    and case.kind is not :dispute(..)
    and if case.kind is :follow_up(source) {
      ghost.is_nearest_trap(code, history, FollowUp { dilemma: case.dilemma, source })
    }
}

spec fn shifts_begun(rounds: [Round]) -> Int { rounds.count(round => round.case.kind is :runaway) }

// The latest shift hasn't had all its cases, since one of the last three rounds was its runaway.
spec fn is_mid_shift(rounds: [Round]) -> Bool {
  any start in 0..rounds.size {
    rounds[start].case.kind is :runaway and rounds.size - start < cases_per_shift
  }
}

// A shift only ends when it's had all its cases, or when no trap at all is within reach.
spec fn is_shift_over(code: Code, history: History) -> Bool {
  not is_mid_shift(history.rounds) or ghost.has_no_trap_under(code, history, reach + 1)
}

// There haven't been too many shifts, and none has started later than full ones would have let it.
pub spec fn keeps_hours(rounds: [Round]) -> Bool {
  shifts_begun(rounds) <= shifts
    and rounds.size <= shifts_begun(rounds) * cases_per_shift
    and every start, round in rounds {
      if round.case.kind is :runaway { start <= (shifts_begun(rounds) - 1) * cases_per_shift }
    }
}

pub spec fn is_dawn(code: Code, history: History) -> Bool {
  shifts_begun(history.rounds) == shifts and is_shift_over(code, history)
}

// If it's dawn in the middle of a shift, then no trap at all was within reach.
pub spec fn true_ending(code: Code, history: History) -> Ending {
  if not is_dawn(code, history) { return :clocked_off }
  if is_mid_shift(history.rounds) { :ghost_gave_up } else { :worked_through }
}

// It's time for a case of this kind.
pub spec fn is_due(case: Case, code: Code, history: History) -> Bool {
  if case.kind is :runaway {
    is_shift_over(code, history) and shifts_begun(history.rounds) < shifts
  } else {
    is_mid_shift(history.rounds)
  }
}
