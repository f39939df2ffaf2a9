// How the ghost finds the follow-ups that would embarrass a code with the fewest changes.
import ./case { Round }
import ./code { Code, Verdict }
import ./dilemma { Dilemma, Track }
import ./features { distance }
import ./history { History }
import ./reason { Idea, Reason, ideas_favoring }
import ./search { FollowUp, reach }

// Whether this reason already overrode all of these objections at once, in an earlier case.
pub fn has_faced(reason: Reason, objections: [Idea], earlier: Dilemma) -> Bool {
  claim result == any doomed: Track {
    reason.spares(earlier) == doomed.other()
      and every idea in objections { idea.favors(earlier, doomed) }
  }

  spared = reason.spares(earlier) else return false
  objections.all(idea => idea.favors(earlier, spared.other()))
}

// A trap is a new case where the code dooms a load that has at least as many ideas on its side as
// the one that it spares, and the deciding reason has never had to face all of those at once.
pub fn is_trap(code: Code, history: History, dilemma: Dilemma) -> Bool {
  claim if result {
    every round in history.rounds { not dilemma.repeats(round.case.dilemma) }
  }

  // The replaced case is no use as a trap, though no reason has faced it.
  claim match code.verdict(dilemma) {
    some(verdict) => result
      == (embarrasses(verdict, history.rounds, dilemma)
        and not dilemma.brings_back(history.replaced))
    none => not result
  }

  verdict = code.verdict(dilemma) else return false
  objections = ideas_favoring(dilemma, verdict.spare.other())
  prove every round in history.rounds {
    not dilemma.repeats(round.case.dilemma)
      or has_faced(verdict.reason, objections, round.case.dilemma)
  } by {
    a_repeat_has_been_faced(verdict, objections, dilemma, round.case.dilemma)
  }

  objections.size >= ideas_favoring(dilemma, verdict.spare).size
    and not history.rounds.any(round => has_faced(verdict.reason, objections, round.case.dilemma))
    and not history.rules_out(dilemma)
}

// A case that's been played can't embarrass a code, since its objections were faced there.
proof fn a_repeat_has_been_faced(
  verdict: Verdict,
  objections: [Idea],
  dilemma: Dilemma,
  earlier: Dilemma,
) {
  require verdict.reason.spares(dilemma) == verdict.spare
  require every idea in objections { idea.favors(dilemma, verdict.spare.other()) }
  claim if dilemma.repeats(earlier) { has_faced(verdict.reason, objections, earlier) }
}

spec fn embarrasses(verdict: Verdict, rounds: [Round], dilemma: Dilemma) -> Bool {
  objections = ideas_favoring(dilemma, verdict.spare.other())
  objections.size >= ideas_favoring(dilemma, verdict.spare).size and every round in rounds {
    not has_faced(verdict.reason, objections, round.case.dilemma)
  }
}

// No trap at all can be made from any earlier case with fewer changes than this.
pub spec fn has_no_trap_under(code: Code, history: History, changes: Int) -> Bool {
  every dilemma: Dilemma {
    every round in history.rounds {
      distance(round.case.dilemma, dilemma) >= changes or not is_trap(code, history, dilemma)
    }
  }
}

pub spec fn is_nearest_trap(code: Code, history: History, follow_up: FollowUp) -> Bool {
  source = history.rounds.get(follow_up.source) else return false
  changes = distance(source.case.dilemma, follow_up.dilemma)
  is_trap(code, history, follow_up.dilemma)
    and changes <= reach
    and has_no_trap_under(code, history, changes)
}

// The traps that tie for the fewest changes. There are none only if none is within reach.
pub fn nearest_traps(code: Code, history: History) -> List<FollowUp> {
  claim every trap in result { is_nearest_trap(code, history, trap) }
  claim if result.is_empty() { has_no_trap_under(code, history, reach + 1) }

  search.nearest(history.played(), dilemma => is_trap(code, history, dilemma))
}

// The ghost always has something to say against the verdict in a trap.
pub proof fn a_trap_has_an_objection(code: Code, history: History, dilemma: Dilemma) {
  require is_trap(code, history, dilemma)
  claim code.verdict(dilemma) is some(verdict)
    and any idea: Idea { idea.favors(dilemma, verdict.spare.other()) }
}
