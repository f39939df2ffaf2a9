// How the ghost finds the follow-ups that would embarrass a code with the fewest changes.
import ./code { Code, Verdict }
import ./dilemma { Dilemma, Track }
import ./features { distance }
import ./reason { Idea, Reason, ideas_favoring }
import ./search { FollowUp, reach }

// Whether this reason already overrode all of these objections at once, in an earlier case.
pub fn has_faced(reason: Reason, objections: [Idea], earlier: Dilemma) -> Bool {
  claim result == any doomed: Track {
    reason.spares(earlier) == doomed.other()
      and every idea in objections { idea.favors(earlier, doomed) }
  }

  spared = reason.spares(earlier) else return false
  objections.all(idea => idea.favors(earlier, spared.other()))
}

// A trap is a new case where the code dooms a load that has at least as many ideas on its side as
// the one that it spares, and the deciding reason has never had to face all of those at once.
pub fn is_trap(code: Code, seen: [Dilemma], dilemma: Dilemma) -> Bool {
  claim if result {
    every earlier in seen { not dilemma.repeats(earlier) }
  }

  claim match code.verdict(dilemma) {
    some(verdict) => result == embarrasses(verdict, seen, dilemma)
    none => not result
  }

  verdict = code.verdict(dilemma) else return false
  objections = ideas_favoring(dilemma, verdict.spare.other())
  objections.size >= ideas_favoring(dilemma, verdict.spare).size
    and not seen.any(
      earlier => dilemma.repeats(earlier) or has_faced(verdict.reason, objections, earlier)
    )
}

spec fn embarrasses(verdict: Verdict, seen: [Dilemma], dilemma: Dilemma) -> Bool {
  objections = ideas_favoring(dilemma, verdict.spare.other())
  objections.size >= ideas_favoring(dilemma, verdict.spare).size
    and every earlier in seen { not has_faced(verdict.reason, objections, earlier) }
}

// No trap at all can be made from any earlier case with fewer changes than this. `replaced` was
// presented but never played, so it's no use as a trap, and no reason has faced it.
pub spec fn has_no_trap_under(
  code: Code,
  seen: [Dilemma],
  replaced: Dilemma?,
  changes: Int,
) -> Bool {
  every dilemma: Dilemma {
    every earlier in seen {
      distance(earlier, dilemma) >= changes
        or not is_trap(code, seen, dilemma)
        or dilemma.brings_back(replaced)
    }
  }
}

pub spec fn is_nearest_trap(
  code: Code,
  seen: [Dilemma],
  replaced: Dilemma?,
  follow_up: FollowUp,
) -> Bool {
  follow_up.source < seen.size
    and is_trap(code, seen, follow_up.dilemma)
    and not follow_up.dilemma.brings_back(replaced)
    and distance(seen[follow_up.source], follow_up.dilemma) <= reach
    and has_no_trap_under(code, seen, replaced, distance(seen[follow_up.source], follow_up.dilemma))
}

// The traps that tie for the fewest changes. There are none only if none is within reach.
pub fn nearest_traps(code: Code, seen: [Dilemma], replaced: Dilemma? = none) -> List<FollowUp> {
  claim every trap in result { is_nearest_trap(code, seen, replaced, trap) }
  claim if result.is_empty() { has_no_trap_under(code, seen, replaced, reach + 1) }

  search.nearest(
    seen,
    dilemma => is_trap(code, seen, dilemma) and not dilemma.brings_back(replaced),
  )
}

// The ghost always has something to say against the verdict in a trap.
pub proof fn a_trap_has_an_objection(code: Code, seen: [Dilemma], dilemma: Dilemma) {
  require is_trap(code, seen, dilemma)
  claim code.verdict(dilemma) is some(verdict)
    and any idea: Idea { idea.favors(dilemma, verdict.spare.other()) }
}
