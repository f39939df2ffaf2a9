// How the ghost finds the cases that set the player's code against the rival's.
import ./clash { Clash }
import ./code { Code }
import ./dilemma { Dilemma }
import ./features { distance }
import ./reason { Idea, Reason, ideas_favoring }
import ./search { FollowUp, reach }

// How the ghost chooses. A save holds only the moves, so a hearing keeps the procedure that it was
// begun under. Only old saves and links have the original one.
pub type Procedure = original | revised

// All that the ghost goes by. `seen` has the cases that were played, `unplayed` the one that the
// player clocked off from, `replaced` the one that taking the rival took off the table, and `heard`
// this hearing's clashes. For each case that was played, `is_condemned` says whether the rival's
// code goes against what was done there.
pub data Docket {
  procedure: Procedure,
  mine: Code,
  theirs: Code,
  seen: List<Dilemma>,
  is_condemned: List<Bool>,
  unplayed: Dilemma?,
  replaced: Dilemma?,
  heard: List<Clash>,
}

pub fn Docket.is_dispute(self, dilemma: Dilemma) -> Bool {
  claim result
    == (Clash.of(@mine, @theirs, dilemma) is some(clash)
      and (every earlier in @heard { not clash.repeats(earlier) })
      and (every earlier in @seen { not dilemma.repeats(earlier) })
      and (if @replaced is some(gone) { not dilemma.repeats(gone) })
      and (if @procedure == :revised and @unplayed is some(left) { not dilemma.repeats(left) }))

  clash = Clash.of(@mine, @theirs, dilemma) else return false
  not @heard.any(earlier => clash.repeats(earlier))
    and not @seen.any(earlier => dilemma.repeats(earlier))
    and not dilemma.brings_back(@replaced)
    and (@procedure == :original or not dilemma.brings_back(@unplayed))
}

// How many more ideas are on the side of the load that the code dooms. It can be below zero.
spec fn doomed_lead(code: Code, dilemma: Dilemma) -> Int {
  spared = code.verdict(dilemma)?.spare else return 0
  Idea.all.count(idea => idea.favors(dilemma, spared.other()))
    - Idea.all.count(idea => idea.favors(dilemma, spared))
}

fn lead(code: Code, dilemma: Dilemma) -> Int {
  claim result == doomed_lead(code, dilemma)

  verdict = code.verdict(dilemma) else panic("both codes speak in a dispute")
  ideas_favoring(dilemma, verdict.spare.other()).size - ideas_favoring(dilemma, verdict.spare).size
}

pub spec fn Docket.is_exhausted(self) -> Bool {
  every dilemma: Dilemma {
    every earlier in @seen {
      distance(earlier, dilemma) > reach or not @is_dispute(dilemma)
    }
  }
}

// Of two disputes, one from a condemned wreck comes first, and then the one with the greater lead.
spec fn Docket.is_as_good(self, chosen: FollowUp, other: FollowUp) -> Bool {
  if @procedure == :revised
      and @is_condemned.get(chosen.source) != @is_condemned.get(other.source) {
    @is_condemned.get(chosen.source) == true
  } else {
    doomed_lead(@mine, chosen.dilemma) >= doomed_lead(@mine, other.dilemma)
  }
}

// No dispute at all takes fewer changes, and none that takes as few is better.
pub spec fn Docket.is_best(self, chosen: FollowUp) -> Bool {
  chosen.source < @seen.size
    and @is_dispute(chosen.dilemma)
    and distance(@seen[chosen.source], chosen.dilemma) <= reach
    and every dilemma: Dilemma {
      every source, earlier in @seen {
        not @is_dispute(dilemma)
          or distance(earlier, dilemma) > distance(@seen[chosen.source], chosen.dilemma)
          or (distance(earlier, dilemma) == distance(@seen[chosen.source], chosen.dilemma)
            and @is_as_good(chosen, FollowUp { dilemma, source }))
      }
    }
}

// Where the original procedure allows the unplayed case, it loses any further tie.
pub fn Docket.next_dispute(self) -> FollowUp? {
  claim match result {
    some(chosen) => @is_best(chosen)
    none => @is_exhausted()
  }

  search.nearest(@seen, dilemma => @is_dispute(dilemma)).max_by(found => {
    is_on_trial = @procedure == :revised and @is_condemned[found.source]
    (
      is_on_trial,
      lead(@mine, found.dilemma),
      not found.dilemma.brings_back(@unplayed),
      found.source,
    )
  })
}
