// How the ghost finds the cases that set the player's code against the rival's.
import ./clash { Clash }
import ./code { Code }
import ./dilemma { Dilemma }
import ./features { distance }
import ./hindsight { condemns }
import ./history { History }
import ./procedure { Procedure }
import ./reason { Idea, ideas_favoring }
import ./search { FollowUp, reach }

// All that the ghost goes by. `heard` has the clashes of this hearing so far.
pub data Docket {
  procedure: Procedure,
  mine: Code,
  theirs: Code,
  history: History,
  heard: List<Clash>,
}

pub fn Docket.is_dispute(self, dilemma: Dilemma) -> Bool {
  claim result
    == (Clash.of(@mine, @theirs, dilemma) is some(clash)
      and (every earlier in @heard { not clash.repeats(earlier) })
      and (every round in @history.rounds { not dilemma.repeats(round.case.dilemma) })
      and (if @history.replaced is some(gone) { not dilemma.repeats(gone) })
      and (if @procedure == :revised and @history.unplayed is some(left) {
        not dilemma.repeats(left)
      }))

  clash = Clash.of(@mine, @theirs, dilemma) else return false
  not @heard.any(earlier => clash.repeats(earlier))
    and not @history.rules_out(dilemma, procedure: @procedure)
}

// How many more ideas are on the side of the load that the code dooms. It can be below zero.
spec fn doomed_lead(code: Code, dilemma: Dilemma) -> Int {
  spared = code.verdict(dilemma)?.spare else return 0
  Idea.all.count(idea => idea.favors(dilemma, spared.other()))
    - Idea.all.count(idea => idea.favors(dilemma, spared))
}

fn lead(code: Code, dilemma: Dilemma) -> Int {
  claim result == doomed_lead(code, dilemma)

  verdict = code.verdict(dilemma) else panic("both codes speak in a dispute")
  ideas_favoring(dilemma, verdict.spare.other()).size - ideas_favoring(dilemma, verdict.spare).size
}

pub spec fn Docket.is_exhausted(self) -> Bool {
  every dilemma: Dilemma {
    every round in @history.rounds {
      distance(round.case.dilemma, dilemma) > reach or not @is_dispute(dilemma)
    }
  }
}

spec fn Docket.is_from_condemned(self, found: FollowUp) -> Bool {
  @history.rounds.get(found.source) is some(round)
    and @theirs.verdict(round.case.dilemma)?.spare == round.flattened
}

// Of two disputes, one from a condemned wreck comes first, and then the one with the greater lead.
spec fn Docket.is_as_good(self, chosen: FollowUp, other: FollowUp) -> Bool {
  if @procedure == :revised and @is_from_condemned(chosen) != @is_from_condemned(other) {
    @is_from_condemned(chosen)
  } else {
    doomed_lead(@mine, chosen.dilemma) >= doomed_lead(@mine, other.dilemma)
  }
}

// No dispute at all takes fewer changes, and none that takes as few is better.
pub spec fn Docket.is_best(self, chosen: FollowUp) -> Bool {
  altered = @history.rounds.get(chosen.source) else return false
  changes = distance(altered.case.dilemma, chosen.dilemma)
  @is_dispute(chosen.dilemma) and changes <= reach and every dilemma: Dilemma {
    every source, round in @history.rounds {
      not @is_dispute(dilemma)
        or distance(round.case.dilemma, dilemma) > changes
        or (distance(round.case.dilemma, dilemma) == changes
          and @is_as_good(chosen, FollowUp { dilemma, source }))
    }
  }
}

// Where the original procedure allows the unplayed case, it loses any further tie.
pub fn Docket.next_dispute(self) -> FollowUp? {
  claim match result {
    some(chosen) => @is_best(chosen)
    none => @is_exhausted()
  }

  search.nearest(@history.played(), dilemma => @is_dispute(dilemma)).max_by(found => {
    is_on_trial = @procedure == :revised and condemns(@theirs, @history.rounds[found.source])
    (
      is_on_trial,
      lead(@mine, found.dilemma),
      not found.dilemma.brings_back(@history.unplayed),
      found.source,
    )
  })
}
