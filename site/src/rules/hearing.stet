// After the shifts, the ghost can set the player's code against the rival's.
import ./case { Case, Ending, Round, Stage, dilemmas }
import ./clash { Clash }
import ./code { Code }
import ./dilemma { Dilemma }
import ./dispute { Docket, Procedure }
import ./hindsight
import ./search { FollowUp }

pub const max_disputes = 3

// `start` is how many cases the shifts had. `unplayed` and `replaced` are the night's.
pub data Hearing {
  procedure: Procedure,
  start: Size,
  shifts_ending: Ending,
  unplayed: Dilemma?,
  replaced: Dilemma?,
}

fn Hearing.docket(self, mine: Code, theirs: Code, rounds: [Round]) -> Docket {
  claim every clash: Clash {
    result.heard.has(clash) == any round in rounds { round.case.clash() == clash }
  }

  claim every position, round in rounds {
    result.is_condemned.get(position)
      == (theirs.verdict(round.case.dilemma)?.spare == round.flattened)
  }

  heard = rounds.filter_map(round => round.case.clash())
  is_condemned = rounds.map(round => hindsight.condemns(theirs, round))
  Docket {
    procedure: @procedure,
    mine,
    theirs,
    seen: dilemmas(rounds),
    is_condemned,
    unplayed: @unplayed,
    replaced: @replaced,
    heard,
  }
}

// This is a stage that the hearing may be at, after these rounds.
pub spec fn Hearing.allows(self, stage: Stage, mine: Code, theirs: Code, rounds: [Round]) -> Bool {
  is_full = rounds.size == @start + max_disputes
  match stage {
    :choosing(case) | :explaining(case, _) => not is_full
      and case.kind is :dispute(source, clash)
      and clash == Clash.of(mine, theirs, case.dilemma)
      and @docket(mine, theirs, rounds).is_best(FollowUp { dilemma: case.dilemma, source })
    :over(:worked_through) => is_full
    :over(:ghost_gave_up) => not is_full and @docket(mine, theirs, rounds).is_exhausted()
    :over(:clocked_off) => not is_full and not @docket(mine, theirs, rounds).is_exhausted()
  }
}

pub fn Hearing.next_stage(self, mine: Code, theirs: Code, rounds: [Round]) -> Stage {
  claim @allows(result, mine, theirs, rounds)
  claim result is not :explaining(_, _) | :over(:clocked_off)

  if rounds.size == @start + max_disputes { return :over(:worked_through) }
  FollowUp { dilemma, source } =
    @docket(mine, theirs, rounds).next_dispute() else return :over(:ghost_gave_up)
  clash = Clash.of(mine, theirs, dilemma) else panic("the codes clash in a dispute")
  :choosing(Case { dilemma, kind: :dispute(source, clash) })
}

pub data Score { held_firm: Int, gave_way: Int }

pub fn score(rounds: [Round]) -> Score {
  Score {
    held_firm: rounds.count(round => round.case.is_dispute() and not round.is_defiant()),
    gave_way: rounds.count(round => round.case.is_dispute() and round.is_defiant()),
  }
}
