// After the shifts, the ghost can set the player's code against the rival's.
import ./case { Case, Ending, Round, Stage }
import ./clash { Clash }
import ./code { Code }
import ./dispute { Docket }
import ./history { History }
import ./procedure { Procedure }
import ./search { FollowUp }

pub const max_disputes = 3

// `start` is how many cases the shifts had.
pub data Hearing { procedure: Procedure, start: Size, shifts_ending: Ending }

fn Hearing.docket(self, mine: Code, theirs: Code, history: History) -> Docket {
  claim every clash: Clash {
    result.heard.has(clash)
      == any round in history.rounds { round.case.kind is :dispute(_, met) and met == clash }
  }

  heard = history.rounds.filter_map(round => round.case.clash())
  Docket { procedure: @procedure, mine, theirs, history, heard }
}

// This is a stage that the hearing may be at, after this history.
pub spec fn Hearing.allows(self, stage: Stage, mine: Code, theirs: Code, history: History) -> Bool {
  is_full = history.rounds.size == @start + max_disputes
  match stage {
    :choosing(case) | :explaining(case, _) => not is_full
      and case.kind is :dispute(source, clash)
      and clash == Clash.of(mine, theirs, case.dilemma)
      and @docket(mine, theirs, history).is_best(FollowUp { dilemma: case.dilemma, source })
    :over(:worked_through) => is_full
    :over(:ghost_gave_up) => not is_full and @docket(mine, theirs, history).is_exhausted()
    :over(:clocked_off) => not is_full and not @docket(mine, theirs, history).is_exhausted()
  }
}

pub fn Hearing.next_stage(self, mine: Code, theirs: Code, history: History) -> Stage {
  claim @allows(result, mine, theirs, history)
  claim result is not :explaining(_, _) | :over(:clocked_off)

  if history.rounds.size == @start + max_disputes { return :over(:worked_through) }
  FollowUp { dilemma, source } =
    @docket(mine, theirs, history).next_dispute() else return :over(:ghost_gave_up)
  clash = Clash.of(mine, theirs, dilemma) else panic("the codes clash in a dispute")
  :choosing(Case { dilemma, kind: :dispute(source, clash) })
}

pub data Score { held_firm: Int, gave_way: Int }

pub fn score(rounds: [Round]) -> Score {
  Score {
    held_firm: rounds.count(round => round.case.is_dispute() and not round.is_defiant()),
    gave_way: rounds.count(round => round.case.is_dispute() and round.is_defiant()),
  }
}
