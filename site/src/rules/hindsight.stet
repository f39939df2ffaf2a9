// Looking back over the wreckage with the code as it is now.
import ./case { Round }
import ./code { Citation, Code }
import ./dilemma { Dilemma }
import ./judgment { judge }
import ./reason { Idea, Reason }

// The line that required the other choice in this round, if the code does.
pub fn condemning_line(code: Code, round: Round) -> Citation? {
  match judge(code, round.case.dilemma, round.flattened) {
    :contradiction(verdict) => verdict.citation
    :silence | :agreement(_) => none
  }
}

pub fn condemns(code: Code, round: Round) -> Bool {
  claim result
    == (code.verdict(round.case.dilemma) is some(verdict) and verdict.spare == round.flattened)

  condemning_line(code, round) is not none
}

// The positions of the earlier choices that the code would turn against, if it took this reason.
pub fn overturned(code: Code, rounds: [Round], reason: Reason, dilemma: Dilemma) -> List<Size> {
  spared = reason.spares(dilemma) else return []
  var amended = copy code
  _ = amended.adopt(reason, dilemma, spared)

  var positions = List<Size>()
  for position, round in rounds {
    if condemns(amended, round) and not condemns(code, round) { positions.push(position) }
  }

  positions
}

// The position of the round in which a clause was written.
pub fn origin(at: Citation, rounds: [Round]) -> Size? {
  rounds.find_where(round => round.outcome == :stated(at) or round.outcome == :excepted(at))
}

// `things` counts single objects, and `condemned` the choices that the code now goes against.
pub data Tally {
  cases: Int,
  things: Int,
  accepted: Int,
  exceptions: Int,
  lapses: Int,
  condemned: Int,
}

pub fn tally(code: Code, rounds: [Round]) -> Tally {
  Tally {
    cases: rounds.size,
    things: rounds.sum(round => round.case.dilemma.load(round.flattened).amount.count),
    accepted: rounds.count(round => round.outcome is :accepted(_)),
    exceptions: rounds.count(round => round.outcome is :excepted(_)),
    lapses: rounds.count(round => round.outcome is :lapsed(_)),
    condemned: rounds.count(round => condemns(code, round)),
  }
}

// The idea that the code relies on most, in the choices that it agrees with.
pub fn guiding_idea(code: Code, rounds: [Round]) -> Idea {
  var relied_on = List<Idea>()
  for round in rounds {
    if judge(code, round.case.dilemma, round.flattened) is :agreement(verdict) {
      relied_on.extend(verdict.reason.ideas)
    }
  }

  relied_on.max_by(idea => relied_on.count(other => other == idea))
    else panic("a code always agrees with the choice that last added to it")
}
