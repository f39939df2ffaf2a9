// Looking back over the wreckage with the code as it is now.
import ./code { Citation, Code }
import ./dilemma { Dilemma }
import ./judgment { judge }
import ./night { Round }
import ./reason { Reason }

pub fn condemns(code: Code, round: Round) -> Bool {
  claim result
    == (code.verdict(round.case.dilemma) is some(verdict) and verdict.spare == round.flattened)

  judge(code, round.case.dilemma, round.flattened) is :contradiction(_)
}

// The positions of the earlier choices that the code would turn against, if it took this reason.
pub fn overturned(code: Code, rounds: [Round], reason: Reason, dilemma: Dilemma) -> List<Size> {
  spared = reason.spares(dilemma) else return []
  var amended = copy code
  _ = amended.adopt(reason, dilemma, spared)

  var positions = List<Size>()
  for position, round in rounds {
    if condemns(amended, round) and not condemns(code, round) { positions.push(position) }
  }

  positions
}

// The position of the round in which a clause was written.
pub fn origin(at: Citation, rounds: [Round]) -> Size? {
  rounds.find_where(round => round.outcome == :stated(at) or round.outcome == :excepted(at))
}
