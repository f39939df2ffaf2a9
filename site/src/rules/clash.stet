// Where the player's code and the rival's come apart.
import ./code { Code }
import ./dilemma { Dilemma }
import ./reason { Reason }

// The two deciding reasons in a case where the codes spare different loads.
pub data Clash { mine: Reason, theirs: Reason }

pub fn Clash.of(mine: Code, theirs: Code, dilemma: Dilemma) -> Clash? {
  claim match (mine.verdict(dilemma), theirs.verdict(dilemma)) {
    (some(my), some(their)) if my.spare != their.spare => result
      == Clash { mine: my.reason, theirs: their.reason }
    else => result is none
  }

  my = try mine.verdict(dilemma)
  their = try theirs.verdict(dilemma)
  if my.spare == their.spare { none } else { Clash { mine: my.reason, theirs: their.reason } }
}

// Two reasons that have changed sides have still been set against each other.
pub fn Clash.repeats(self, other: Clash) -> Bool {
  self == other or (@mine == other.theirs and @theirs == other.mine)
}
