// The cases that a night has presented, and so the ones that may not come next.
import ./case { Round }
import ./dilemma { Dilemma }
import ./procedure { Procedure }

// Only the rounds were played, so only they are wrecks, and only they can be altered.
pub data History {
  rounds: List<Round> = [],
  // The case that was on the table until the night took its rival's number.
  replaced: Dilemma? = none,
  // The case that was on the table when the player clocked off from the shifts.
  unplayed: Dilemma? = none,
}

pub fn History.played(self) -> List<Dilemma> { @rounds.map(round => round.case.dilemma) }

// Whether this case may not come next, as a runaway, a follow-up or a dispute. Only a hearing can
// come after the unplayed case, and one under the original procedure may bring that back.
pub fn History.rules_out(self, dilemma: Dilemma, procedure: Procedure? = none) -> Bool {
  @rounds.any(round => dilemma.repeats(round.case.dilemma))
    or dilemma.brings_back(@replaced)
    or (procedure == :revised and dilemma.brings_back(@unplayed))
}
