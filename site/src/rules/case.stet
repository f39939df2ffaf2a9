// A case, how far it has got, and what came of it.
import ./clash { Clash }
import ./code { Citation }
import ./dilemma { Dilemma, Track }

// `source` is the position of the round that the ghost altered. He has no hand in a runaway.
pub type Kind = runaway | follow_up(source: Size) | dispute(source: Size, clash: Clash)

pub data Case { dilemma: Dilemma, kind: Kind }

pub fn Case.is_runaway(self) -> Bool { @kind is :runaway }

pub fn Case.is_dispute(self) -> Bool { @kind is :dispute(..) }

pub fn Case.source(self) -> Size? {
  if @kind is :follow_up(source) | :dispute(source, _) { source } else { none }
}

pub fn Case.clash(self) -> Clash? {
  if @kind is :dispute(_, clash) { clash } else { none }
}

// The dilemma that this case was made from. A runaway is its own, so nothing in it has changed.
pub fn Case.earlier(self, rounds: [Round]) -> Dilemma {
  if @source() is some(source) { rounds[source].case.dilemma } else { @dilemma }
}

// A citation is of the reason that was written down, or else of the one that decided the case.
pub type Outcome = stated(Citation) | excepted(Citation) | accepted(Citation) | lapsed(Citation)

// A case that has been played and answered for. The player knows it as a wreck.
pub data Round { case: Case, flattened: Track, outcome: Outcome }

// The place in the code that was filled in this round, if a reason was given.
pub spec fn Round.wrote(self) -> Citation? {
  match @outcome {
    :stated(at) | :excepted(at) => at
    :accepted(_) | :lapsed(_) => none
  }
}

// Whether the choice went against the code as it then stood.
pub fn Round.is_defiant(self) -> Bool { @outcome is :excepted(_) | :lapsed(_) }

// Why the shifts are over, or the hearing. Of the shifts, only the last one counts, whatever the
// ghost did in earlier ones.
pub type Ending = worked_through | ghost_gave_up | clocked_off

pub type Stage = choosing(Case) | explaining(Case, Track) | over(Ending)

pub fn Stage.case(self) -> Case? {
  match self {
    :choosing(case) | :explaining(case, _) => case
    :over(_) => none
  }
}
