// How a night's wreckage, and the person who caused it, are summed up.
import ./law
import ./loads
import ../rules/night { Outcome, Round }

pub fn wreck(round: Round) -> Text {
  loads.capitalized(loads.name(round.case.dilemma.load(round.flattened)))
}

pub table lesson(outcome: Outcome) -> Text {
  :stated(at) or :excepted(at) => "Gave rise to {law.title(at)}"
  :accepted(at)                => "Accepted under {law.title(at)}"
  :lapsed(at)                  => "A lapse from {law.title(at)}"
}
