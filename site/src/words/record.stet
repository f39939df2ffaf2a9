// How a night's wreckage, and the person who caused it, are summed up.
import ./law
import ./loads
import ../rules/case { Outcome, Round }
import ../rules/hindsight { Tally }
import ../rules/nickname { Nickname, Temperament }
import ../rules/night { Night }
import ../rules/reason { Idea }

pub fn wreck(round: Round) -> Text {
  loads.capitalized(loads.name(round.case.dilemma, round.flattened))
}

pub table lesson(outcome: Outcome) -> Text {
  :stated(at) or :excepted(at) => "Gave rise to {law.title(at)}"
  :accepted(at)                => "Accepted under {law.title(at)}"
  :lapsed(at)                  => "A lapse from {law.title(at)}"
}

table calling(idea: Idea) -> Str {
  :number        => "Accountant"
  :ownership     => "Librarian"
  :promises      => "Oath-Keeper"
  :leaving_alone => "Bystander"
  :taking_charge => "Meddler"
  :rarity        => "Curator"
  :fair_warning  => "Safety Inspector"
  :rank          => "Toady"
  :self_interest => "Proprietor"
  :appetite      => "Gourmand"
  :music         => "Bandmaster"
}

table adjective(temperament: Temperament) -> Str {
  :wayward      => "Wayward"
  :unbending    => "Unbending"
  :reasonable   => "Reasonable"
  :much_amended => "Much-Amended"
}

// Such as "Unbending Accountant".
pub fn name(earned: Nickname) -> Text { "{adjective(earned.temperament)} {calling(earned.idea)}" }

const concession =
  "I could find nothing new to embarrass you with, so I gave up, and dawn has come "
    + "early. You've outlasted me."

// He doesn't say that the codes always agree, since they may differ beyond his reach.
const no_dispute =
  "I could find no dispute within three changes of your cases, and I look no further."

const no_further_dispute =
  "I could find no further dispute within three changes of your cases, so the hearing is closed."

// All that the ghost says on the last screen.
pub fn parting_words(night: Night) -> List<Text> {
  claim result.has(concession) == (night.shifts_ending() == :ghost_gave_up)
  claim (result.has(no_dispute) or result.has(no_further_dispute))
    == (night.hearing_ending() == :ghost_gave_up)
  claim result.last() == last_word(hindsight.tally(night.code, night.history.rounds))

  var remarks = List<Text>()
  if night.shifts_ending() == :ghost_gave_up { remarks.push(concession) }
  if night.hearing_ending() == :ghost_gave_up {
    has_found_any = night.history.rounds.any(round => round.case.is_dispute())
    remarks.push(if has_found_any { no_further_dispute } else { no_dispute })
  }

  remarks.push(last_word(hindsight.tally(night.code, night.history.rounds)))
  remarks
}

fn last_word(tally: Tally) -> Text {
  if tally.condemned > 0 {
    return "Your finished code condemns {tally.condemned} of your own {tally.cases} choices. I shall treasure that."
  }

  "Your finished code condemns nothing that you did tonight. How convenient."
}
