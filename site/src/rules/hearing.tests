import ./dilemma { Dilemma, Load, Track }
import ./night { Night }
import ./reason { Reason }
import ./rival { Rival }
import ./samples {
  accordions, accountant, bandmaster, classic, lunch, on_table, precious, promised_lunch, replayed,
  wayward_accountant,
}

fn begun(saved: Str, link: Str, procedure: Procedure = :revised) -> Night {
  var night = replayed(saved).night
  expect night.take_rival(Rival.of(replayed(link).night)) and night.begin_hearing(procedure)
  night
}

fn dilemma_and_source(night: Night) -> (Dilemma, Size?) {
  case = on_table(night)
  (case.dilemma, case.source())
}

// The accountant has held firm once against the bandmaster.
fn original_hearing_at_second_dispute() -> Night {
  var night = begun(accountant, bandmaster, procedure: :original)
  expect dilemma_and_source(night) == (Dilemma { ..promised_lunch, upper: precious }, 1)
  expect night.flatten(:upper) and night.stand()
  expect dilemma_and_source(night)
    == (Dilemma { ..classic, upper: Load { ..lunch, amount: :ten } }, 0)
  night
}

test "a hearing needs a rival and finished shifts, and there's only one" {
  var alone = replayed("0-upper-number-off").night, working = replayed("0-upper-number").night
  expect not alone.begin_hearing(:revised)
  expect working.take_rival(Rival.of(alone)) and not working.begin_hearing(:revised)

  var night = original_hearing_at_second_dispute()
  expect not night.begin_hearing(:revised)
    and night.clock_off()
    and not night.begin_hearing(:revised)
  expect night.hearing_ending() == :clocked_off
}

test "the next dispute goes by the code as it now stands, and the third is the last" {
  var night = original_hearing_at_second_dispute()
  expect night.flatten(:upper) and night.give(Reason.of([:music]))
  expect dilemma_and_source(night)
    == (Dilemma { ..classic, upper: Load { ..precious, amount: :ten } }, 2)
  expect night.flatten(:upper) and night.stand()
  expect night.hearing_ending() == :worked_through and night.shifts_ending() == :clocked_off
  expect score(night.history.rounds) == Score { held_firm: 2, gave_way: 1 }
}

test "the ghost gives up the hearing once every pair of reasons has been heard" {
  var night = original_hearing_at_second_dispute()
  expect night.flatten(:upper) and night.stand()
  expect night.hearing_ending() == :ghost_gave_up
  expect score(night.history.rounds) == Score { held_firm: 1, gave_way: 1 }
}

test "following the code and adding a further reason is holding firm" {
  var night = original_hearing_at_second_dispute()
  expect night.flatten(:lower) and night.give(Reason.of([:appetite]))
  expect score(night.history.rounds) == Score { held_firm: 2, gave_way: 0 }
}

test "a hearing between two codes that are the same ends at once" {
  night = begun("0-upper-number-off", "0-upper-number-off")
  expect night.hearing_ending() == :ghost_gave_up and night.history.rounds.size == 1
}

test "the case that the player clocked off from is kept in mind" {
  var night = original_hearing_at_second_dispute()
  expect night.history.unplayed == Dilemma { ..classic, upper: precious }
  expect night.clock_off() and night.history.unplayed == Dilemma { ..classic, upper: precious }
}

test "the ghost starts from a wreck that the rival condemns, even one of the hearing's own" {
  var night = begun(wayward_accountant, bandmaster)
  ten_promised = Dilemma { ..classic, upper: Load { ..promised_lunch.upper, amount: :ten } }
  expect dilemma_and_source(night) == (ten_promised, 1)
  expect night.flatten(:lower) and night.stand()
  expect dilemma_and_source(night)
    == (Dilemma { ..ten_promised, lower: Load { ..accordions, is_irreplaceable: true } }, 2)
  expect night.flatten(:lower) and night.stand() and night.hearing_ending() == :ghost_gave_up
}
