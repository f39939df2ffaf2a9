import ./dilemma { Load, Track }
import ./logbook { Logbook }
import ./night { Night }
import ./reason { Reason }
import ./rival { Rival }
import ./samples { accordions, classic, lunch, promised_lunch }

fn read(text: Str) -> Night { Logbook.read(text)?.night else panic("{text} can't be read") }

fn begun(saved: Str, link: Str, procedure: Procedure = :revised) -> Night {
  var night = read(saved)
  expect night.take_rival(Rival.of(read(link))) and night.begin_hearing(procedure)
  night
}

fn on_table(night: Night) -> (Dilemma, Size?) {
  case = night.stage.case() else panic("the night is over")
  (case.dilemma, case.source)
}

const precious = Load { ..lunch, is_promised: true, is_irreplaceable: true }

// The accountant has held firm once against the bandmaster, in a hearing that was begun long ago.
fn at_second_dispute() -> Night {
  var night = begun(
    "0-upper-number-upper-stand-off",
    "0-upper-music-upper-stand-lower-rarity-off",
    procedure: :original,
  )
  expect on_table(night) == (Dilemma { ..promised_lunch, upper: precious }, 1)
  expect night.flatten(:upper) and night.stand()
  expect on_table(night) == (Dilemma { ..classic, upper: Load { ..lunch, amount: :ten } }, 0)
  night
}

test "a hearing needs a rival and finished shifts, and there's only one" {
  var alone = read("0-upper-number-off"), working = read("0-upper-number")
  expect not alone.begin_hearing(:revised)
  expect working.take_rival(Rival.of(alone)) and not working.begin_hearing(:revised)

  var night = at_second_dispute()
  expect not night.begin_hearing(:revised)
    and night.clock_off()
    and not night.begin_hearing(:revised)
  expect night.hearing_ending() == :clocked_off
}

test "the next dispute goes by the code as it now stands, and the third is the last" {
  var night = at_second_dispute()
  expect night.flatten(:upper) and night.give(Reason.of([:music]))
  expect on_table(night) == (Dilemma { ..classic, upper: Load { ..precious, amount: :ten } }, 2)
  expect night.flatten(:upper) and night.stand()
  expect night.hearing_ending() == :worked_through and night.shifts_ending() == :clocked_off
  expect score(night.rounds) == Score { held_firm: 2, gave_way: 1 }
}

test "after a lapse, every pair of reasons has been heard" {
  var night = at_second_dispute()
  expect night.flatten(:upper) and night.stand()
  expect night.hearing_ending() == :ghost_gave_up
  expect score(night.rounds) == Score { held_firm: 1, gave_way: 1 }
}

test "following the code and adding a further reason is holding firm" {
  var night = at_second_dispute()
  expect night.flatten(:lower) and night.give(Reason.of([:appetite]))
  expect score(night.rounds) == Score { held_firm: 2, gave_way: 0 }
}

test "a hearing between two codes that are the same ends at once" {
  night = begun("0-upper-number-off", "0-upper-number-off")
  expect night.hearing_ending() == :ghost_gave_up and night.rounds.size == 1
}

test "the case that the player clocked off from is kept in mind" {
  var night = at_second_dispute()
  expect night.hearing?.unplayed == Dilemma { ..classic, upper: precious }
  expect night.clock_off() and night.unplayed == Dilemma { ..classic, upper: precious }
}

test "he starts from a wreck that the rival condemns, even one of the hearing's own" {
  var night = begun("0-upper-number-lower-stand-off", "0-upper-music-upper-stand-lower-rarity-off")
  ten_promised = Dilemma { ..classic, upper: Load { ..promised_lunch.upper, amount: :ten } }
  expect on_table(night) == (ten_promised, 1)
  expect night.flatten(:lower) and night.stand()
  expect on_table(night)
    == (Dilemma { ..ten_promised, lower: Load { ..accordions, is_irreplaceable: true } }, 2)
  expect night.flatten(:lower) and night.stand() and night.hearing_ending() == :ghost_gave_up
}
