import ./night { Night }
import ./samples { promised_lunch }

test "a broad exception overturns the first choice, and a narrow one leaves it alone" {
  var night = Night(0)
  expect night.flatten(:upper) and night.give(Reason.of([:number]))
  expect overturned(night.code, night.history.rounds, Reason.of([:appetite]), promised_lunch) == [0]
  expect overturned(
    night.code,
    night.history.rounds,
    Reason.of([:appetite, :promises]),
    promised_lunch,
  ).is_empty()
}
