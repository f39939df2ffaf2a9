import ./dilemma { Load }
import ./samples { accordions, classic, code_of, promised_lunch }

const counting_code = code_of([:number])

test "only the choice that the code forbids is a contradiction" {
  tied = Dilemma { ..classic, lower: Load { ..accordions, amount: :one } }
  expect judge(counting_code, promised_lunch, :lower) is :contradiction(_)
  expect judge(counting_code, promised_lunch, :upper) is :agreement(_)
  expect judge(counting_code, tied, each(Track.upper, Track.lower)) == :silence
}

test "a reason has to pick out the load that was spared" {
  flaw = flaw_in(_, counting_code, classic, :upper)
  expect flaw(Reason.of([])) == :empty
  expect flaw(Reason.of([:number, :ownership, :taking_charge, :music])) == :too_long
  expect flaw(Reason { ideas: [:music, :music] }) == :jumbled
  expect flaw(Reason.of([:music, :rank])) == :untrue
  expect flaw(Reason.of([:fair_warning])) == :true_of_both
  expect flaw(Reason.of([:number])) == :nothing_new
  expect flaw(Reason.of([:music, :fair_warning, :number])) is none
}

test "an outranked reason can be raised to an exception" {
  var code = counting_code
  _ = code.adopt(
    Reason.of([:promises]),
    Dilemma { ..promised_lunch, lower: Load { thing: :tuba } },
    :upper,
  )
  expect flaw_in(Reason.of([:promises]), code, promised_lunch, :lower) is none
}
