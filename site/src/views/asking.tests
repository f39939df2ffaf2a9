import test_tabs { css, wait }
import ../playing { clock_off, open_saved, save_elsewhere, save_in }

with test_tabs

// Saves at every stage of two nights, and of a second try at the first one.
const saves: List<Text> = [
  "0-upper-number", "0-upper-number-lower", "0-upper-number-lower-stand", "0-upper-number-off",
  "0-lower-rank", "0-lower-rank-off", "1", "1-upper-rank", "1-upper-rank-off",
]

// `asked_about` is the save when the question is put, and `result` is what a yes makes of it.
table Question | button: Str          | yes: Str          | asked_about: Str     | result: Str {
  clock_off    | "Clock off"          | "End the night"   | "0-upper-number"     | "0-upper-number-off"
  start_over   | "Work another night" | "Start the night" | "0-upper-number-off" | "1"
}

test "a yes changes the night that was asked about, and nothing that another tab has saved since" {
  (question, latest, is_heard) = (each(Question.all), each(saves), each(true, false))
  tab = open_saved(question.asked_about)
  tab.click(question.button)
  save_elsewhere(tab, latest, is_heard: is_heard)
  wait(1s)
  tab.click(question.yes)

  expected: Str = if latest == question.asked_about { question.result } else { latest }
  expect save_in(tab) == expected
}

test "someone whose yes comes too late is told so, and can ask again" {
  notice = "The night has moved on in another tab, so this one has left it alone."
  tab = open_saved("0-upper-number")
  tab.click("Clock off")
  save_elsewhere(tab, "0-upper-number-lower-stand")
  tab.click("End the night")
  expect tab.is_visible(notice) and tab.is_visible("Shift 1 of 3 · Case 3")

  wait(10s)
  clock_off(tab)
  expect tab.count(css(".reckoning")) == 1 and not tab.is_visible(notice)
}
