import test_tabs { css, open_tab, wait }
import ./playing {
  clock_off, flatten, give, open_at_promised_lunch, open_game, open_saved, save_elsewhere, save_in,
  work_another_night,
}

with test_tabs

test "a reload carries on with the same code and case" {
  tab = open_at_promised_lunch()
  before = tab.screen()
  tab.reload()
  expect tab.screen() == before and tab.is_visible("Shift 1 of 3 · Case 2")
}

test "a reload while the cart is rolling doesn't give a second go at the case" {
  tab = open_game()
  tab.click("Flatten six borrowed accordions")
  wait(300ms)
  tab.reload()
  expect tab.count(css(".cargo-lower .flattened")) == 1 and tab.is_visible("Write it in my code")
}

test "two tabs share one night, and a half-made reason doesn't carry over to the next case" {
  first = open_game()
  second = open_tab("/")
  second.click("Flatten six borrowed accordions")
  wait(3s)
  first.click("Rank")
  give(second, ["Appetite"])
  wait(1s)
  expect first.texts(css(".clause p")) == ["Spare the load that can be eaten."]

  flatten(first, "upper")
  expect first.is_disabled("Add the exception") and second.is_visible("Add the exception")
}

test "an answer in another tab, while the cart is rolling here, moves this one on" {
  first = open_game()
  second = open_tab("/")
  first.click("Flatten six borrowed accordions")
  wait(100ms)
  give(second, ["Appetite"])
  wait(3s)
  expect first.is_visible("Shift 1 of 3 · Case 2") and first.count(css(".flattened")) == 0
}

test "a tab that has missed a move doesn't save over it, and catches up" {
  tab = open_saved("0-upper-number-lower")
  save_elsewhere(tab, "0-upper-number-lower-promises", is_heard: false)
  tab.click("Admit a lapse")
  expect save_in(tab) == "0-upper-number-lower-promises"
  expect tab.texts(css(".clause h3")) == ["Article I", "Exception 1"]
}

test "a tab that has missed a choice doesn't get a second go at the case" {
  tab = open_saved("0")
  save_elsewhere(tab, "0-upper", is_heard: false)
  flatten(tab, "lower")
  expect save_in(tab) == "0-upper"
  expect tab.texts(css(".charge")) == ["So much for the foreman's lunch. Now tell me why."]
}

test "two tabs that both ask for another night only start one" {
  first = open_saved("0-upper-number-off")
  second = open_tab("/")
  first.click("Work another night")
  work_another_night(second)
  flatten(second, "upper")
  first.click("Start the night")
  expect save_in(first) == "1-upper"
}

test "a yes to clearing one night doesn't clear the next, which another tab has played since" {
  forgotten = open_saved("0-upper-number-off")
  forgotten.click("Work another night")

  other = open_tab("/")
  work_another_night(other)
  flatten(other, "upper")
  give(other, ["Rank"])
  clock_off(other)

  forgotten.click("Start the night")
  expect save_in(other) == "1-upper-rank-off"
}

test "a yes to ending one night doesn't end the next, which another tab has begun since" {
  forgotten = open_saved("0-upper-number")
  forgotten.click("Clock off")

  other = open_tab("/")
  clock_off(other)
  work_another_night(other)
  flatten(other, "upper")
  give(other, ["Rank"])

  forgotten.click("End the night")
  expect save_in(other) == "1-upper-rank"
}

test "a finished night is kept if the player thinks better of clearing it" {
  tab = open_saved("0-upper-number-off")
  tab.click("Work another night")
  tab.click("Cancel")
  expect tab.texts(css(".verdict h2")) == ["The Unbending Accountant"]
}

test "the night after the last one that can be numbered is the first again" {
  tab = open_saved("65535-upper-number-off")
  work_another_night(tab)
  expect save_in(tab) == "0"
}

test "a damaged save starts a new night" {
  tab = open_saved("0-upper-luck")
  flatten(tab, "upper")
  give(tab, ["Number"])
  expect save_in(tab) == "0-upper-number"
}

test "the game goes on when nothing can be saved" {
  tab = open_game()
  tab.set_storage_full(true)
  flatten(tab, "upper")
  give(tab, ["Number"])
  expect tab.is_visible("Shift 1 of 3 · Case 2")
}
