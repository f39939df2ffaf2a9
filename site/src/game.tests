import test_tabs { css, open_tab, wait }
import ./playing { flatten, give, open_at_promised_lunch, open_game }

with test_tabs

test "a reload carries on with the same code and case" {
  tab = open_at_promised_lunch()
  before = tab.screen()
  tab.reload()
  expect tab.screen() == before and tab.is_visible("Shift 1 of 3 · Case 2")
}

test "a reload while the cart is rolling doesn't give a second go at the case" {
  tab = open_game()
  tab.click("Flatten six borrowed accordions")
  wait(300ms)
  tab.reload()
  expect tab.count(css(".cargo-lower .flattened")) == 1 and tab.is_visible("Write it in my code")
}

test "two tabs share one night, and a half-made reason doesn't carry over to the next case" {
  first = open_game()
  second = open_tab("/")
  second.click("Flatten six borrowed accordions")
  wait(3s)
  first.click("Rank")
  give(second, ["Appetite"])
  wait(1s)
  expect first.texts(css(".clause p")) == ["Spare the load that can be eaten."]

  flatten(first, "upper")
  expect first.is_disabled("Add the exception") and second.is_visible("Add the exception")
}

test "an answer in another tab, while the cart is rolling here, moves this one on" {
  first = open_game()
  second = open_tab("/")
  first.click("Flatten six borrowed accordions")
  wait(100ms)
  give(second, ["Appetite"])
  wait(3s)
  expect first.is_visible("Shift 1 of 3 · Case 2") and first.count(css(".flattened")) == 0
}

test "a damaged save starts a new night" {
  tab = open_game()
  tab.store(:local, "switchman.logbook", `"0-upper-luck"`)
  tab.reload()
  flatten(tab, "upper")
  give(tab, ["Number"])
  expect tab.stored(:local, "switchman.logbook") == `"0-upper-number"`
}

test "the game goes on when nothing can be saved" {
  tab = open_game()
  tab.set_storage_full(true)
  flatten(tab, "upper")
  give(tab, ["Number"])
  expect tab.is_visible("Shift 1 of 3 · Case 2")
}
