import test_tabs { BrowserTab, css, open_tab, wait }
import ../playing {
  flatten, give, open_after_five_cases, open_at_promised_lunch, open_game, open_saved,
}

with test_tabs

fn clock_off(tab: BrowserTab) {
  tab.click("Clock off")
  tab.click("End the night")
}

test "the reckoning adds up the night, and heaps its wreckage in order" {
  tab = open_after_five_cases()
  expect tab.texts(css(".progress")) == ["Shift 2 of 3 · Case 6"]
  clock_off(tab)

  // That's 1 + 1 + 6 + 6 + 3 things. Promises decide three of the choices, and number only one.
  expect tab.texts(css(".tally dd")) == ["17", "2", "1", "1"]
  expect tab.texts(css(".verdict h2")) == ["The Reasonable Oath-Keeper"]
  expect tab.has_text(css(".remark"), "condemns 1 of your own 5 choices")
  expect tab.count(css(".layer")) == 5 and tab.count(css(".layer [data-thing=accordion]")) == 12
  expect tab.count(css(".layer:nth-of-type(5) [data-thing=gnome]")) == 3
  expect tab.texts(css(".clause h3")) == ["Article I", "Exception 1"]
}

test "a player can think better of clocking off, and can't do it with a wreck unexplained" {
  expect not open_game().is_visible("Clock off")
  tab = open_at_promised_lunch()
  tab.click("Clock off")
  tab.click("Keep working")
  flatten(tab, "upper")
  expect tab.is_disabled("Clock off")
}

test "someone who never touches the lever gets through twelve cases, and then starts afresh" {
  tab = open_game()
  flatten(tab, "lower")
  give(tab, ["Leaving things alone"])
  for number in 2..=12 {
    expect tab.texts(css(".progress")) == ["Shift {(number + 3) / 4} of 3 · Case {number}"]
    tab.click(css(".actions .primary"))
    wait(3s)
    tab.click("Accept the result")
  }

  expect tab.texts(css(".verdict h2")) == ["The Unbending Bystander"]
  expect tab.has_text(css(".remark"), "condemns nothing")

  tab.click("Work another night")
  tab.click("Start the night")
  expect tab.texts(css(".load h2")) == ["Your three cheeses", "The foreman's teapot"]
  expect tab.count(css(".clause")) == 0 and tab.count(css("summary")) == 0
}

test "when the ghost gives up in the last shift, dawn comes early, and that's a finished night" {
  ten_cases = "10-lower-taking_charge" + "-lower-stand".repeat(9)
  tab = open_saved(ten_cases)
  expect tab.texts(css(".progress")) == ["Shift 3 of 3 · Case 11"]
  flatten(tab, "lower")
  tab.click("Accept the result")

  // That's 1 + 1 + 6 + 6, then 1 + 6 + 6 + 6, and then 2 + 6 + 6 things.
  expect tab.texts(css(".tally dd")) == ["47", "9", "0", "1"]
  expect tab.has_text(css(".remark"), "condemns 1 of your own 11 choices")
  expect tab.count(css(".layer")) == 11 and tab.count(css("summary")) == 11

  friend = open_tab("/?night={ten_cases}-lower-stand", browser: "friend")
  expect friend.texts(css("summary")) == tab.texts(css("summary"))

  tab.click("Work another night")
  tab.click("Start the night")
  expect tab.stored(:local, "switchman.logbook") == `"11"`
}
