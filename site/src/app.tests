import test_tabs { css, open_tab, wait }
import ./playing { flatten, open_after_five_cases, open_game }

with test_tabs

test "the first picture has one lunch on the upper track and six accordions on the lower" {
  tab = open_tab("/")
  expect tab.count(css(".cargo-upper [data-thing=lunch]")) == 1
  expect tab.count(css(".cargo-lower [data-thing=accordion]")) == 6
  expect tab.texts(css(".owner")) == ["FOREMAN'S", "BORROWED"]
}

test "a case can be played with the keyboard alone" {
  tab = open_game()
  for key in ["tab", "enter", "tab", "enter"] { tab.press(key) }
  wait(3s)
  expect tab.is_focused(css(".speech")) and tab.count(css(".cargo-upper .flattened")) == 1

  tab.press("tab")
  tab.press("space")
  tab.press_in("Write it in my code", "enter")
  expect tab.texts(css(".clause p")) == ["Spare the load that outnumbers the other."]
}

test "every screen fits a narrow phone" {
  tab = open_after_five_cases()
  tab.resize(340, 700)
  expect not tab.overflows_horizontally(css("html"))
  flatten(tab, "upper")
  expect not tab.overflows_horizontally(css("html"))
  tab.visit("/?night=0-upper-number-lower-promises-off")
  expect tab.is_visible("The wreckage") and not tab.overflows_horizontally(css("html"))
}

test "pressing things at random never breaks the page" {
  set_time_limit(120s)
  open_game().run_random_steps(100)
}

test "the example in README.md runs as shown" {
  tab = open_game()
  tab.click("Throw the lever")
  tab.click("Flatten the foreman's lunch")
  wait(3s)
  tab.click("Number")
  tab.click("Write it in my code")
  expect tab.texts(css(".charge")) == [
    "I've taken case 1 and changed one thing. Article I says to spare the load that outnumbers the "
      + "other, so you must flatten the foreman's lunch.",
  ]

  tab.click("Flatten six borrowed accordions")
  wait(3s)
  expect tab.texts(css(".charge")) == [
    "Contradiction! Article I says to spare the load that outnumbers the other, and yet you "
      + "flattened six borrowed accordions.",
  ]

  tab.click("Promises")
  tab.click("Add the exception")
  expect tab.texts(css(".charge")) == [
    "I've taken case 2 and changed one thing. Exception 1 to Article I says to spare the load that I "
      + "promised to protect, so you must flatten six borrowed accordions.",
  ]
}
