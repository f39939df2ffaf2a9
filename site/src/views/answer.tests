import test_tabs { css, wait }
import ../playing {
  dispute, flatten, give, open_at_promised_lunch, open_game, open_saved, save_elsewhere,
}

with test_tabs

test "the ideas on offer are those that are true of the spared load" {
  tab = open_game()
  flatten(tab, "lower")
  expect tab.texts(css(".idea strong"))
    == ["Leaving things alone", "Rank", "Appetite", "Fair warning"]
  expect tab.texts(css(".shared strong")) == ["Fair warning"]
  expect tab.is_disabled("Write it in my code") and tab.count(css(".draft button")) == 1
}

test "a reason is assembled from up to three ideas, and is written in the code as it was shown" {
  tab = open_game()
  flatten(tab, "upper")
  for idea in ["Music", "Number", "Taking charge"] { tab.click(idea) }
  expect tab.is_disabled("Ownership")

  tab.click("Taking charge")
  sentence = "Spare the load that outnumbers the other and that can be played."
  expect tab.texts(css(".sentence")) == [sentence] and not tab.is_disabled("Ownership")

  tab.click("Write it in my code")
  expect tab.texts(css(".clause > *"))
    == ["Article I", sentence, "Case 1, after flattening the foreman's lunch"]
}

test "a reason that fits both loads is refused until it's narrowed" {
  tab = open_game()
  flatten(tab, "upper")
  tab.click("Fair warning")
  expect tab.texts(css(".caution")) == ["That fits both loads. Add an idea that tells them apart."]
  expect tab.is_disabled("Write it in my code")
  tab.click("Number")
  expect tab.count(css(".caution")) == 0 and not tab.is_disabled("Write it in my code")
}

test "an exception goes under its article, after a warning if it would overturn an earlier choice" {
  tab = open_at_promised_lunch()
  flatten(tab, "lower")
  expect tab.count(css("[aria-pressed=true].idea")) == 0
  tab.click("Appetite")
  expect tab.texts(css(".caution")) == ["This would turn your code against your choice in case 1."]
  tab.click("Promises")
  expect tab.count(css(".caution")) == 0

  tab.click("Add the exception")
  expect tab.texts(css(".exception > *")) == [
    "Exception 1",
    "Above that, spare the load that I promised to protect and that can be eaten.",
    "Case 2, after flattening six borrowed accordions",
  ]
}

test "accepting a result or admitting a lapse leaves the code alone, even with a reason half made" {
  tab = open_at_promised_lunch()
  flatten(tab, "lower")
  tab.click("Promises")
  tab.click("Admit a lapse")
  flatten(tab, "upper")
  tab.click("Accept the result")
  expect tab.texts(css(".clause p")) == ["Spare the load that outnumbers the other."]
}

test "a further reason has to be a new one, and becomes the next article" {
  tab = open_at_promised_lunch()
  flatten(tab, "upper")
  tab.click("Add a further reason")
  tab.click("Number")
  expect tab.texts(css(".caution")) == ["That's in your code already."]
  give(tab, ["Number", "Music"])
  expect tab.texts(css(".clause h3")) == ["Article I", "Article II"]
}

test "a double click on an answer doesn't choose in the next case" {
  tab = open_at_promised_lunch()
  flatten(tab, "upper")
  tab.double_click("Accept the result")
  expect not tab.is_disabled("Throw the lever")
}

test "a reason that's given again, with a higher rank, is struck out where it stood" {
  tab = open_at_promised_lunch()
  flatten(tab, "lower")
  give(tab, ["Promises"])
  expect tab.count(css(".overtaken")) == 0

  flatten(tab, "upper")
  give(tab, ["Number"])
  expect tab.texts(css(".overtaken h3")) == ["Article I"]
  expect tab.texts(css(".overtaken small")) == ["Given again as Exception 2 to Article I"]
}

// Here both loads kept clear in cases 1 and 2, so fair warning by itself is silent about them.
test "another idea can make a reason decide more cases, so the page doesn't call that narrower" {
  tab = open_saved("7-upper-rank-upper-stand-lower")
  tab.click("Fair warning")
  expect tab.count(css(".caution")) == 0 and not tab.is_disabled("Add the exception")
  tab.click("Number")
  expect tab.texts(css(".caution"))
    == ["This would turn your code against your choice in cases 1 and 2."]
  expect tab.has_text(css("legend"), "Pick up to") and not tab.has_text(css("legend"), "narrower")
}

test "an idea that was picked doesn't stick once another tab has started afresh" {
  tab = open_game()
  dispute(tab, "0-lower-rank-off")
  flatten(tab, "upper")
  tab.click("Number")
  save_elsewhere(tab, "0-vs-reasonable-music-spare-music-but-rarity-lower-d3a7f9a3")
  wait(1s)
  expect tab.has_text(css("legend"), "Why spare the foreman's lunch?")
  expect tab.texts(css(".sentence")) == ["Spare the load that…"]

  give(tab, ["Rank"])
  expect tab.texts(css(".clause h3, .clause p"))
    == ["Article I", "Spare the load that belongs to the foreman."]
}
