import test_tabs { BrowserTab, css, open_tab, wait }
import ../playing {
  clock_off, copy_link, flatten, give, marked_wrecks, open_after_five_cases, open_at_promised_lunch,
  open_disputing, open_game, open_saved, save_in, work_another_night,
}
import ../rules/samples { accountant, bandmaster, meddler }

with test_tabs

const giving_up =
  "“I could find nothing new to embarrass you with, so I gave up, and dawn has come "
    + "early. You've outlasted me.”"

// The ghost has a last follow-up on the table in the first of these. In the second he's just given
// up on shift 2, and shift 3's runaway is on the table.
const ten_cases = "10-lower-taking_charge" + "-lower-stand".repeat(9)
const seven_cases = "11-lower-leaving_alone.fair_warning.appetite" + "-lower-stand".repeat(6)

test "the reckoning adds up the night, and heaps its wreckage in order" {
  tab = open_after_five_cases()
  expect tab.texts(css(".progress")) == ["Shift 2 of 3 · Case 6"]
  clock_off(tab)

  // That's 1 + 1 + 6 + 6 + 3 things. Promises decide three of the choices, and number only one.
  expect tab.texts(css(".tally dd")) == ["17", "2", "1", "1"]
  expect tab.texts(css(".verdict h2")) == ["The Reasonable Oath-Keeper"]
  expect tab.has_text(css(".remark"), "condemns 1 of your own 5 choices")
  expect tab.count(css(".layer")) == 5 and tab.count(css(".layer [data-thing=accordion]")) == 12
  expect tab.count(css(".layer:nth-of-type(5) [data-thing=gnome]")) == 3
  expect tab.texts(css(".clause h3")) == ["Article I", "Exception 1"]
}

test "a player can think better of clocking off, and can't do it with a wreck unexplained" {
  expect not open_game().is_visible("Clock off")
  tab = open_at_promised_lunch()
  tab.click("Clock off")
  tab.click("Keep working")
  flatten(tab, "upper")
  expect tab.is_disabled("Clock off")
}

test "someone who never touches the lever gets through twelve cases, and then works another night" {
  tab = open_game()
  flatten(tab, "lower")
  give(tab, ["Leaving things alone"])
  for number in 2..=12 {
    expect tab.texts(css(".progress")) == ["Shift {(number + 3) / 4} of 3 · Case {number}"]
    tab.click(css(".actions .primary"))
    wait(3s)
    tab.click("Accept the result")
  }

  expect tab.texts(css(".verdict h2")) == ["The Unbending Bystander"]
  expect tab.has_text(css(".remark"), "condemns nothing")

  work_another_night(tab)
  expect tab.texts(css(".load h2")) == ["Your three cheeses", "The foreman's teapot"]
  expect tab.count(css(".clause")) == 0 and tab.count(css("summary")) == 0
}

test "when the ghost gives up in the last shift, dawn comes early, and that's a finished night" {
  tab = open_saved(ten_cases)
  expect tab.texts(css(".progress")) == ["Shift 3 of 3 · Case 11"]
  flatten(tab, "lower")
  tab.click("Accept the result")

  // That's 1 + 1 + 6 + 6, then 1 + 6 + 6 + 6, and then 2 + 6 + 6 things.
  expect tab.texts(css(".tally dd")) == ["47", "9", "0", "1"]
  expect tab.has_text(css(".remark"), "condemns 1 of your own 11 choices")
  expect tab.count(css(".layer")) == 11 and tab.count(css("summary")) == 11

  friend = open_tab("/?night={ten_cases}-lower-stand", browser: "friend")
  expect friend.texts(css("summary")) == tab.texts(css("summary"))

  work_another_night(tab)
  expect save_in(tab) == "11"
}

test "the ghost says that he gave up, beside his last word, and says it to a friend too" {
  tab = open_saved(ten_cases)
  flatten(tab, "lower")
  tab.click("Accept the result")

  for reader in [tab, open_tab("/?night={copy_link(tab)}", browser: "friend")] {
    expect reader.texts(css(".verdict h2")) == ["The Wayward Meddler"]
    expect reader.texts(css(".remark")) == [
      giving_up,
      "“Your finished code condemns 1 of your own 11 choices. I shall treasure that.”",
    ]
  }
}

// How many cases and things the last screen shows, and whether it says that the ghost gave up.
fn summing_up(tab: BrowserTab) -> (Int, Text, Bool) {
  (tab.count(css("summary")), tab.texts(css(".tally dd"))[0], tab.is_visible(giving_up))
}

test "the ghost says that he gave up when he finds no follow-up at all in the last shift" {
  expect summing_up(open_saved("{seven_cases}-lower-stand")) == (8, "54", true)
}

test "the ghost doesn't say that he gave up when the player clocks off, even in the last shift" {
  (saved, cases, things) = each((ten_cases, 10, "41"), (seven_cases, 7, "52"))
  tab = open_saved(saved)
  clock_off(tab)
  expect summing_up(tab) == (cases, things, false)
}

test "the ghost doesn't say at dawn that he gave up, if that was only in an earlier shift" {
  tab = open_saved("{seven_cases}-upper-promises" + "-lower-stand".repeat(3))
  expect summing_up(tab) == (11, "59", false)
}

test "with a rival, the last screen keeps its totals and shows both codes" {
  tab = open_disputing(accountant, bandmaster)
  expect summing_up(tab) == (2, "2", false)
  expect tab.texts(css(".whose")) == ["Your code", "Your rival's code"]
  expect tab.texts(css(".codex h2"))
    == ["The Code of the Unbending Accountant", "The Reasonable Bandmaster"]
  expect tab.texts(css(".codex:not(.rival) .clause p"))
    == ["Spare the load that outnumbers the other."]
  expect tab.texts(css(".rival .clause")) == [
    "Article I Spare the load that can be played.",
    "Exception 1 Above that, spare the load that can't be replaced.",
  ]
  expect tab.texts(css(".score")) == ["Your rival's code condemns 0 of your 2 choices."]
}

test "the wrecks that the rival condemns are marked and counted, for a friend too" {
  tab = open_disputing(meddler, "0-upper-number-off")
  for reader in [tab, open_tab("/?night={copy_link(tab)}", browser: "friend")] {
    expect marked_wrecks(reader, ".reproach") == [3, 4, 6, 7, 8, 10, 11]
    expect reader.texts(css(".score")) == ["Your rival's code condemns 7 of your 11 choices."]
    expect reader.texts(css(".rival .clause p")) == ["Spare the load that outnumbers the other."]
  }
}

test "without a rival, nothing on the last screen speaks of one" {
  expect not open_saved(accountant).screen().lower_ascii().contains("rival")
}
