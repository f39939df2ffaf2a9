// Hearings, as they're played on the page.
import test_tabs { BrowserTab, css, open_tab, wait }
import ./playing {
  clock_off, copy_link, dispute, flatten, give, marked_wrecks, open_disputing, open_game,
  open_saved, remark, resume, save_elsewhere, save_in,
}
import ./rules/samples {
  accountant, accountant_with_rival, bandmaster, meddler, wayward_accountant,
}

with test_tabs

fn open_hearing(saved: Str, link: Str) -> BrowserTab {
  tab = open_disputing(saved, link)
  tab.click("Begin the hearing")
  tab
}

fn hold_firm(tab: BrowserTab, track: Str) {
  flatten(tab, track)
  tab.click("Accept the result")
}

// The accountant's hearing against the bandmaster, as it was begun under the original procedure.
const original_hearing =
  "0-vs-reasonable-music-spare-music-but-rarity-upper-number-upper-stand-off-hearing-416f93f8"

// The accountant has flattened the irreplaceable lunch, and now there are ten lunches.
fn original_hearing_at_second_dispute() -> BrowserTab {
  tab = open_saved(original_hearing)
  hold_firm(tab, "upper")
  tab
}

fn original_hearing_at_third_dispute() -> BrowserTab {
  tab = original_hearing_at_second_dispute()
  flatten(tab, "upper")
  tab.click("Add the exception")
  tab
}

fn cases_and_things(tab: BrowserTab) -> (Int, Text) {
  (tab.count(css("summary")), tab.texts(css(".tally dd"))[0])
}

fn says(tab: BrowserTab, words: Str) -> Bool { tab.screen().contains(words) }

test "a dispute is marked, and both codes are quoted and on show before the choice" {
  tab = open_saved(original_hearing)
  expect tab.texts(css(".progress")) == ["The hearing · Case 3"]
  expect tab.texts(css(".charge")) == [
    "I've taken case 2 and changed one thing. Your Article I says to spare the load that outnumbers "
      + "the other, so it spares six borrowed accordions. Your rival's Exception 1 to Article I says "
      + "to spare the load that can't be replaced, so it spares the foreman's lunch.",
  ]
  expect tab.texts(css(".load ins")) == ["Irreplaceable: the recipe died with Granny"]
  expect tab.count(css(".mark")) == 1 and tab.count(css(".cargo-upper .promise")) == 1
  expect tab.texts(css(".codex h2")) == ["Your code", "The Reasonable Bandmaster"]
  expect tab.texts(css(".cited h3")) == ["Article I", "Exception 1"]

  flatten(tab, "upper")
  expect not says(tab, "Contradiction") and tab.has_text(css(".opinion"), "objects")
  tab.click("Add a further reason")
  expect tab.count(css(".idea[aria-pressed=true]")) == 0

  tab.click("Just accept it")
  expect tab.texts(css(".progress")) == ["The hearing · Case 4"]
  expect tab.texts(css(".charge")) == [
    "I've taken case 1 and changed one thing. Your Article I says to spare the load that outnumbers "
      + "the other, so it spares the foreman's ten lunches. Your rival's Article I says to spare the "
      + "load that can be played, so it spares six borrowed accordions.",
  ]
}

test "giving way is a contradiction, with the rival's reason ready picked, even after a reload" {
  tab = original_hearing_at_second_dispute()
  flatten(tab, "upper")
  if each(false, true) { tab.reload() }
  expect tab.texts(css(".charge"))[0].starts_with("Contradiction! Article I says")
  expect tab.texts(css(".idea[aria-pressed=true] strong")) == ["Music"]
  expect tab.texts(css(".sentence")) == ["Above that, spare the load that can be played."]
  expect tab.is_visible("That's your rival's reason. You may pick another.")

  give(tab, ["Music", "Ownership"])
  expect tab.texts(css(".codex:not(.rival) .exception p"))
    == ["Above that, spare the load that is borrowed."]
}

test "an exception changes the next dispute, which is the same after a reload and in another tab" {
  tab = original_hearing_at_third_dispute()
  expect tab.texts(css(".charge")) == [
    "I've taken case 3, which your rival's Exception 1 to Article I condemns, and changed one thing. "
      + "Your Exception 1 to Article I says to spare the load "
      + "that can be played, so it spares six borrowed accordions. Your rival's Exception 1 to "
      + "Article I says to spare the load that can't be replaced, so it spares the foreman's ten lunches.",
  ]

  before = tab.screen()
  tab.reload()
  expect tab.screen() == before and open_tab("/").screen() == before
}

test "three disputes end the hearing and count in the night, and the link shows the same" {
  tab = original_hearing_at_third_dispute()
  hold_firm(tab, "upper")
  for reader in [tab, open_tab("/?night={copy_link(tab)}", browser: "friend")] {
    expect reader.count(css("summary")) == 5
    expect reader.texts(css(".tally dd")) == ["23", "3", "1", "0"]
    expect reader.texts(css(".verdict h2")) == ["The Reasonable Bandmaster"]
    expect reader.texts(css(".score p")) == [
      "Your rival's code condemns 2 of your 5 choices.",
      "In the hearing, you held firm twice and gave way once.",
    ]
    expect marked_wrecks(reader, ".reproach") == [3, 5] and reader.count(css(".rival .clause")) == 2
    expect not says(reader, "could find no") and not reader.is_visible("Begin the hearing")
  }
}

test "after a lapse, the ghost says that he could find no further dispute" {
  tab = original_hearing_at_second_dispute()
  flatten(tab, "upper")
  tab.click("Admit a lapse")
  expect says(tab, "I could find no further dispute") and cases_and_things(tab) == (4, "13")
  expect says(tab, "you held firm once and gave way once.")
  expect marked_wrecks(tab, ".regret") == [4] and marked_wrecks(tab, ".reproach") == [3]
}

test "clocking off ends the hearing for good, and isn't put down to the ghost" {
  tab = original_hearing_at_second_dispute()
  tab.click("Clock off")
  expect tab.has_text(css("dialog"), "That ends the hearing")
  tab.click("End the night")
  expect cases_and_things(tab) == (3, "3") and says(tab, "you held firm once and never gave way.")
  expect not says(tab, "could find no") and not tab.is_visible("Begin the hearing")
}

test "the ghost has a new goad for each of a hearing's three disputes" {
  tab = open_hearing(accountant, bandmaster)
  expect says(tab, "I've taken case 1 and changed")
  expect remark(tab) == "Order in the tunnel! Will you hold firm, or give way?"
  hold_firm(tab, "upper")
  expect says(tab, "I've taken case 1 and changed")
  expect remark(tab) == "One of you is wrong, and I don't much mind which."

  expect tab.texts(css(".load-upper h2")) == ["The foreman's ten lunches"]
  flatten(tab, "upper")
  tab.click("Add the exception")
  expect tab.is_visible("The hearing · Case 5")
  expect tab.texts(css(".charge"))[0]
    .starts_with("I've taken case 3, which your rival's Exception 1 to Article I condemns,")
  expect remark(tab) == "Last chance to stay friends."
}

test "a dispute may take two changes, and both are marked" {
  tab = open_hearing("0-upper-music-off", "0-upper-ownership-off")
  expect tab.count(css(".mark")) == 2 and says(tab, "I've taken case 1 and changed two things.")
  expect tab.texts(css(".load-upper ins")) is ["Accordion" | "Tuba"]
  expect tab.texts(css(".load-lower ins")) is ["Lunches" | "Wedding cakes" | "Cheeses"]
}

test "the ghost starts from a wreck that the rival condemns and says so, and the wreckage marks it" {
  tab = open_hearing(wayward_accountant, bandmaster)
  expect tab.is_visible("The hearing · Case 3") and tab.count(css(".cargo-upper .promise")) == 1
  expect tab.texts(css(".load ins")) == ["Ten of them"] and tab.count(css(".mark")) == 1
  expect tab.texts(css(".charge")) == [
    "I've taken case 2, which your rival's Article I condemns, and changed one thing. Your Article I "
      + "says to spare the load that outnumbers the other, so it spares the foreman's ten lunches. Your "
      + "rival's Article I says to spare the load that can be played, so it spares six borrowed accordions.",
  ]
  expect tab.texts(css(".reproach")) == ["Your rival's code condemns this, by Article I"]
  expect marked_wrecks(tab, ".reproach") == [2]

  flatten(tab, "lower")
  expect marked_wrecks(tab, ".reproach") == [2]
}

test "the ghost names the line that condemns the wreck, even if another decides the dispute" {
  tab = open_hearing(wayward_accountant, bandmaster)
  hold_firm(tab, "lower")
  expect tab.is_visible("The hearing · Case 4") and tab.count(css(".mark")) == 1
  expect tab.texts(css(".load-lower ins")) is [fact] and fact.starts_with("Irreplaceable")
  expect tab.texts(css(".charge")) == [
    "I've taken case 3, which your rival's Article I condemns, and changed one thing. Your Article I "
      + "says to spare the load that outnumbers the other, so it spares the foreman's ten lunches. Your "
      + "rival's Exception 1 to Article I says to spare the load that can't be replaced, so it spares "
      + "six borrowed accordions.",
  ]
  before = tab.screen()
  tab.reload()
  expect tab.screen() == before and marked_wrecks(tab, ".reproach") == [2, 3]

  hold_firm(tab, "lower")
  for reader in [tab, open_tab("/?night={copy_link(tab)}", browser: "friend")] {
    expect says(reader, "I could find no further dispute") and cases_and_things(reader) == (4, "19")
    expect says(reader, "you held firm twice and never gave way.")
    expect marked_wrecks(reader, ".reproach") == [2, 3, 4]
  }
}

test "a condemned wreck beats a later case, but only in the hearing" {
  tab = open_hearing(wayward_accountant, "0-lower-rank-off")
  expect tab.is_visible("The hearing · Case 3") and marked_wrecks(tab, ".reproach") == [1]
  expect says(
    tab,
    "I've taken case 1, which your rival's Article I condemns, and changed one thing.",
  )

  resume(tab, "0-upper-number-lower-stand")
  dispute(tab, "0-lower-rank-off")
  expect tab.is_visible("Shift 1 of 3 · Case 3")
    and tab.texts(css(".load-upper h2")) == ["The foreman's lunch"]
  expect tab.count(css(".cargo-upper .promise")) == 1
    and tab.count(css(".cargo-upper .rosette")) == 1
  expect tab.count(css(".reproach")) == 0 and not says(tab, "rival's")
}

// A dispute from wreck 3 would take two changes.
test "the fewest changes beat a condemned wreck, and the ghost calls no other wreck condemned" {
  tab = open_hearing("0-upper-music-upper-stand-lower-stand-off", "0-upper-number-off")
  expect marked_wrecks(tab, ".reproach") == [3]
  expect says(tab, "I've taken case 2 and changed one thing.")
    and not tab.has_text(css(".speech"), "condemn")
}

test "a hearing doesn't bring back the case that was clocked off from, even in an old save" {
  tab = open_disputing(accountant, bandmaster)
  if each(false, true) { resume(tab, accountant_with_rival) }
  tab.click("Begin the hearing")
  expect tab.is_visible("The hearing · Case 3") and tab.count(css("summary")) == 2
  expect says(tab, "I've taken case 1 and changed one thing.") and not says(tab, "condemns")
  expect tab.texts(css(".load-upper ins")) == ["Irreplaceable: the recipe died with Granny"]
  expect tab.count(css(".mark")) == 1 and tab.count(css(".scene .promise")) == 0
}

test "the ghost makes a further change rather than bring back the case that was clocked off from" {
  tab = open_hearing("0-upper-number-off", "0-upper-number-lower-promises-off")
  expect tab.is_visible("The hearing · Case 2")
    and says(tab, "I've taken case 1 and changed two things.")
  expect tab.count(css(".mark")) == 2 and tab.count(css(".load ins")) == 2
  expect tab.texts(css(".load-upper ins")).any(fact => fact.starts_with("You promised to protect"))
}

const first_runaway: List<Text> = ["The foreman's lunch", "Six borrowed accordions"]

test "a hearing doesn't bring back the replaced case, whether it was looked at or not" {
  tab = if each(true, false) { open_game() } else { open_tab("/?night=15-upper-number-off") }
  dispute(tab, "15-upper-number-off")
  flatten(tab, "upper")
  give(tab, ["Appetite"])
  expect tab.texts(css(".load h2")).has("The foreman's ten garden gnomes")

  clock_off(tab)
  tab.click("Begin the hearing")
  expect tab.texts(css(".load h2")) != first_runaway
  expect says(tab, "I've taken case 1") and says(tab, "and changed two things.")
  expect tab.count(css(".mark")) == 2 and tab.count(css(".load ins")) == 2
  before = tab.screen()
  tab.reload()
  expect tab.screen() == before and tab.count(css("summary")) == 1

  hold_firm(tab, "lower")
  friend = open_tab("/?night={copy_link(tab)}", browser: "friend")
  for reader in [tab, friend] {
    reader.click(css(".wreckage > ol > li:nth-child(2) summary"))
  }

  expect friend.texts(css(".wreckage")) == tab.texts(css(".wreckage"))
}

test "starting afresh replaces no case, so a hearing may present the one that was on the table" {
  tab = open_game()
  dispute(tab, "0-lower-rank-off")
  expect tab.texts(css(".load h2")) == first_runaway
  dispute(tab, "15-upper-number-off")
  tab.click("Start the night")
  expect save_in(tab) == "15-vs-unbending-number-spare-number-48066aae"

  flatten(tab, "upper")
  give(tab, ["Appetite"])
  clock_off(tab)
  tab.click("Begin the hearing")
  expect tab.is_visible("The hearing · Case 2") and tab.texts(css(".load h2")) == first_runaway
}

test "an old save with a rival and no former number keeps its cases, even the replaced one" {
  tab = open_saved("15-vs-unbending-number-spare-number-upper-appetite-off-trial-14d2fb82")
  expect tab.is_visible("The hearing · Case 2") and tab.texts(css(".load h2")) == first_runaway
}

test "a hearing under the original procedure keeps its cases, in a save and in a link" {
  tab = open_saved(
    "0-vs-reasonable-music-spare-music-but-rarity-upper-number-lower-stand-off-hearing-c75d681f"
  )
  expect tab.is_visible("The hearing · Case 3")
    and tab.texts(css(".load-upper h2")) == ["The foreman's lunch"]
  expect tab.count(css(".cargo-upper .promise")) == 1
    and tab.count(css(".cargo-upper .rosette")) == 1

  tab.visit(
    "/?night=0-vs-reasonable-music-spare-music-but-rarity-upper-number-upper-stand-off"
      + "-hearing-upper-stand-upper-music-upper-stand-baec7734"
  )
  expect cases_and_things(tab) == (5, "23") and says(tab, "you held firm twice and gave way once.")
  third = ".wreckage > ol > li:nth-child(3)"
  tab.click(css("{third} summary"))
  expect tab.has_text(css("{third} .report"), "You promised to protect")
}

// Both loads of case 14 are "your two lunches".
const twins = "17-vs-wayward-ownership-spare-ownership-spare-music-spare-promises-lower-music-upper"
  + "-self_interest-lower-music-lower-ownership-lower-rank-lower-leaving_alone-upper-stand-lower-stand"
  + "-lower-stand-upper-appetite-lower-fair_warning.self_interest-lower-stand-trial-lower-stand-b62a954a"

test "two loads with the same name are told apart by their tracks, except on their cards" {
  (upper, lower) = ("your two lunches on the upper track", "your two lunches on the lower track")
  tab = open_saved(twins)
  expect tab.texts(css(".charge"))[0].ends_with(
    "Your Article IV says to spare the load that is safe if I leave the lever alone, so it spares {upper}. "
      + "Your rival's Article III says to spare the load that I promised to protect, so it spares {lower}."
  )
  expect tab.texts(css(".load h2")) == ["Your two lunches", "Your two lunches"]
  expect tab.attribute(css(".scene"), "aria-label")
    == "A mine railway, with {upper} and your two lunches on the lower"
  expect tab.is_visible("Flatten {lower}")

  tab.click("Throw the lever")
  tab.click("Flatten {upper}")
  wait(3s)
  charge = tab.texts(css(".charge"))[0]
  expect charge.starts_with("Contradiction!") and charge.ends_with("you flattened {upper}.")
  expect tab.has_text(css("legend"), "Why spare {lower}?")

  tab.click("Add the exception")
  expect tab.texts(css(".clause small")).has("Case 14, after flattening {upper}")
  expect tab.texts(css("summary strong"))[12..]
    == ["13. Two borrowed lunches", "14. Your two lunches on the upper track"]
  row = ".wreckage > ol > li:nth-child(14)"
  tab.click(css("{row} summary"))
  expect tab.texts(css("{row} .report p"))[1..] == ["Flattened: {upper}", "Spared: {lower}"]
}

test "a hearing against the same code ends at once" {
  tab = open_disputing("0-upper-number-off", "0-upper-number-off")
  tab.click("Take it as my rival")
  tab.click("Begin the hearing")
  expect says(tab, "I could find no dispute") and cases_and_things(tab) == (1, "1")
  expect says(tab, "you never held firm and never gave way.") and tab.is_focused(css(".verdict h2"))
  expect not says(tab, "I gave up") and not tab.is_visible("Begin the hearing")
}

test "the ghost owns up to giving up the last shift, however the hearing ends" {
  tab = open_hearing(meddler, "0-upper-number-off")
  is_played = each(true, false)
  if is_played {
    // The meddler's one article always says to throw the lever.
    hold_firm(tab, if tab.count(css(".load-upper.doomed")) == 1 { "lower" } else { "upper" })
  } else {
    clock_off(tab)
  }

  expect tab.count(css("summary")) == 11 + Int(is_played) and says(tab, "so I gave up")
  expect says(tab, "I could find no further dispute") == is_played
}

test "in a hearing, the same rival changes nothing, and another needs a yes" {
  tab = original_hearing_at_second_dispute()
  (before, saved) = (tab.screen(), save_in(tab))
  dispute(tab, bandmaster)
  expect tab.screen() == before

  dispute(tab, "1-upper-rank-off")
  tab.click("Cancel")
  expect save_in(tab) == saved
  tab.click("Dispute this code")
  tab.click("Start the night")
  expect tab.texts(css(".load h2")) == ["Your three cheeses", "The foreman's teapot"]
  expect tab.count(css(".clause")) == 0 and tab.is_visible("Rival: The Unbending Toady")
}

test "a friend who replies takes the code as it now stands, and not its rival's" {
  tab = original_hearing_at_third_dispute()
  hold_firm(tab, "upper")
  friend = open_tab("/", browser: "friend")
  resume(friend, "0-lower-rank-off")
  friend.visit("/?night={copy_link(tab)}")
  expect save_in(friend) == "0-lower-rank-off"

  friend.click("Dispute this code")
  expect friend.texts(css(".clause p")) == [
    "Spare the load that belongs to the foreman.",
    "Spare the load that outnumbers the other.",
    "Above that, spare the load that can be played.",
  ]
  expect friend.texts(css(".score p")) == ["Your rival's code condemns 1 of your 1 choice."]
  expect friend.texts(css(".reproach"))
    == ["Your rival's code condemns this, by Exception 1 to Article I"]
  expect friend.is_visible("Begin the hearing")
}

test "a friend isn't offered the hearing, and a link to one that's under way is refused" {
  tab = open_disputing(accountant, bandmaster)
  friend = open_tab("/?night={copy_link(tab)}", browser: "friend")
  expect friend.is_visible("Dispute this code") and not friend.is_visible("Begin the hearing")

  tab.click("Begin the hearing")
  friend.visit("/?night={save_in(tab)}")
  expect friend.is_visible("This link has been run over")
}

test "a tab that has missed the hearing doesn't begin another" {
  tab = original_hearing_at_second_dispute()
  saved = save_in(tab)
  resume(tab, accountant)
  dispute(tab, bandmaster)
  save_elsewhere(tab, saved, is_heard: false)
  tab.click("Begin the hearing")
  expect save_in(tab) == saved and tab.is_visible("The hearing · Case 4")
}

test "points that were set for the unplayed case aren't carried into a dispute from another tab" {
  tab = open_hearing(accountant, bandmaster)
  saved = save_in(tab)
  resume(tab, "0-upper-number-upper-stand")
  tab.click("Throw the lever")
  save_elsewhere(tab, saved)
  wait(1s)
  expect tab.is_visible("The hearing · Case 3") and tab.is_visible("Throw the lever")
}

test "a hearing and its last screen fit a narrow phone, with one code below the other" {
  tab = original_hearing_at_third_dispute()
  tab.resize(340, 700)
  expect not tab.overflows_horizontally(css("html"))
  hold_firm(tab, "upper")
  expect not tab.overflows_horizontally(css("html"))
  (mine, theirs) = (tab.bounding_box(css(".codex:not(.rival)")), tab.bounding_box(css(".rival")))
  expect mine.y + mine.height < theirs.y and theirs.width > 300.0
}

test "a double click on a friend's button doesn't begin the hearing as well" {
  tab = open_saved(accountant)
  tab.visit("/?night={bandmaster}")
  tab.double_click("Dispute this code")
  expect tab.is_visible("Begin the hearing")
}
