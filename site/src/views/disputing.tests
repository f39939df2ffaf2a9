import test_tabs { BrowserTab, css, open_tab, wait }
import ../playing {
  clock_off, copy_link, dispute, flatten, give, open_disputing, open_game, open_saved, resume,
  save_elsewhere, save_in, work_another_night,
}
import ../rules/samples { accountant, bandmaster, wayward_accountant }

with test_tabs

const toady = "1-upper-rank-off"
const toadys_runaway: List<Text> = ["Your three cheeses", "The foreman's teapot"]

fn is_asking(tab: BrowserTab) -> Bool { tab.is_visible("Start afresh?") }

test "a newcomer gets the rival's runaways, and hears its opinion only after the crash" {
  (track, stance) = each(("lower", "objects"), ("upper", "agrees"))
  tab = open_game()
  dispute(tab, toady)
  expect tab.texts(css(".load h2")) == toadys_runaway
  expect tab.texts(css(".opponent")) == ["Rival: The Unbending Toady"]
  expect tab.count(css(".opinion")) == 0 and not tab.screen().contains("Article")

  tab.click(css(".load-{track}"))
  tab.click(css(".actions .primary"))
  wait(300ms)
  expect tab.count(css(".opinion")) == 0
  wait(3s)
  expect tab.texts(css(".opinion")) == [
    "Your rival: Article I of The Unbending Toady {stance}: “Spare the load that belongs to the foreman.”",
  ]
  expect not tab.screen().contains("Contradiction")
}

test "the case on the table stays there if the rival's night opens with it too" {
  tab = open_game()
  before = tab.texts(css("main"))
  dispute(tab, "24-upper-number-off")
  expect tab.texts(css("main")) == before and tab.is_visible("Rival: The Unbending Accountant")
  expect tab.texts(css(".load h2")) == ["The foreman's lunch", "Six borrowed accordions"]
}

test "a night that's under way keeps its case, and a rival with nothing to say is silent" {
  tab = open_saved("1-upper-rank")
  before = tab.texts(css("main"))
  dispute(tab, "0-upper-music-off")
  expect tab.texts(css("main")) == before and tab.is_visible("Shift 1 of 3 · Case 2")

  flatten(tab, each("upper", "lower"))
  expect tab.texts(css(".opinion"))
    == ["Your rival: The code of The Unbending Bandmaster is silent about this case."]
}

test "a night keeps its number on taking a rival, even if its one crash isn't explained yet" {
  tab = open_disputing("0-upper", toady)
  expect tab.texts(css(".charge")) == ["So much for the foreman's lunch. Now tell me why."]
  expect tab.has_text(css(".opinion"), "Toady objects")
}

test "the rival outlasts a reload and is in every tab, but isn't in the next night" {
  other = open_saved("0-upper-number")
  tab = open_tab("/")
  dispute(tab, toady)
  tab.reload()
  for reader in [tab, other] { expect reader.is_visible("Rival: The Unbending Toady") }

  clock_off(tab)
  work_another_night(tab)
  expect save_in(tab) == "1" and other.count(css(".opponent")) == 0
}

test "taking the same rival again changes nothing, even from another night's link" {
  tab = open_game()
  dispute(tab, toady)
  saved = save_in(tab)
  dispute(tab, each(toady, "0-lower-rank-off"))
  expect not is_asking(tab) and save_in(tab) == saved
  expect tab.texts(css(".load h2")) == toadys_runaway
}

test "a different rival needs a yes, which starts their night's number afresh" {
  tab = open_disputing(each(accountant, "0"), bandmaster)
  saved = save_in(tab)
  dispute(tab, toady)
  expect tab.has_text(css("dialog"), "already has a different rival, The Reasonable Bandmaster.")
  tab.click("Cancel")
  expect save_in(tab) == saved and tab.is_visible("Dispute this code")

  tab.click("Dispute this code")
  tab.click("Start the night")
  expect tab.texts(css(".load h2")) == toadys_runaway and tab.is_visible("Shift 1 of 3 · Case 1")
  expect tab.count(css(".clause")) == 0 and tab.is_visible("Rival: The Unbending Toady")
}

test "the same code is another rival under another nickname, and the same one under the same" {
  tab = open_disputing("0-lower-rank", "0-upper-number-off")
  dispute(tab, wayward_accountant)
  expect is_asking(tab)
  expect tab.has_text(
    css("dialog"),
    "Your night already has a different rival, The Unbending Accountant.",
  )
  tab.click("Cancel")

  dispute(tab, accountant)
  expect tab.count(css("dialog")) == 0 and tab.is_visible("Rival: The Unbending Accountant")
  expect save_in(tab) == "0-vs-unbending-number-spare-number-lower-rank-b94396a1"
}

test "a former number is in the night's link, and isn't carried into the next night" {
  tab = open_game()
  dispute(tab, "15-upper-number-off")
  flatten(tab, "upper")
  give(tab, ["Appetite"])
  clock_off(tab)
  expect copy_link(tab) == "15-was-0-vs-unbending-number-spare-number-upper-appetite-off-c631fbf3"
  work_another_night(tab)
  expect save_in(tab) == "16"
}

test "a rival only replaces an unreadable save after a yes, even if this tab hadn't heard of it" {
  tab = open_tab("/?night={bandmaster}")
  save_elsewhere(tab, "0-upper-luck", is_heard: each(true, false))
  tab.click("Dispute this code")
  expect tab.has_text(css("dialog"), "Your saved night can't be read.")
  tab.click("Cancel")
  expect save_in(tab) == "0-upper-luck"

  tab.click("Dispute this code")
  tab.click("Start the night")
  expect tab.is_visible("Rival: The Reasonable Bandmaster") and tab.count(css(".notice")) == 0
}

test "a tab that has missed a move gives the rival to the night as it now stands" {
  tab = open_tab("/?night={toady}")
  save_elsewhere(tab, "0-upper-number", is_heard: false)
  tab.click("Dispute this code")
  expect tab.is_visible("Shift 1 of 3 · Case 2") and tab.is_visible("Rival: The Unbending Toady")
}

test "a yes doesn't clear a night that another tab has saved since the question" {
  tab = open_disputing(accountant, bandmaster)
  dispute(tab, toady)
  save_elsewhere(tab, "0-upper-number", is_heard: each(true, false))
  wait(1s)
  tab.click("Start the night")
  expect save_in(tab) == "0-upper-number"
  expect tab.is_visible(asking.too_late) and tab.is_visible("Dispute this code")
}

test "a night that couldn't be saved is kept, and takes the rival all the same" {
  tab = open_tab("/?night={toady}")
  tab.click("Take the lever yourself")
  tab.set_storage_full(true)
  flatten(tab, "upper")
  give(tab, ["Number"])
  tab.back()
  tab.click("Dispute this code")
  expect tab.is_visible("Shift 1 of 3 · Case 2") and tab.is_visible("Rival: The Unbending Toady")
}

test "a damaged link can't be disputed" {
  expect not open_tab("/?night=0-upper-number").is_visible("Dispute this code")
}

const own_code_title = "Dispute your own code?"

test "a code that's the same as yours needs a yes, whoever's link it is, and a friend's doesn't" {
  tab = open_saved(wayward_accountant)
  for link in [wayward_accountant, "0-upper-number-off"] {
    dispute(tab, link)
    expect tab.is_visible(own_code_title)
    expect tab.has_text(css("dialog"), "This code is the same as yours")
    expect tab.has_text(css("dialog"), "a night has only one rival")
    tab.click("Cancel")
    expect save_in(tab) == wayward_accountant and tab.is_visible("Dispute this code")
    expect tab.texts(css(".notice"))
      == ["This is a friend's night at the switch, just as they saw it."]
  }

  dispute(tab, "0-lower-rank-off")
  expect tab.count(css("dialog")) == 0 and tab.texts(css(".rival h2")) == ["The Unbending Toady"]
}

test "a yes to your own code takes it as the rival, and keeps your night" {
  tab = open_saved(wayward_accountant)
  before = tab.texts(css("summary strong, .codex:not(.rival) .clause"))
  dispute(tab, wayward_accountant)
  tab.click("Take it as my rival")
  expect tab.texts(css(".rival h2")) == ["The Wayward Accountant"]
    and tab.count(css("summary")) == 2
  expect tab.texts(css("summary strong, .codex:not(.rival) .clause")) == before
}

test "a yes to your own code doesn't count once another tab has moved the night on" {
  tab = open_disputing(wayward_accountant, wayward_accountant)
  save_elsewhere(tab, "1-upper-rank", is_heard: each(true, false))
  wait(1s)
  tab.click("Take it as my rival")
  expect save_in(tab) == "1-upper-rank"
  expect tab.is_visible(asking.too_late) and tab.is_visible("Dispute this code")
}

test "your own code is judged by the night as it now stands, even if this tab hadn't heard" {
  tab = open_tab("/?night={wayward_accountant}")
  save_elsewhere(tab, wayward_accountant, is_heard: false)
  tab.click("Dispute this code")
  expect tab.is_visible(own_code_title)
}

test "a code needs no yes if a line differs from yours, even in its place, or it's already the rival" {
  tab = open_disputing(
    "0-upper-number-upper-music-off",
    each("0-upper-music-upper-number-off", "0-upper-number-off"),
  )
  expect tab.count(css("dialog")) == 0 and tab.is_visible("Begin the hearing")

  resume(tab, wayward_accountant)
  dispute(tab, wayward_accountant)
  tab.click("Take it as my rival")
  dispute(tab, wayward_accountant)
  expect tab.count(css("dialog")) == 0 and tab.is_visible("Begin the hearing")
}

test "your own code is taken with no question while the shifts are still on" {
  tab = open_disputing("0-upper-number-lower-stand", "0-upper-number-off")
  expect tab.count(css("dialog")) == 0 and tab.is_visible("Rival: The Unbending Accountant")
}
