import test_tabs { css, open_tab, wait }
import ../playing {
  clock_off, copy_link, open_after_five_cases, open_at_promised_lunch, open_saved, save_elsewhere,
  save_in,
}
import ../rules/samples { accountant_with_rival }

with test_tabs

test "a friend who follows the link sees the same reckoning, and can then play their own night" {
  tab = open_after_five_cases()
  clock_off(tab)
  link = copy_link(tab)
  expect link
    == "0-alone-upper-number-upper-stand-lower-stand-lower-promises-lower-stand-off-14f71429"

  friend = open_tab("/?night={link}", browser: "friend")
  for part in [css(".verdict h2"), css(".tally dd"), css(".clause"), css("summary")] {
    expect friend.texts(part) == tab.texts(part)
  }

  friend.click("Take the lever yourself")
  expect friend.is_visible("Shift 1 of 3 · Case 1")
}

test "looking at a friend's night leaves your own as it was" {
  tab = open_at_promised_lunch()
  tab.visit("/?night=0-lower-rank-off")
  expect tab.texts(css(".verdict h2")) == ["The Unbending Toady"]
    and not tab.is_visible("Clock off")
  tab.click("Take the lever yourself")
  expect tab.is_visible("Shift 1 of 3 · Case 2")
}

test "a link that's damaged or cut short says so" {
  for text in ["0-upper-numb", "0-upper-number", "nonsense"] {
    expect open_tab("/?night={text}").is_visible("This link has been run over")
  }
}

test "a link with a rival says whose code can be disputed" {
  expect open_tab("/?night={accountant_with_rival}").texts(css(".notice")) == [
    "This is a friend's night at the switch, just as they saw it. "
      + "So “your code” is theirs, and that's the one you can dispute.",
  ]
}

test "a link with a former number opens with its own nickname and its rival's" {
  tab = open_tab("/?night=15-was-0-vs-unbending-rank-spare-rank-upper-number-off-c5242b73")
  expect tab.texts(css(".verdict h2")) == ["The Unbending Accountant"]
  expect tab.texts(css(".rival h2")) == ["The Unbending Toady"]
}

// All but the last have the right checksum.
test "a link that mixes spellings, or whose former number is no night's, has been run over" {
  link = each(
    "15-was-0-alone-upper-number-off-517eec7f",
    "0-alone-vs-unbending-rank-spare-rank-upper-number-off-ae24d208",
    "15-was-70000-vs-unbending-rank-spare-rank-upper-number-off-69c95589",
    "15-was-0-upper-number-off",
  )
  expect open_tab("/?night={link}").is_visible("This link has been run over")
}

// Cut at its dot, this is still a whole night, whose exception has lost an idea.
const long_night = "0-upper-number" + "-upper-stand".repeat(10) + "-upper-rarity.fair_warning"

test "a link with no rival is refused if it's cut in its last reason, but an old link still opens" {
  tab = open_saved(long_night)
  link = copy_link(tab)
  expect save_in(tab) == long_night
  for whole in [link, long_night] {
    tab.visit("/?night={whole}")
    expect tab.count(css("summary")) == 12
    expect tab.texts(css(".exception p")) == [
      "Above that, spare the load that can't be replaced and that wasn't left past a Keep Clear sign.",
    ]
  }

  for cut in [link.cut('.').0, link.cut_last('-').0, link[..link.size - 1], link[..1], ""] {
    tab.visit("/?night={cut}")
    expect tab.is_visible("This link has been run over")
  }
}

type RefusingCopier {}

RefusingCopier is Copier {
  fn write(self, _text: Str) -> Copier.write { :refused }
}

test "a link that the browser won't copy is shown, and never outlasts its night"
    with Copier = RefusingCopier {} {
  field = css(".uncopied input")
  tab = open_saved("0-upper-number-off")
  expect tab.count(field) == 0
  tab.click("Copy a link for a friend")
  expect tab.value(field) == "https://page.test/?night=0-alone-upper-number-off-8968fc6c"

  // The second of these has the same number as the night that it replaces.
  (saved, link, nickname) = each(
    ("1-upper-rank-off", "1-alone-upper-rank-off-bd0e1881", "The Unbending Toady"),
    ("0-lower-appetite-off", "0-alone-lower-appetite-off-13a91761", "The Unbending Gourmand"),
  )
  save_elsewhere(tab, saved)
  wait(1s)
  expect tab.texts(css(".verdict h2")) == [nickname]
  expect tab.count(field) == 0 or tab.value(field) == "https://page.test/?night={link}"

  tab.click("Copy a link for a friend")
  expect tab.value(field) == "https://page.test/?night={link}"
}
