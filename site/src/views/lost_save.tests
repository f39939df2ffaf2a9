import test_tabs { css }
import ../playing { flatten, open_game, open_saved }

with test_tabs

const key = "switchman.logbook"

const notice = "Your saved night couldn't be read, so here's the first night again. "
  + "Playing will replace that save."

test "a save that can't be replayed is kept, with a notice, until a move replaces it" {
  tab = open_saved("0-upper-luck")
  expect tab.is_visible(notice) and tab.is_visible("Shift 1 of 3 · Case 1")
  expect tab.texts(css(".load h2")) == ["The foreman's lunch", "Six borrowed accordions"]
  tab.reload()
  expect tab.is_visible(notice) and tab.stored(:local, key) == `"0-upper-luck"`

  tab.visit("/?night=0-upper-number-off")
  expect tab.is_visible("The Unbending Accountant") and not tab.is_visible(notice)
  tab.click("Take the lever yourself")
  expect tab.is_visible(notice)

  flatten(tab, "upper")
  expect tab.stored(:local, key) == `"0-upper"` and not tab.is_visible(notice)
}

test "there's no notice on a first visit, or with a night that has only just begun" {
  expect not open_game().is_visible(notice)
  expect not open_saved("0").is_visible(notice)
}
