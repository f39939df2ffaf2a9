import test_tabs { css }
import ./playing { flatten, open_game }

with test_tabs

test "sound is off at first, stays on once it's chosen, and doesn't hold up the crash" {
  tab = open_game()
  expect tab.attribute("Sound", "aria-pressed") == "false"
  tab.click("Sound")
  tab.reload()
  expect tab.attribute("Sound", "aria-pressed") == "true"
  flatten(tab, "lower")
  expect tab.is_visible("Write it in my code") and tab.texts(css(".crash")) == ["HWAAANK!"]
}
