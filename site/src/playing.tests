// Steps that the page tests share.
import test_tabs { BrowserTab, css, open_tab, wait }

// Frames are few, so that a whole night passes quickly.
pub fn open_game() -> BrowserTab {
  tab = open_tab("/")
  tab.set_frame_rate(4)
  tab
}

pub fn flatten(tab: BrowserTab, track: Str) {
  tab.click(if track == "upper" { css(".load-upper") } else { css(".load-lower") })
  tab.click(css(".actions .primary"))
  wait(3s)
}

pub fn give(tab: BrowserTab, ideas: [Str]) {
  for idea in ideas { tab.click(css("[aria-label='{idea}']")) }
  tab.click(css(".draft .primary"))
}

// The lunch is flattened for the sake of number, and the ghost brings it back with a promise.
pub fn open_at_promised_lunch() -> BrowserTab {
  tab = open_game()
  flatten(tab, "upper")
  give(tab, ["Number"])
  tab
}
