// Steps that the page tests share.
import test_tabs { BrowserTab, css, open_tab, wait }

// Frames are few, so that a whole night passes quickly.
pub fn open_game() -> BrowserTab {
  tab = open_tab("/")
  tab.set_frame_rate(4)
  tab
}

// This isn't taken from the game, so that the tests notice if old saves are no longer found.
pub const save_key = "switchman.logbook"

// Stores a save, such as "0-upper-number", as another tab would.
pub fn save_elsewhere(tab: BrowserTab, save: Str, is_heard: Bool = true) {
  tab.store(:local, save_key, "\"{save}\"", is_heard: is_heard)
}

// The save that's stored now, without the quotes that it has to be wrapped in.
pub fn save_in(tab: BrowserTab) -> Text {
  stored = tab.stored(:local, save_key) else panic("nothing is saved")
  stored.strip_prefix("\"")?.strip_suffix("\"") else panic("{stored} isn't in quotes")
}

// Carries on with a night that was saved.
pub fn resume(tab: BrowserTab, save: Str) {
  save_elsewhere(tab, save)
  tab.reload()
}

pub fn open_saved(save: Str) -> BrowserTab {
  tab = open_game()
  resume(tab, save)
  tab
}

pub fn flatten(tab: BrowserTab, track: Str) {
  tab.click(if track == "upper" { css(".load-upper") } else { css(".load-lower") })
  tab.click(css(".actions .primary"))
  wait(3s)
}

pub fn give(tab: BrowserTab, ideas: [Str]) {
  for idea in ideas { tab.click(css("[aria-label='{idea}']")) }
  tab.click(css(".draft .primary"))
}

pub fn clock_off(tab: BrowserTab) {
  tab.click("Clock off")
  tab.click("End the night")
}

pub fn work_another_night(tab: BrowserTab) {
  tab.click("Work another night")
  tab.click("Start the night")
}

// The lunch is flattened for the sake of number, and the ghost brings it back with a promise.
pub fn open_at_promised_lunch() -> BrowserTab {
  tab = open_game()
  flatten(tab, "upper")
  give(tab, ["Number"])
  tab
}

// Five cases, with every kind of outcome. What's flattened is a lunch, the promised lunch, six
// accordions twice over, and then three gnomes.
pub fn open_after_five_cases() -> BrowserTab {
  tab = open_at_promised_lunch()
  flatten(tab, "upper")
  tab.click("Accept the result")
  flatten(tab, "lower")
  tab.click("Admit a lapse")
  flatten(tab, "lower")
  give(tab, ["Promises"])
  flatten(tab, "lower")
  tab.click("Accept the result")
  tab
}

pub fn dispute(tab: BrowserTab, link: Str) {
  tab.visit("/?night={link}")
  tab.click("Dispute this code")
}

pub fn open_disputing(saved: Str, link: Str) -> BrowserTab {
  tab = open_saved(saved)
  dispute(tab, link)
  tab
}

// Copies the link to the tab's finished night, and gives the part that spells the night.
pub fn copy_link(tab: BrowserTab) -> Text {
  tab.click("Copy a link for a friend")
  (tab.copied() else "").cut_text("?night=").1 else panic("the link has no night")
}

// The teasing that ends the ghost's speech at the junction.
pub fn remark(tab: BrowserTab) -> Text { tab.texts(css(".speech .remark")).join(" ") }

// The numbers of the wrecks that have this mark.
pub fn marked_wrecks(tab: BrowserTab, mark: Str) -> List<Int> {
  tab.texts(css("summary:has({mark}) strong")).filter_map(text => text.cut('.').0.to_int())
}
