// What's been picked on the page, and not yet saved, never outlasts the night as it then stood.
import test_tabs { BrowserTab, css, wait }
import ../playing { open_saved, save_elsewhere, save_in }

with test_tabs

// These have the same number, and fall into groups with the same case. Within a group they differ
// only in the rival, the code, or what's been flattened.
const lookalikes: List<Text> = [
  "0",
  "0-upper",
  "0-lower",
  "0-vs-unbending-rank-spare-rank-e2af80b4",
  "0-vs-unbending-rank-spare-rank-upper-2d5e73a6",
  "0-vs-unbending-music-spare-music-upper-ba52bb21",
  "0-vs-unbending-music-spare-music-lower-da971f9e",
  "0-upper-number",
  "0-upper-number-upper",
  "0-upper-number-lower",
  "0-upper-number.music-upper",
  "0-vs-unbending-music-spare-music-upper-number-off-trial-upper-4376631c",
  "0-vs-unbending-music-spare-music-upper-number-off-trial-lower-23b3c7a3",
]

fn pick_something(tab: BrowserTab) {
  if tab.is_visible("Throw the lever") { return tab.click("Throw the lever") }
  if tab.is_visible("Add a further reason") { tab.click("Add a further reason") }
  tab.click(
    if tab.count(css(".lever.thrown")) == 1 { "Taking charge" } else { "Leaving things alone" }
  )
}

fn on_show(tab: BrowserTab) -> (Text, List<Text>) {
  (tab.screen(), tab.texts(css("[aria-pressed=true], button:disabled")))
}

test "however the page learns that the night has changed, it shows what a reload would" {
  set_time_limit(120s)
  (before, after, is_heard) = (each(lookalikes), each(lookalikes), each(true, false))
  if before == after { return }
  tab = open_saved(before)
  untouched = on_show(tab)
  pick_something(tab)
  expect on_show(tab) != untouched

  // A page that has missed the change learns of it when it next tries to save.
  save_elsewhere(tab, after, is_heard: is_heard)
  if not is_heard { tab.click(css(".actions .primary")) }
  wait(3s)
  shown = on_show(tab)
  tab.reload()
  expect shown == on_show(tab)
}

test "what's been picked stays if the same night is saved again" {
  tab = open_saved(each(lookalikes))
  pick_something(tab)
  picked = on_show(tab)
  save_elsewhere(tab, save_in(tab))
  wait(1s)
  expect on_show(tab) == picked
}

test "a button of the answer loses the focus when another tab changes the night" {
  tab = open_saved("0-upper")
  tab.click("Number")
  expect tab.is_focused("Number")
  save_elsewhere(tab, "0-vs-unbending-rank-spare-rank-upper-2d5e73a6")
  wait(1s)
  expect tab.is_visible("Rival: The Unbending Toady") and not tab.is_focused("Number")
}
