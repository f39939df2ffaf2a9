import test_tabs { BoundingBox, BrowserTab, css }
import ../playing { open_game, open_saved, resume }
import ../rules/samples { meddler }
import ../words/speeches { Mood }

with test_tabs

const styles: [u8] = embed "../../styles/scene.css"

// A test's clock doesn't drive the ghost's bobbing, so he's measured at rest, and the other end is
// read from the style sheet. This is how far across and down he goes, in his own units.
fn bob() -> (F64, F64)? {
  sheet = styles.utf8_lossy()
  rest = try sheet.cut_text(`@keyframes hover { to { translate: `).1
  (across, down) = rest.cut_text("px } }\n").0.cut_text("px ")
  (try across.to_float(), try (try down).to_float())
}

fn number_in(tab: BrowserTab, selector: Str, attribute: Str) -> F64 {
  tab.attribute(css(selector), attribute)?.to_float() else panic("{selector} has no {attribute}")
}

// All that the ghost covers as he bobs, with his outline, which a bounding box leaves out.
fn haunt(tab: BrowserTab) -> BoundingBox {
  badge = ".apparition circle"
  scale = tab.bounding_box(css(badge)).width / (2.0 * number_in(tab, badge, "r"))
  outline = scale * number_in(tab, ".apparition", "stroke-width")
  (across, down) = bob() else panic("his bobbing is no longer a plain slide")
  still = tab.bounding_box(css(".apparition"))
  BoundingBox {
    x: still.x + scale * min(across, 0.0) - outline / 2.0,
    y: still.y + scale * min(down, 0.0) - outline / 2.0,
    width: still.width + scale * across.abs() + outline,
    height: still.height + scale * down.abs() + outline,
  }
}

fn expect_whole_ghost(tab: BrowserTab) {
  tab.set_reduced_motion(true)
  for width in [1280, 390] {
    tab.resize(width, 800)
    (ghost, picture) = (haunt(tab), tab.bounding_box(css("svg:has(.apparition)")))
    expect picture.y <= ghost.y and ghost.y + ghost.height <= picture.y + picture.height
    expect picture.x <= ghost.x and ghost.x + ghost.width <= picture.x + picture.width
  }
}

test "all of the ghost shows above the heap as he bobs, whether he sulks or gloats" {
  (saved, mood) = each(("0-upper-number-off", "sulky"), (meddler, "triumphant"))
  tab = open_saved(saved)
  expect tab.attribute(css(".heap .apparition"), "data-mood") == mood
  expect_whole_ghost(tab)
}

test "all of the ghost shows in every mood at the junction" {
  mood = each(Mood.all)
  tab = open_saved(match mood {
    :watchful => "0"
    :sly => "0-upper-number"
    :sulky => "0-upper-number-upper"
    :triumphant => "0-upper-number-lower"
  })

  expect tab.attribute(css(".scene .apparition"), "data-mood") == mood.name
  expect_whole_ghost(tab)
}

test "all of the ghost shows above a heap of any height" {
  set_time_limit(120s)
  tab = open_game()
  for cases in 1..=12 {
    ending: Str = if cases < 12 { "-off" } else { "" }
    resume(tab, "0-upper-number{"-upper-stand".repeat(cases - 1)}{ending}")
    expect tab.count(css(".layer")) == cases
    expect_whole_ghost(tab)
  }
}

const old_saves: [u8] = embed "../rules/old_saves.txt"

test "all of the ghost shows above the tallest heap, which has a hearing's three layers too" {
  tallest = old_saves.utf8_lossy().lines().first_where(line => line.words().list()[1] == "15")
    else panic("no save has fifteen cases")
  tab = open_saved(tallest.cut(' ').0)
  expect tab.count(css(".layer")) == 15
  expect_whole_ghost(tab)
}
