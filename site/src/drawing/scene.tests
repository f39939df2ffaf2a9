import test_tabs { BoundingBox, BrowserTab, css }
import ../playing { flatten, open_game, open_saved, resume }

with test_tabs

fn holds_middle(ring: BoundingBox, prop: BoundingBox) -> Bool {
  ring.x < prop.x + prop.width / 2.0 < ring.x + ring.width
    and ring.y < prop.y + prop.height / 2.0 < ring.y + ring.height
}

// As the browser has laid them out, each of these props has a ring to itself, and there's no other.
fn rings_just(tab: BrowserTab, props: [Str]) -> Bool {
  rings = tab.bounding_boxes(css(".mark"))
  boxes = props.map(prop => tab.bounding_box(css(prop)))
  boxes.all(box => rings.count(ring => holds_middle(ring, box)) == 1)
    and rings.all(ring => boxes.count(box => holds_middle(ring, box)) == 1)
}

test "each of the thirteen features is ringed where it's drawn" {
  set_time_limit(120s)
  nights: List<(Text, Text)> = [
    ("2-upper-music-lower-stand-upper-stand", ".cargo-upper .squashable"),
    ("15-upper-number", ".cargo-upper .squashable"),
    ("1-upper-rank-upper-stand-lower-stand", ".cargo-upper .owner"),
    ("1-upper-rank", ".cargo-upper .promise"),
    ("0-upper-music-upper-stand", ".cargo-upper .rosette"),
    ("1-lower-number-lower-stand", ".cargo-upper .keep-clear"),
    ("15-lower-rank-upper-number.appetite", ".cargo-lower .squashable"),
    ("4-upper-rank-lower-music", ".cargo-lower .squashable"),
    ("0-lower-rank-lower-stand-upper-stand", ".cargo-lower .owner"),
    ("0-lower-rank", ".cargo-lower .promise"),
    ("0-lower-rank-lower-stand", ".cargo-lower .rosette"),
    ("1-upper-rank-lower-stand", ".cargo-lower .keep-clear"),
    ("0-upper-taking_charge", ".arrow"),
  ]

  tab = open_game()
  for (saved, prop) in nights {
    resume(tab, saved)
    expect rings_just(tab, [prop])
  }
}

test "two changes are both ringed, named and counted, and both are kept in the wreckage" {
  tab = open_saved("15-upper-number.appetite")
  expect rings_just(tab, [".cargo-upper .promise", ".cargo-upper .rosette"])
  expect tab.has_text(css(".charge"), "I've taken case 1 and changed two things.")
  changes: List<Text> = [
    "You promised to protect it was: No promise made",
    "Irreplaceable: the mold was broken was: Easily replaced",
  ]
  expect tab.texts(css(".load-upper .changed")) == changes and tab.count(css(".load .changed")) == 2

  flatten(tab, "upper")
  tab.click("Accept the result")
  tab.click(css("li:nth-child(2) summary"))
  expect tab.texts(css("li:nth-child(2) .report .changed")) == changes
}

test "changes on different tracks, or to a load and the points, are each ringed" {
  both = open_saved("7-upper-leaving_alone.rarity.fair_warning-upper-stand-upper-stand")
  expect rings_just(both, [".cargo-upper .owner", ".cargo-lower .owner"])
  expect both.count(css(".load-upper .changed")) == 1
    and both.count(css(".load-lower .changed")) == 1

  points =
    open_saved("15-lower-leaving_alone-lower-leaving_alone.fair_warning-upper-number.taking_charge")
  expect rings_just(points, [".cargo-upper .squashable", ".arrow"])
  expect points.texts(css(".load .changed")) == [
    "Ten of them was: Just one",
    "Left alone, the cart takes the upper track was: Left alone, the cart takes the lower track",
  ]
}

test "three changes, which are the most that the ghost makes, are all ringed, named and counted" {
  tab = open_saved(
    "17-lower-leaving_alone.music-lower-stand-lower-stand-lower-stand"
      + "-lower-promises.rank.appetite-upper-stand-lower-stand"
  )
  expect rings_just(tab, [
    ".cargo-upper .squashable",
    ".cargo-upper .owner",
    ".cargo-upper .promise",
  ])
  expect tab.has_text(css(".charge"), "I've taken case 7 and changed three things.")
  expect tab.texts(css(".load .changed")) == [
    "Wedding cakes was: Accordions",
    "Belongs to the foreman was: Belongs to nobody",
    "You promised to protect them was: No promise made",
  ]
}
