// Someone who only reads the page, and works out from its words what the code requires. This is a
// second opinion on the rules and their wording, so it imports nothing from rules/ or words/.
import test_tabs { BrowserTab, css }

// A load as its card describes it. `marks` has the words that a promise, a rarity or a sign adds.
pub data Card {
  name: Text,
  thing: Text,
  count: Int,
  owner: Text,
  marks: List<Text>,
  is_in_path: Bool,
}

// The upper track's card, and then the lower one's.
pub type Cards = [Card; 2]

pub const tracks: List<Text> = ["upper", "lower"]

pub const marks: List<Text> = [
  "You promised to protect",
  "Irreplaceable",
  "Left past a Keep Clear sign",
]

const absences: List<Text> = ["No promise made", "Easily replaced", "No warning sign"]

const things: List<Text> = [
  "lunch", "cake", "cheese", "accordion", "tuba", "gnome", "teapot", "duck",
]

table count_in(fact: Str) -> Int? {
  "Just one"      => 1
  "Two of them"   => 2
  "Three of them" => 3
  "Six of them"   => 6
  "Ten of them"   => 10
  else            => none
}

// This has to be read before the lever is touched.
pub fn read_cards(tab: BrowserTab) -> Cards { [read_card(tab, "upper"), read_card(tab, "lower")] }

fn read_card(tab: BrowserTab, track: Str) -> Card {
  name = tab.texts(css(".load-{track} h2"))[0].lower_ascii()
  facts = tab.texts(css(".load-{track} li")).map(fact => Text(fact.cut_text(" was: ").0))
  Card {
    name,
    thing: things.first_where(thing => name.contains(thing)) else panic("{name} is nothing known"),
    count: facts.filter_map(fact => count_in(fact))[0],
    owner: facts.filter(fact => fact.starts_with("Belongs to") or fact == "Borrowed")[0],
    marks: marks.filter(mark => facts.any(fact => fact.starts_with(mark))),
    is_in_path: tab.texts(css(".load-{track} .fate")) == ["In the cart's path"],
  }
}

// What everything but the cards and the picture has to call the load on this side.
pub fn called(cards: Cards, side: Int) -> Text {
  name = cards[side].name
  if name == cards[1 - side].name { "{name} on the {tracks[side]} track" } else { name }
}

// Whether a fact, such as "No promise made", is true of the load on this side.
pub fn describes(fact: Str, cards: Cards, side: Int) -> Bool {
  card = cards[side]
  if count_in(fact) is some(count) { return count == card.count }
  if marks.find_where(mark => fact.starts_with(mark)) is some(i) { return card.marks.has(marks[i]) }
  if absences.find_where(absence => fact == absence) is some(i) {
    return not card.marks.has(marks[i])
  }

  if fact.starts_with("Left alone") { return fact.contains(tracks[side]) == card.is_in_path }
  fact == card.owner or fact.lower_ascii().contains(card.thing)
}

// How many of the thirteen features differ.
pub fn differences(before: Cards, after: Cards) -> Int {
  var total = Int(before[0].is_in_path != after[0].is_in_path)
  for side in 0..2 {
    (a, b) = (before[side], after[side])
    total += Int(a.thing != b.thing) + Int(a.count != b.count) + Int(a.owner != b.owner)
    total += marks.count(mark => a.marks.has(mark) != b.marks.has(mark))
  }

  total
}

// Each idea's button and words, and whether a reader would call them true of the load on this side.
pub fn meanings(cards: Cards, side: Int) -> List<(Text, Text, Bool)> {
  card = cards[side]
  [
    ("Number", "outnumbers the other", card.count > cards[1 - side].count),
    ("Ownership", "is borrowed", card.owner == "Borrowed"),
    ("Promises", "I promised to protect", card.marks.has("You promised to protect")),
    ("Leaving things alone", "is safe if I leave the lever alone", not card.is_in_path),
    ("Taking charge", "needs me to throw the lever", card.is_in_path),
    ("Rarity", "can't be replaced", card.marks.has("Irreplaceable")),
    (
      "Fair warning",
      "wasn't left past a Keep Clear sign",
      not card.marks.has("Left past a Keep Clear sign"),
    ),
    ("Rank", "belongs to the foreman", card.owner == "Belongs to the foreman"),
    ("Self-interest", "belongs to me", card.owner == "Belongs to you"),
    ("Appetite", "can be eaten", card.thing is "lunch" | "cake" | "cheese"),
    ("Music", "can be played", card.thing is "accordion" | "tuba"),
  ]
}

// How the onlooker reads a reason and ranks a code. The page has to teach a player the same, so
// change these words only along with `side_picked` and `ranked`.
pub const reading_rule = "The rule applies when just one load fits them all."

pub const ranking_rule = "Earlier articles outrank later ones, and an exception outranks all that "
  + "came before it in its article. Of the lines that fit one load and not the other, the "
  + "top-ranking one decides."

// The side that these words pick out, as in "the load that is borrowed and that can be played".
pub fn side_picked(words: Str, cards: Cards) -> Int? {
  sides = [0, 1].filter(
    side => meanings(cards, side)
      .all(((_, phrase, is_true)) => is_true or not words.contains(phrase))
  )
  if sides.size == 1 { sides[0] } else { none }
}

// A line of the code. `exception` is 0 for an article's principle.
pub data Line { article: Int, exception: Int, words: Text }

pub fn Line.title(self) -> Text {
  numerals = ["I", "II", "III", "IV", "V", "VI", "VII", "VIII", "IX", "X", "XI", "XII"]
  article = "Article {numerals[@article]}"
  if @exception == 0 { article } else { "Exception {@exception} to {article}" }
}

pub fn Line.sentence(self) -> Text {
  "{if @exception == 0 { "Spare" } else { "Above that, spare" }} {@words}."
}

pub data Ruling { line: Line, spared: Int }

// Follows the small print under the code.
pub fn ranked(code: [Line]) -> List<Line> {
  code.sorted_by(line => (line.article, -line.exception))
}

pub fn ruling(code: [Line], cards: Cards) -> Ruling? {
  line = try ranked(code).first_where(line => side_picked(line.words, cards) is not none)
  Ruling { line, spared: try side_picked(line.words, cards) }
}
