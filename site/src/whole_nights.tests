// Whole nights are played at random on the page, and the onlooker checks all that it says.
import random
import test_tabs { BrowserTab, css, wait }
import ./onlooker {
  Cards, Line, Ruling, called, describes, differences, marks, meanings, ranked, ranking_rule,
  read_cards, reading_rule, ruling, side_picked, tracks,
}
import ./playing { clock_off, copy_link, dispute, marked_wrecks, open_saved, resume }

with test_tabs

// `facts` has the lines of both cards, with their marks, and `source` is the case that the ghost
// named.
data Wreck { cards: Cards, facts: List<Text>, source: Int?, flattened: Int, lesson: Text }

// A friend's nickname and code, as the onlooker saw them made.
data Friend { nickname: Text, code: List<Line> }

// What the onlooker has written down so far. `heard` has the two reasons of each dispute.
data Notes {
  code: List<Line> = [],
  presented: List<Cards> = [],
  wrecks: List<Wreck> = [],
  rival: Friend? = none,
  heard: List<List<Text>> = [],
}

const own = ".codex:not(.rival)"

// The numbers of the cases in which the code says to spare what was flattened.
fn condemned(code: [Line], wrecks: [Wreck]) -> List<Int> {
  var numbers = List<Int>()
  for position, wreck in wrecks {
    if ruling(code, wreck.cards)?.spared == wreck.flattened { numbers.push(position + 1) }
  }

  numbers
}

table tag(owner: Str) -> Str {
  "Belongs to you"         => "YOURS"
  "Belongs to the foreman" => "FOREMAN'S"
  "Borrowed"               => "BORROWED"
  else                     => "STRAY"
}

fn check_picture(tab: BrowserTab, cards: Cards) {
  expect tab.attribute(css(".scene"), "aria-label")
    == "A mine railway, with {cards[0].name} on the upper track and {cards[1].name} on the lower"

  props = [".promise", ".rosette", ".keep-clear"]
  for side, card in cards {
    cargo = ".cargo-{tracks[side]}"
    expect tab.count(css("{cargo} [data-thing={card.thing}]")) == card.count
    expect tab.texts(css("{cargo} .owner")) == [tag(card.owner)]
    for i, prop in props {
      expect tab.count(css("{cargo} {prop}")) == Int(card.marks.has(marks[i]))
    }

    expect (tab.attribute(css(".route"), "data-track") == tracks[side]) == card.is_in_path
  }
}

// Each mark is on a real change, with the old and the new the right way round, and none is missing.
fn check_marks(tab: BrowserTab, before: Cards, after: Cards) {
  for side, track in tracks {
    for now in tab.texts(css(".load-{track} ins")) {
      expect describes(now, after, side) and not describes(now, before, side)
    }

    for was in tab.texts(css(".load-{track} del")) {
      expect describes(was, before, side) and not describes(was, after, side)
    }
  }

  for marked in [css(".mark"), css(".load ins"), css(".load del")] {
    expect tab.count(marked) == differences(before, after)
  }
}

fn named_source(tab: BrowserTab) -> Int? {
  rest = try tab.texts(css(".charge"))[0].strip_prefix("I've taken case ")
  rest.cut(' ').0.trim_suffix(",").to_int()
}

// In a hearing, the ghost has to say so if the rival condemns the case that he started from.
fn aside(tab: BrowserTab, notes: Notes, source: Int) -> Text {
  friend = notes.rival else return ""
  wreck = notes.wrecks[source - 1]
  Ruling { line, spared } = ruling(friend.code, wreck.cards) else return ""
  if not is_in_hearing(tab) or spared != wreck.flattened { return "" }
  ", which your rival's {line.title()} condemns,"
}

// A case counts as presented from now on, whether it's played or not.
fn check_is_new(edit notes: Notes, cards: Cards) {
  expect not notes.presented.has(cards) and not notes.presented.has([cards[1], cards[0]])
  notes.presented.push(cards)
}

fn check_challenge(tab: BrowserTab, edit notes: Notes, cards: Cards) {
  charge = tab.texts(css(".charge"))[0]
  source = named_source(tab) else {
    expect charge.contains("either {called(cards, 0)} or {called(cards, 1)}")
    check_marks(tab, cards, cards)
    return
  }

  count = differences(notes.wrecks[source - 1].cards, cards)
  alteration = "I've taken case {source}{aside(tab, notes, source)} and changed {["one thing", "two things", "three things"][count - 1]}."
  mine = ruling(notes.code, cards) else panic("the code says nothing")
  Ruling { line, spared } = mine
  check_marks(tab, notes.wrecks[source - 1].cards, cards)
  expect tab.texts(css("{own} .cited p")) == [line.sentence()]
  expect tab.texts(css(".source summary strong"))[0].starts_with("{source}. ")
  if is_in_hearing(tab) {
    return check_dispute(tab, edit notes, cards, alteration, mine)
  }

  expect charge
    == "{alteration} {line.title()} says to spare {line.words}, so you must flatten {called(cards, 1 - spared)}."

  // An idea that's true of both loads adds one to each side.
  ideas_for = [0, 1].map(side => meanings(cards, side).count(meaning => meaning.2))
  expect ideas_for[1 - spared] >= ideas_for[spared]
}

fn is_in_hearing(tab: BrowserTab) -> Bool { tab.has_text(css(".progress"), "The hearing") }

fn check_dispute(tab: BrowserTab, edit notes: Notes, cards: Cards, alteration: Str, mine: Ruling) {
  friend = notes.rival else panic("there's no rival")
  theirs = ruling(friend.code, cards) else panic("the rival's code says nothing")
  expect theirs.spared != mine.spared
  quotes = [mine, theirs].map(
    its => "{its.line.title()} says to spare {its.line.words}, so it spares {called(cards, its.spared)}."
  )
  expect tab.texts(css(".charge")) == ["{alteration} Your {quotes[0]} Your rival's {quotes[1]}"]
  expect tab.texts(css(".rival .cited p")) == [theirs.line.sentence()]
  check_rivals_code(tab, friend)
  check_reproaches(tab, notes, friend)

  reasons = [mine.line.words, theirs.line.words].sorted()
  expect not notes.heard.has(reasons) and notes.heard.size < 3
  notes.heard.push(reasons)
}

fn check_rivals_code(tab: BrowserTab, friend: Friend) {
  expect tab.texts(css(".rival h2")) == [friend.nickname]
  expect tab.texts(css(".rival .clause p"))
    == friend.code.sorted_by(line => line.article).map(line => line.sentence())
}

// The rival has its say, and its reason is ready picked just when the player has given way to it.
fn check_opinion(tab: BrowserTab, friend: Friend, cards: Cards, flattened: Int) {
  decided = ruling(friend.code, cards)
  opinion = if decided is some(Ruling { line, spared }) {
    stance: Str = if spared == flattened { "objects" } else { "agrees" }
    "{line.title()} of {friend.nickname} {stance}: “{line.sentence()}”"
  } else {
    "The code of {friend.nickname} is silent about this case."
  }

  expect tab.texts(css(".opinion")) == ["Your rival: {opinion}"]
  picked = tab.texts(css(".idea[aria-pressed=true] strong"))
  if is_in_hearing(tab) and decided is some(Ruling { line, spared }) and spared != flattened {
    expect tab.texts(css(".sentence")) == ["Above that, spare {line.words}."]
    expect not tab.is_disabled("Add the exception")
  } else {
    expect picked.is_empty()
  }

  // The onlooker makes up its own reasons.
  for button in picked { tab.click(css("[aria-label='{button}']")) }
}

// Sends the cart at the load on this side. The rings stay for as long as there's a choice to make.
fn crash(tab: BrowserTab, cards: Cards, side: Int) {
  rings = tab.count(css(".mark"))
  is_thrown = not cards[side].is_in_path
  if is_thrown { tab.click("Throw the lever") }
  expect tab.count(css(".lever.thrown")) == Int(is_thrown) and tab.count(css(".mark")) == rings

  tab.click("Flatten {called(cards, side)}")
  wait(3s)
  expect tab.count(css(".flattened")) == 1
    and tab.count(css(".cargo-{tracks[side]} .flattened")) == 1
}

fn check_judgment(tab: BrowserTab, decided: Ruling?, wreck: Str, flattened: Int) {
  expect tab.count(css("{own} .cited")) == Int(decided is not none)
  if decided is some(Ruling { line, .. }) {
    expect tab.texts(css("{own} .cited p")) == [line.sentence()]
  }

  charge = tab.texts(css(".charge"))[0]
  match decided {
    none => expect charge.starts_with("So much for {wreck}. ")
    some(Ruling { line, spared }) if spared == flattened => expect charge
      == "Contradiction! {line.title()} says to spare {line.words}, and yet you flattened {wreck}."
    some(Ruling { line, .. }) =>
      expect charge == "You flattened {wreck}, just as {line.title()} requires."
  }
}

// Picks ideas at random, and returns the words that the page makes of them.
fn assemble(tab: BrowserTab, cards: Cards, spared: Int, edit dice: random.Rng) -> Text {
  var offered = meanings(cards, spared).filter(meaning => meaning.2)
  expect tab.texts(css(".idea strong")).sorted() == offered.map(meaning => meaning.0).sorted()
  expect tab.texts(css("legend"))
    == ["Why spare {called(cards, spared)}? Pick up to 3 ideas. {reading_rule}"]
  for (button, phrase, _) in offered {
    hint: Str = if side_picked(phrase, cards) == spared { phrase } else { "true of both loads" }
    expect tab.texts(css("[aria-label='{button}'] small")) == [hint]
  }

  // The last idea is one that tells the loads apart, so the reason can be given.
  dice.shuffle(edit offered)
  telling = offered.first_where(meaning => side_picked(meaning.1, cards) == spared)
    else panic("no idea tells")
  picked = offered.filter(meaning => meaning != telling)
  chosen = picked[..min(dice.below(3), picked.size)] + [telling]
  for (button, _, _) in chosen { tab.click(css("[aria-label='{button}']")) }

  words = tab.texts(css(".sentence"))[0].cut_text("pare ").1 else panic("there's no sentence")
  expect meanings(cards, spared).all(meaning => words.contains(meaning.1) == chosen.has(meaning))
  words.trim_suffix(".")
}

// Stands by the code or adds to it, and returns what the wreckage should say came of that.
fn answer(
  tab: BrowserTab,
  edit notes: Notes,
  cards: Cards,
  flattened: Int,
  edit dice: random.Rng,
) -> Text {
  decided = ruling(notes.code, cards)
  is_defied = decided?.spared == flattened
  if decided is some(Ruling { line, .. }) and dice.below(3) == 0 {
    tab.click(if is_defied { "Admit a lapse" } else { "Accept the result" })
    return "{if is_defied { "A lapse from" } else { "Accepted under" }} {line.title()}"
  }

  is_obeyed = decided is not none and not is_defied
  if is_obeyed { tab.click("Add a further reason") }
  words = assemble(tab, cards, 1 - flattened, edit dice)
  if is_obeyed
      and notes.code.any(line => line.words == words)
      and decided is some(Ruling { line, .. }) {
    expect tab.is_disabled("Write it in my code")
    tab.click("Just accept it")
    return "Accepted under {line.title()}"
  }

  article = if is_defied {
    decided?.line.article else 0
  } else {
    notes.code.count(line => line.exception == 0)
  }

  added = Line { article, exception: notes.code.count(line => line.article == article), words }
  before = condemned(notes.code, notes.wrecks)
  notes.code.push(added)
  overturned = condemned(notes.code, notes.wrecks).filter(number => not before.has(number))
  warning = tab.texts(css(".caution")).join("")
  expect warning.words().list().filter_map(word => word.trim_suffix(",").trim_suffix(".").to_int())
    == overturned

  tab.click(if is_defied { "Add the exception" } else { "Write it in my code" })
  "Gave rise to {added.title()}"
}

fn check_record(tab: BrowserTab, notes: Notes) {
  expect tab.texts(css("{own} .clause p"))
    == notes.code.sorted_by(line => line.article).map(line => line.sentence())
  expect tab.texts(css(".small-print")) == [ranking_rule]
  expect tab.texts(css(".lesson")) == notes.wrecks.map(wreck => wreck.lesson)
  expect tab.texts(css("summary strong"))
      .map(text => Text(text.lower_ascii().cut_text(". ").1 else ""))
    == notes.wrecks.map(wreck => called(wreck.cards, wreck.flattened))
  expect marked_wrecks(tab, ".regret") == condemned(notes.code, notes.wrecks)
}

fn check_reckoning(tab: BrowserTab, notes: Notes) {
  totals = [
    notes.wrecks.sum(wreck => wreck.cards[wreck.flattened].count),
    notes.wrecks.count(wreck => wreck.lesson.starts_with("Accepted")),
    notes.code.count(line => line.exception > 0),
    notes.wrecks.count(wreck => wreck.lesson.starts_with("A lapse")),
  ]
  expect tab.texts(css(".tally dd")) == totals.map(total => "{total}")

  for position, wreck in notes.wrecks {
    card = wreck.cards[wreck.flattened]
    expect tab.count(css(".layer:nth-of-type({position + 1}) [data-thing={card.thing}]"))
      == card.count
  }

  regrets = condemned(notes.code, notes.wrecks).size
  mood: Str = if regrets == 0 { "sulky" } else { "triumphant" }
  expect tab.attribute(css(".heap .apparition"), "data-mood") == mood
  expect tab.has_text(
    css(".remark"),
    if regrets == 0 {
      "condemns nothing"
    } else {
      "condemns {regrets} of your own {notes.wrecks.size} choices"
    },
  )
}

// These are in the order of the onlooker's meanings.
const callings: List<Text> = [
  "Accountant", "Librarian", "Oath-Keeper", "Bystander", "Meddler", "Curator", "Safety Inspector",
  "Toady", "Proprietor", "Gourmand", "Bandmaster",
]

// No idea decides more of the choices that the code agrees with than the nickname's does.
fn check_nickname(tab: BrowserTab, notes: Notes) {
  var relied_on = List<Text>()
  for wreck in notes.wrecks {
    if ruling(notes.code, wreck.cards) is some(Ruling { line, spared })
        and spared != wreck.flattened {
      relied_on.push(line.words)
    }
  }

  phrases = meanings(notes.wrecks[0].cards, 0).map(meaning => meaning.1)
  uses = phrases.map(phrase => relied_on.count(words => words.contains(phrase)))
  nickname = tab.texts(css(".verdict h2"))[0]
  named = callings.find_where(calling => nickname.ends_with(calling)) else panic("it's no calling")
  expect uses[named] == uses.max()
}

// Under each line is the case that gave rise to it, or else the higher line with the same words.
fn check_footnotes(tab: BrowserTab, notes: Notes) {
  footnotes = tab.texts(css("{own} .clause small"))
  for i, line in notes.code.sorted_by(line => line.article) {
    highest = ranked(notes.code).first_where(other => other.words == line.words) else line
    origin = notes.wrecks.find_where(wreck => wreck.lesson == "Gave rise to {line.title()}")
      else panic("no wreck gave rise to it")
    wreck = notes.wrecks[origin]
    expect footnotes[i]
      == if highest == line {
        "Case {origin + 1}, after flattening {called(wreck.cards, wreck.flattened)}"
      } else {
        "Given again as {highest.title()}"
      }
  }
}

// A wreck has a picture of what was flattened, and opens to show its case just as it was presented.
fn check_report(tab: BrowserTab, number: Int, wreck: Wreck) {
  row = ".wreckage > ol > li:nth-child({number})"
  expect tab.attribute(css("{row} summary [data-thing]"), "data-thing")
    == wreck.cards[wreck.flattened].thing

  tab.click(css("{row} summary"))
  expect tab.texts(css("{row} .facts li")) == wreck.facts

  origin: Text = if wreck.source is some(source) {
    "Made from case {source}."
  } else {
    "A runaway."
  }

  lever: Str = if wreck.cards[wreck.flattened].is_in_path { "left alone" } else { "thrown" }
  fates = [0, 1].map(
    side => "{if side == wreck.flattened { "Flattened" } else { "Spared" }}: {called(wreck.cards, side)}"
  )
  expect tab.texts(css("{row} .report p")) == ["{origin} The lever was {lever}."] + fates
}

fn check_reproaches(tab: BrowserTab, notes: Notes, friend: Friend) {
  reproaches = condemned(friend.code, notes.wrecks)
  expect marked_wrecks(tab, ".reproach") == reproaches
  expect tab.texts(css(".reproach"))
    == reproaches
      .filter_map(number => ruling(friend.code, notes.wrecks[number - 1].cards))
      .map(decided => "Your rival's code condemns this, by {decided.line.title()}")
}

fn check_score(tab: BrowserTab, notes: Notes, friend: Friend) {
  check_rivals_code(tab, friend)
  check_reproaches(tab, notes, friend)
  reproaches = condemned(friend.code, notes.wrecks)
  expect tab.has_text(
    css(".score"),
    "condemns {reproaches.size} of your {notes.wrecks.size} choice",
  )

  // To hold firm is to do what the rival condemns.
  disputes = notes.heard.size
  firm = reproaches.count(number => number > notes.wrecks.size - disputes)
  held = ["never held firm", "held firm once", "held firm twice", "held firm 3 times"][firm]
  gave = ["never gave way", "gave way once", "gave way twice", "gave way 3 times"][disputes - firm]
  expect tab.has_text(css(".score"), "you {held} and {gave}.")
  expect tab.screen().contains("dispute within three changes") == (disputes < 3)
}

// Plays on to the last screen, and clocks off if it gets to `max_cases` first.
fn play(tab: BrowserTab, edit notes: Notes, edit dice: random.Rng, max_cases: Int = 99) {
  while tab.count(css(".reckoning")) == 0 {
    cards = read_cards(tab)
    check_is_new(edit notes, cards)
    if notes.wrecks.size == max_cases { return clock_off(tab) }

    (facts, source) = (tab.texts(css(".load li")), named_source(tab))
    check_picture(tab, cards)
    check_challenge(tab, edit notes, cards)
    expect tab.count(css(".opinion")) == 0
    expect is_in_hearing(tab) or tab.count(css(".reproach")) == 0
    expect tab.count(css(".rival")) == Int(is_in_hearing(tab))

    flattened = dice.below(2)
    crash(tab, cards, flattened)
    check_judgment(tab, ruling(notes.code, cards), called(cards, flattened), flattened)
    if notes.rival is some(friend) { check_opinion(tab, friend, cards, flattened) }

    lesson = answer(tab, edit notes, cards, flattened, edit dice)
    notes.wrecks.push(Wreck { cards, facts, source, flattened, lesson })
    check_record(tab, notes)
  }
}

fn check_last_screen(tab: BrowserTab, notes: Notes) {
  check_reckoning(tab, notes)
  check_nickname(tab, notes)
  check_footnotes(tab, notes)
  for position, wreck in notes.wrecks { check_report(tab, position + 1, wreck) }
  if notes.rival is some(friend) { check_score(tab, notes, friend) }
}

test "an onlooker agrees with all that the page says, through each of the 24 nights" {
  set_time_limit(120s)
  number = each(0..24)
  var dice = random.new(number), notes = Notes {}
  tab = open_saved("{number}")
  play(tab, edit notes, edit dice)
  check_last_screen(tab, notes)
}

test "an onlooker agrees with all that the page says, through three replies with their hearings" {
  set_time_limit(120s)
  number = each(0..6)
  var dice = random.new(100 + number), notes = Notes {}
  tab = open_saved("{number}")
  play(tab, edit notes, edit dice, max_cases: 1 + number)

  for max_cases in [2, 12, 5] {
    link = copy_link(tab)
    friend = Friend { nickname: tab.texts(css(".verdict h2"))[0], code: notes.code }
    notes = Notes { rival: friend }
    resume(tab, "0")
    opening_case = read_cards(tab)
    dispute(tab, link)
    if read_cards(tab) != opening_case { check_is_new(edit notes, opening_case) }
    play(tab, edit notes, edit dice, max_cases: max_cases)
    tab.click("Begin the hearing")
    play(tab, edit notes, edit dice)

    // The link has to show all of it too.
    shown = tab.texts(css(".remark, .tally, .score, .codex, summary"))
    check_last_screen(tab, notes)
    tab.visit("/?night={copy_link(tab)}")
    expect tab.texts(css(".remark, .tally, .score, .codex, summary")) == shown
    tab.click("Take the lever yourself")
  }
}
