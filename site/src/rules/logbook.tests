import crc
import ./case { Case, Outcome }
import ./dilemma { Load }
import ./hindsight { Tally, tally }
import ./night { max_cases }
import ./reason { ideas_favoring, max_ideas }
import ./samples { bandmaster, replayed }

test "any night reads back as it was played" (number: u16, moves: List<Move>, ideas: List<Idea>) {
  var logbook = Logbook(number)
  for move in moves {
    _ = logbook.play(move)
    for idea in ideas { _ = logbook.play(:give(Reason.of([idea]))) }
  }

  expect Logbook.read(logbook.text()) == logbook
}

test "damaged text, and moves that the rules refuse, aren't read" {
  expect Logbook.read("0-upper-number.music-lower-stand-off") is not none
  expect Logbook.read(each("", "x", "70000", "0-", "0-sideways", "0-upper-", "0-upper-luck"))
    is none
  expect Logbook.read(each("0-stand", "0-upper-upper", "0-upper-rank", "0-upper-music.number"))
    is none
}

// People's saved nights and links only keep their meaning while the ghost makes the same choices.
test "a pinned save of a whole night opens with its pinned wreckage" {
  saved = "0-upper-number-lower-promises-upper-number-upper-stand-upper-stand-lower-promises"
    + "-lower-stand-upper-number-upper-taking_charge-lower-stand-upper-promises-lower-stand"
  night = replayed(saved).night
  expect night.stage == :over(:worked_through)
  expect night.history.rounds.map(round => round.case.source() else -1)
    == [-1, 0, 1, 1, -1, 4, 4, 6, -1, 8, 9, 9]
  expect night.history.rounds.map(round => round.case.dilemma.load(round.flattened).thing) == [
    :lunch, :accordion, :lunch, :lunch, :cake, :gnome, :gnome, :cake, :duck, :tuba, :duck, :tuba,
  ]
}

fn spelled(load: Load) -> Text {
  "{load.amount.name} {load.thing.name} {load.owner.name} "
    + "{load.is_promised} {load.is_irreplaceable} {load.is_trespassing}"
}

fn spelled_case(case: Case) -> Text {
  dilemma = case.dilemma
  "{spelled(dilemma.upper)} {spelled(dilemma.lower)} {dilemma.heading.name} {case.source() else -1}"
}

table spelled_outcome(outcome: Outcome) -> Text {
  :stated(at)   => "stated {at.article} {at.clause}"
  :excepted(at) => "excepted {at.article} {at.clause}"
  :accepted(at) => "accepted {at.article} {at.clause}"
  :lapsed(at)   => "lapsed {at.article} {at.clause}"
}

// Plays to the next last screen, giving a reason in each case whose position is a multiple of
// `patience`.
fn play_on(edit logbook: Logbook, patience: Int) {
  number = Int(logbook.night.number)
  while logbook.night.stage.case()?.dilemma is some(dilemma) {
    turn = logbook.night.history.rounds.size
    flattened: Track = if (turn + number) % 3 == 0 { :upper } else { :lower }
    ideas = ideas_favoring(dilemma, flattened.other())
    expect logbook.play(:flatten(flattened))
    if turn % patience != 0 and logbook.play(:stand) { continue }

    reason = Reason.of([ideas[turn % ideas.size], ideas[number % ideas.size]])
    expect logbook.play(:give(reason)) or logbook.play(:stand)
  }
}

fn played(number: u16, patience: Int) -> Logbook {
  var logbook = Logbook(number)
  play_on(edit logbook, patience)
  logbook
}

// The night above only has three of the runaways, and few of the ghost's ties. If this fails, some
// saved nights and links have changed their meaning, so don't just put in the new checksum.
test "the cases of 72 whole nights match their pinned checksum, and each night reads back" {
  var checksum = u32(0)
  for number in 0..u16(24) {
    for patience in [1, 2, 12] {
      logbook = played(number, patience)
      expect Logbook.read(logbook.text()) == logbook
      for round in logbook.night.history.rounds {
        checksum = crc.crc32(checksum, spelled_case(round.case))
      }
    }
  }

  expect checksum == 2341473485
}

// Each line has a save, and then what `summary` made of it when the line was added.
const old_saves: [u8] = embed "old_saves.txt"

// The night's totals, and a checksum of its cases, what came of each, its code and what's next.
fn summary(night: Night) -> Text {
  var story = "{night.number}"
  for round in night.history.rounds {
    story.add(" {spelled_case(round.case)} {round.flattened.name} {spelled_outcome(round.outcome)}")
  }

  for number, article in night.code.articles {
    for reason in article.reasons { story.add(" {number} {word_for(:give(reason))}") }
  }

  if night.stage.case() is some(case) { story.add(" {spelled_case(case)}") }
  if night.stage is :explaining(_, flattened) { story.add(" {flattened.name}") }

  if night.rival is some(opponent) {
    story.add(" {rival_words(opponent).join(" ")}")
    for ending in [night.shifts_ending(), night.hearing_ending()] {
      story.add(" {ending?.name else "open"}")
    }
  }

  Tally { cases, things, accepted, exceptions, lapses, condemned } =
    tally(night.code, night.history.rounds)
  "{cases} {things} {accepted} {exceptions} {lapses} {condemned} {crc.crc32(0, story)}"
}

// The test above writes its saves afresh, so it can't see a word change its spelling. These are
// kept as they were written. Add lines if you like, but never change one.
test "each save and link in old_saves.txt opens with its pinned cases, code and totals" {
  set_time_limit(120s)
  lines = old_saves.utf8_lossy().lines()
  expect lines.size >= 123
  for line in lines {
    saved = line.cut(' ').0
    night = replayed(saved).night
    expect "{saved} {summary(night)}" == line
  }
}

fn rival_bandmaster() -> Rival { Rival.of(replayed(bandmaster).night) }

test "a rival is written before the moves, with a checksum after them" {
  var logbook = replayed("0-upper-number-off")
  expect logbook.take_rival(rival_bandmaster(), 7)
  expect logbook.text() == sealed("0-vs-reasonable-music-spare-music-but-rarity-upper-number-off")
  expect Logbook.read(logbook.text()) == logbook
}

test "a night takes its rival's number only if nothing has been flattened" {
  (saved, number) = each(("3", u16(7)), ("3-upper", u16(3)))
  var logbook = replayed(saved)
  expect logbook.take_rival(rival_bandmaster(), 7) and logbook.night.number == number
  expect not logbook.take_rival(rival_bandmaster(), 9) and logbook.night.number == number
}

test "a night that takes its rival's number remembers the case that this replaced, if it did" {
  (own, theirs) = (each(u16(0), 7, 24, 65535), each(u16(0), 15, 24))
  var logbook = Logbook(own)
  expect logbook.take_rival(rival_bandmaster(), theirs)
    and logbook.night.stage == Night(theirs).stage
  expect logbook.night.history.rounds.is_empty() and Logbook.read(logbook.text()) == logbook

  // The runaways come round again after 24 nights.
  (replaced, former) = if own % 24 == theirs % 24 {
    (none, "")
  } else {
    (Night(own).stage.case()?.dilemma, "-was-{own}")
  }

  expect logbook.night.history.replaced == replaced
  expect logbook.text() == sealed("{theirs}{former}-vs-reasonable-music-spare-music-but-rarity")
}

test "a rival changes no case, whenever it's taken" {
  alone = played(each(u16(0), 5, 13), 2)
  var early = Logbook(alone.night.number), late = copy alone
  expect early.take_rival(Rival.of(played(1, 1).night), alone.night.number)
  expect late.take_rival(Rival.of(played(1, 1).night), 1)
  for move in alone.moves { expect early.play(move) }
  expect early.night.history.rounds == alone.night.history.rounds and early == late
  expect Logbook.read(late.text()) == late
}

test "with a rival, a text that's cut short or has lost or changed a letter isn't read" {
  text =
    sealed("0{each("", "-was-15")}-vs-reasonable-music-spare-music-but-rarity-upper-number-off")
  for at in 2..text.size {
    expect Logbook.read(text[..at]) is none
    expect Logbook.read("{text[..at]}{text[at + 1..]}") is none
    expect Logbook.read("{text[..at]}z{text[at + 1..]}") is none
  }

  expect Logbook.read(text.replace("-but-rarity", "")) is none
  expect Logbook.read(text.replace("-off", "")) is none
}

fn opens_as_link(text: Str) -> Bool { Logbook.read(text)?.night.stage is some(:over(_)) }

test "any night's link opens that night, and opens none once it's cut or loses or changes a letter" {
  set_time_limit(120s)
  var logbook = Logbook(each(u16(0), 7, 10, 65535))
  if each(false, true) { expect logbook.take_rival(rival_bandmaster(), 7) }
  for move in played(logbook.night.number, each(1, 2)).moves[..2 * each(1, 5)] {
    expect logbook.play(move)
  }

  if each(true, false) { play_on(edit logbook, 1) } else { expect logbook.play(:clock_off) }
  if logbook.play(:begin_hearing(:revised)) { play_on(edit logbook, 1) }

  link = logbook.link()
  expect Logbook.read(link) == logbook and opens_as_link(link)
  for at in 0..link.size {
    (before, after) = (link[..at], link[at + 1..])
    expect not opens_as_link(before) and not opens_as_link("{before}{after}")
    for letter in "01aA.-+".chars {
      changed = "{before}{letter}{after}"
      expect changed == link or not opens_as_link(changed)
    }
  }
}

test "a rival that no night could have written isn't read, even with the right checksum" {
  expect Logbook.read(sealed("0-vs-wayward-rank-spare-rank")) is not none
  words = each(
    "",
    "-wayward",
    "-wayward-rank",
    "-lucky-rank-spare-rank",
    "-wayward-luck-spare-rank",
    "-wayward-rank-but-rank",
    "-wayward-rank-spare",
    "-wayward-rank-spare-stand",
    "-wayward-rank-spare-music.number",
    "-wayward-rank-spare-number.promises.rarity.music",
    "-wayward-rank" + "-spare-rank".repeat(16),
    "-wayward-rank-spare-rank-vs-wayward-rank-spare-rank",
  )
  expect Logbook.read(sealed("0-vs{words}")) is none
}

// A whole night and its hearing, in reply to another.
fn reply(to: Night, number: u16, patience: Int) -> Logbook {
  var logbook = played(number, patience)
  expect logbook.take_rival(Rival.of(to), to.number) and logbook.play(:begin_hearing(:revised))
  play_on(edit logbook, patience)
  logbook
}

test "however often two friends reply, each link reads back and stays short" {
  set_time_limit(120s)
  var last = played(0, 1)
  for number in 1..=u16(12) {
    last = reply(last.night, number, 1)
    expect Logbook.read(last.link()) == last and last.link().size < 1900
  }
}

test "not even the longest words, in every line and every move, would make too long a link" {
  longest = Reason.of(Idea.all.sorted_by(idea => -idea.name.size)[..max_ideas])
  earned = Nickname { temperament: :much_amended, idea: :leaving_alone }
  code = Code.of(List.filled(max_cases, Article { reasons: [longest] }))
  var logbook = Logbook(65534)
  expect logbook.take_rival(Rival.from(earned, code) else panic("it's too long"), 65535)

  moves = "-upper-{word_for(:give(longest))}".repeat(max_cases) + "-off-hearing-off"
  expect "?night={logbook.link()}{moves}".size < 2000
}

// Each of these nights leaves a case on the table. As above, don't just put in a new checksum.
test "48 hearings under the original procedure match their pinned checksum" {
  set_time_limit(120s)
  rivals = [rival_bandmaster(), Rival.of(replayed("0-upper-number-lower-promises-off").night)]
  var checksum = u32(0)
  for opponent in rivals {
    for number in 0..u16(6) {
      shifts = played(number, 2)
      for cases in 1..=4 {
        var logbook = Logbook(number)
        for move in shifts.moves[..2 * cases] + [:clock_off] { expect logbook.play(move) }
        expect logbook.take_rival(opponent, number) and logbook.play(:begin_hearing(:original))
        play_on(edit logbook, 2)
        checksum = crc.crc32(checksum, "{logbook.text()} {summary(logbook.night)}")
      }
    }
  }

  expect checksum == 777488035
}
