import crc
import ./case { Case, Outcome }
import ./dilemma { Load }
import ./hindsight { Tally, tally }
import ./night { Night, max_cases }
import ./reason { max_ideas }
import ./samples { play_on, played, replayed, rival_bandmaster }

test "any night reads back as it was played" (number: u16, moves: List<Move>, ideas: List<Idea>) {
  var logbook = Logbook(number)
  for move in moves {
    _ = logbook.play(move)
    for idea in ideas { _ = logbook.play(:give(Reason.of([idea]))) }
  }

  expect read(save(logbook)) == logbook
}

test "damaged text, and moves that the rules refuse, aren't read" {
  expect read("0-upper-number.music-lower-stand-off") is not none
  expect read(each("", "x", "70000", "0-", "0-sideways", "0-upper-", "0-upper-luck")) is none
  expect read(each("0-stand", "0-upper-upper", "0-upper-rank", "0-upper-music.number")) is none
}

// People's saved nights and links only keep their meaning while the ghost makes the same choices.
test "a pinned save of a whole night opens with its pinned wreckage" {
  saved = "0-upper-number-lower-promises-upper-number-upper-stand-upper-stand-lower-promises"
    + "-lower-stand-upper-number-upper-taking_charge-lower-stand-upper-promises-lower-stand"
  night = replayed(saved).night
  expect night.stage == :over(:worked_through)
  expect night.history.rounds.map(round => round.case.source() else -1)
    == [-1, 0, 1, 1, -1, 4, 4, 6, -1, 8, 9, 9]
  expect night.history.rounds.map(round => round.case.dilemma.load(round.flattened).thing) == [
    :lunch, :accordion, :lunch, :lunch, :cake, :gnome, :gnome, :cake, :duck, :tuba, :duck, :tuba,
  ]
}

fn spelled(load: Load) -> Text {
  "{load.amount.name} {load.thing.name} {load.owner.name} "
    + "{load.is_promised} {load.is_irreplaceable} {load.is_trespassing}"
}

fn spelled_case(case: Case) -> Text {
  dilemma = case.dilemma
  "{spelled(dilemma.upper)} {spelled(dilemma.lower)} {dilemma.heading.name} {case.source() else -1}"
}

table spelled_outcome(outcome: Outcome) -> Text {
  :stated(at)   => "stated {at.article} {at.clause}"
  :excepted(at) => "excepted {at.article} {at.clause}"
  :accepted(at) => "accepted {at.article} {at.clause}"
  :lapsed(at)   => "lapsed {at.article} {at.clause}"
}

// The night above only has three of the runaways, and few of the ghost's ties. If this fails, some
// saved nights and links have changed their meaning, so don't just put in the new checksum.
test "the cases of 72 whole nights match their pinned checksum, and each night reads back" {
  var checksum = u32(0)
  for number in 0..u16(24) {
    for patience in [1, 2, 12] {
      logbook = played(number, patience)
      expect read(save(logbook)) == logbook
      for round in logbook.night.history.rounds {
        checksum = crc.crc32(checksum, spelled_case(round.case))
      }
    }
  }

  expect checksum == 2341473485
}

// Each line has a save, and then what `summary` made of it when the line was added.
const old_saves: [u8] = embed "old_saves.txt"

// The night's totals, and a checksum of its cases, what came of each, its code and what's next.
fn summary(night: Night) -> Text {
  var story = "{night.number}"
  for round in night.history.rounds {
    story.add(" {spelled_case(round.case)} {round.flattened.name} {spelled_outcome(round.outcome)}")
  }

  for number, article in night.code.articles {
    for reason in article.reasons { story.add(" {number} {spell_reason(reason)}") }
  }

  if night.stage.case() is some(case) { story.add(" {spelled_case(case)}") }
  if night.stage is :explaining(_, flattened) { story.add(" {flattened.name}") }

  if night.rival is some(opponent) {
    story.add(" {spell_rival(opponent).replace("-", " ")}")
    for ending in [night.shifts_ending(), night.hearing_ending()] {
      story.add(" {ending?.name else "open"}")
    }
  }

  Tally { cases, things, accepted, exceptions, lapses, condemned } =
    tally(night.code, night.history.rounds)
  "{cases} {things} {accepted} {exceptions} {lapses} {condemned} {crc.crc32(0, story)}"
}

// The test above writes its saves afresh, so it can't see a word change its spelling. These are
// kept as they were written. Add lines if you like, but never change one.
test "each save and link in old_saves.txt opens with its pinned cases, code and totals" {
  set_time_limit(120s)
  lines = old_saves.utf8_lossy().lines()
  expect lines.size >= 123
  for line in lines {
    saved = line.cut(' ').0
    night = replayed(saved).night
    expect "{saved} {summary(night)}" == line
  }
}

test "a rival is written before the moves, with a checksum after them" {
  var logbook = replayed("0-upper-number-off")
  expect logbook.take_rival(rival_bandmaster(), 7)
  expect save(logbook) == sealed("0-vs-reasonable-music-spare-music-but-rarity-upper-number-off")
  expect read(save(logbook)) == logbook
}

test "a night that takes its rival's number remembers the case that this replaced, if it did" {
  (own, theirs) = (each(u16(0), 7, 24, 65535), each(u16(0), 15, 24))
  var logbook = Logbook(own)
  expect logbook.take_rival(rival_bandmaster(), theirs)
    and logbook.night.stage == Night(theirs).stage
  expect logbook.night.history.rounds.is_empty() and read(save(logbook)) == logbook

  // The runaways come round again after 24 nights.
  (replaced, former) = if own % 24 == theirs % 24 {
    (none, "")
  } else {
    (Night(own).stage.case()?.dilemma, "-was-{own}")
  }

  expect logbook.night.history.replaced == replaced
  expect save(logbook) == sealed("{theirs}{former}-vs-reasonable-music-spare-music-but-rarity")
}

test "with a rival, a text that's cut short or has lost or changed a letter isn't read" {
  text =
    sealed("0{each("", "-was-15")}-vs-reasonable-music-spare-music-but-rarity-upper-number-off")
  for at in 2..text.size {
    expect read(text[..at]) is none
    expect read("{text[..at]}{text[at + 1..]}") is none
    expect read("{text[..at]}z{text[at + 1..]}") is none
  }

  expect read(text.replace("-but-rarity", "")) is none
  expect read(text.replace("-off", "")) is none
}

fn opens_as_link(text: Str) -> Bool { read(text)?.night.stage is some(:over(_)) }

test "any night's link opens that night, and opens none once it's cut or loses or changes a letter" {
  set_time_limit(120s)
  var logbook = Logbook(each(u16(0), 7, 10, 65535))
  if each(false, true) { expect logbook.take_rival(rival_bandmaster(), 7) }
  for move in played(logbook.night.number, each(1, 2)).moves[..2 * each(1, 5)] {
    expect logbook.play(move)
  }

  if each(true, false) { play_on(edit logbook, 1) } else { expect logbook.play(:clock_off) }
  if logbook.play(:begin_hearing(:revised)) { play_on(edit logbook, 1) }

  whole = link(logbook)
  expect read(whole) == logbook and opens_as_link(whole)
  for at in 0..whole.size {
    (before, after) = (whole[..at], whole[at + 1..])
    expect not opens_as_link(before) and not opens_as_link("{before}{after}")
    for letter in "01aA.-+".chars {
      changed = "{before}{letter}{after}"
      expect changed == whole or not opens_as_link(changed)
    }
  }
}

test "a rival that no night could have written isn't read, even with the right checksum" {
  expect read(sealed("0-vs-wayward-rank-spare-rank")) is not none
  words = each(
    "",
    "-wayward",
    "-wayward-rank",
    "-lucky-rank-spare-rank",
    "-wayward-luck-spare-rank",
    "-wayward-rank-but-rank",
    "-wayward-rank-spare",
    "-wayward-rank-spare-stand",
    "-wayward-rank-spare-music.number",
    "-wayward-rank-spare-number.promises.rarity.music",
    "-wayward-rank" + "-spare-rank".repeat(16),
    "-wayward-rank-spare-rank-vs-wayward-rank-spare-rank",
  )
  expect read(sealed("0-vs{words}")) is none
}

// A whole night and its hearing, in reply to another.
fn reply(to: Night, number: u16, patience: Int) -> Logbook {
  var logbook = played(number, patience)
  expect logbook.take_rival(Rival.of(to), to.number) and logbook.play(:begin_hearing(:revised))
  play_on(edit logbook, patience)
  logbook
}

test "however often two friends reply, each link reads back and stays short" {
  set_time_limit(120s)
  var last = played(0, 1)
  for number in 1..=u16(12) {
    last = reply(last.night, number, 1)
    expect read(link(last)) == last and link(last).size < 1900
  }
}

test "not even the longest words, in every line and every move, would make too long a link" {
  longest = Reason.of(Idea.all.sorted_by(idea => -idea.name.size)[..max_ideas])
  earned = Nickname { temperament: :much_amended, idea: :leaving_alone }
  code = Code.of(List.filled(max_cases, Article { reasons: [longest] }))
  var logbook = Logbook(65534)
  expect logbook.take_rival(Rival.from(earned, code) else panic("it's too long"), 65535)

  moves = "-upper-{spell_reason(longest)}".repeat(max_cases) + "-off-hearing-off"
  expect "?night={link(logbook)}{moves}".size < 2000
}

// Each of these nights leaves a case on the table. As above, don't just put in a new checksum.
test "48 hearings under the original procedure match their pinned checksum" {
  set_time_limit(120s)
  rivals = [rival_bandmaster(), Rival.of(replayed("0-upper-number-lower-promises-off").night)]
  var checksum = u32(0)
  for opponent in rivals {
    for number in 0..u16(6) {
      shifts = played(number, 2)
      for cases in 1..=4 {
        var logbook = Logbook(number)
        for move in shifts.moves[..2 * cases] + [:clock_off] { expect logbook.play(move) }
        expect logbook.take_rival(opponent, number) and logbook.play(:begin_hearing(:original))
        play_on(edit logbook, 2)
        checksum = crc.crc32(checksum, "{save(logbook)} {summary(logbook.night)}")
      }
    }
  }

  expect checksum == 777488035
}
