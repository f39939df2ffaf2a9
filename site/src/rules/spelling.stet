// How a logbook is spelled in a save or a link. There are four spellings:
//
//     0-MOVES                             A save with no rival, or an old link with none
//     0-alone-MOVES-CHECKSUM              A link with no rival
//     0-vs-RIVAL-MOVES-CHECKSUM           A save or a link with a rival
//     15-was-0-vs-RIVAL-MOVES-CHECKSUM    The same, if the rival replaced night 0's first case
//
// Each begins with the night's number. MOVES, such as "upper-number.music-lower-stand-off", are
// played again when they're read, so no text can make up a case, a verdict or a code that the rules
// wouldn't have. A rival can't be played again, so RIVAL is its nickname and then each line of its
// code, as in "reasonable-music-spare-music-but-rarity". "alone" and "vs" come before the moves and
// say that a checksum is due, so no cut leaves what looks like a whole night.
import crc
import ./code { Article, Code }
import ./dilemma { Track }
import ./logbook { Logbook, Move }
import ./nickname { Nickname, Temperament }
import ./reason { Idea, Reason }
import ./rival { Rival }

pub fn save(logbook: Logbook) -> Text {
  (number, moves) = (logbook.night.number, spell_moves(logbook))
  match (logbook.night.rival, logbook.former_number) {
    (none, _) => "{number}{moves}"
    (some(opponent), none) => sealed("{number}-vs-{spell_rival(opponent)}{moves}")
    (some(opponent), some(former)) =>
      sealed("{number}-was-{former}-vs-{spell_rival(opponent)}{moves}")
  }
}

pub fn link(logbook: Logbook) -> Text {
  if logbook.night.rival is not none { return save(logbook) }
  sealed("{logbook.night.number}-alone{spell_moves(logbook)}")
}

// Reads a save or a link.
pub fn read(text: Str) -> Logbook? {
  words = text.split('-').list()
  number = try read_number(words[0])
  match words {
    [_, "alone", ..] => replay(Logbook(number), try unsealed(words[2..], text))
    [_, "vs", ..] => replay_with_rival(Logbook(number), number, try unsealed(words[2..], text))
    [_, "was", former, "vs", ..] => {
      before = Logbook(try read_number(former))
      replay_with_rival(before, number, try unsealed(words[4..], text))
    }
    else => replay(Logbook(number), words[1..])
  }
}

fn read_number(word: Str) -> u16? { u16.of(try word.to_int()) }

fn sealed(body: Str) -> Text { "{body}-{Int(crc.crc32(0, body)).hex(8)}" }

// The words that end a text, without their last, if that's the right checksum for the text.
fn unsealed(words: [Str], text: Str) -> [Str]? {
  if text == sealed(text.cut_last('-').0) { words[..words.size - 1] } else { none }
}

fn replay(take logbook: Logbook, moves: [Str]) -> Logbook? {
  for word in moves {
    if not logbook.play(try read_move(word)) { return none }
  }

  logbook
}

// A night that hasn't been begun takes `number` along with its rival.
fn replay_with_rival(take logbook: Logbook, number: u16, words: [Str]) -> Logbook? {
  (opponent, length) = try read_rival(words)
  _ = logbook.take_rival(opponent, number)
  replay(logbook, words[length..])
}

fn spell_rival(opponent: Rival) -> Text {
  var text = "{opponent.nickname.temperament.name}-{opponent.nickname.idea.name}"
  for article in opponent.code.articles {
    for clause, reason in article.reasons {
      text.add("-{if clause == 0 { "spare" } else { "but" }}-{spell_reason(reason)}")
    }
  }

  text
}

// The rival that these words begin with, and how many of them it takes up.
fn read_rival(words: [Str]) -> (Rival, Size)? {
  [temperament, idea, ..] = words else return none
  earned = Nickname {
    temperament: try Temperament.from_name(temperament),
    idea: try Idea.from_name(idea),
  }

  var articles = List<Article>(), length = 2
  while words[length..] is [lead, line, ..] and lead is "spare" | "but" {
    if lead == "spare" { articles.push(Article { reasons: [] }) }
    if articles.is_empty() { return none }
    articles[articles.size - 1].reasons.push(try read_reason(line))
    length += 2
  }

  (try Rival.from(earned, Code.of(articles)), length)
}

// Each move has a hyphen before it.
fn spell_moves(logbook: Logbook) -> Text {
  logbook.moves.map(move => "-{spell_move(move)}").join("")
}

fn spell_move(move: Move) -> Text {
  match move {
    :flatten(track) => track.name
    :give(reason) => spell_reason(reason)
    :stand => "stand"
    :clock_off => "off"
    :begin_hearing(:original) => "hearing"
    :begin_hearing(:revised) => "trial"
  }
}

fn read_move(word: Str) -> Move? {
  if word == "stand" { return :stand }
  if word == "off" { return :clock_off }
  if word == "hearing" { return :begin_hearing(:original) }
  if word == "trial" { return :begin_hearing(:revised) }
  if Track.from_name(word) is some(track) { return :flatten(track) }
  :give(try read_reason(word))
}

fn spell_reason(reason: Reason) -> Text { reason.ideas.map(idea => idea.name).join(".") }

fn read_reason(word: Str) -> Reason? {
  var ideas = List<Idea>()
  for name in word.split('.') { ideas.push(try Idea.from_name(name)) }
  Reason { ideas }
}
