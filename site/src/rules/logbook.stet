// A night is saved and shared as the player's moves, and is rebuilt by playing them again. So no
// saved text or link can make up a case, a verdict or a code that the rules wouldn't have. A
// rival's code can't be played again, so it's written out, and a checksum shows if that's been
// damaged.
import crc
import ./code { Article, Code }
import ./dilemma { Dilemma, Track }
import ./judgment { flaw_in }
import ./nickname { Nickname, Temperament }
import ./night { Night }
import ./procedure { Procedure }
import ./reason { Idea, Reason }
import ./rival { Rival }

pub type Move = flatten(Track) | give(Reason) | stand | clock_off | begin_hearing(Procedure)

// `former_number` is the night's number before it took its rival's, if that replaced a case.
pub type Logbook { pub readonly night: Night, moves: List<Move>, former_number: u16? = none }
  // The code has every reason that's among the moves, and no other.
  claim every reason: Reason { @night.code.has(reason) == @moves.has(:give(reason)) }

  // What the player ended is never put down to the ghost, nor the other way round.
  claim (@night.stage == :over(:clocked_off)) == (@moves.last() == :clock_off)
  claim @moves.count(move => move == :clock_off)
    == Int(@night.shifts_ending() == :clocked_off) + Int(@night.hearing_ending() == :clocked_off)

  // Until there's a move or a rival, the case on the table is the only one that's been presented.
  claim if @moves.is_empty() {
    @night.history.rounds.is_empty() and @night.stage is :choosing(_)
  }
  claim if @night.rival is none { @night.history.replaced is none }

  // There's at most one hearing.
  claim @moves.count(move => move is :begin_hearing(_)) == Int(@night.hearing is not none)

pub fn Logbook.new(number: u16) -> Logbook { Logbook { night: Night(number), moves: [] } }

// Returns false, and changes nothing, if there's a rival already. `number` is the rival's night's,
// which a night that hasn't been begun takes as its own.
pub fn Logbook.take_rival(edit self, taken: Rival, number: u16) -> Bool {
  claim result == (old @night.rival is none)
  claim if result { @night.rival == taken } else { identical(self, old self) }
  claim @moves == old @moves
  claim if result and @moves.is_empty() {
    @night.number == number
  } else {
    @night.differs_only_in_rival(old @night)
  }

  // The only case that's ever set aside as replaced is one that really left the table.
  claim @night.history.replaced
    == if @night.stage == old @night.stage {
      old @night.history.replaced
    } else {
      (old @night).stage.case()?.dilemma
    }

  // As with a move, whatever has been on the table is remembered, and isn't put there again.
  claim every earlier: Dilemma {
    if has_presented(old @night, earlier) {
      has_presented(@night, earlier)
        and (@night.stage == old @night.stage
          or (@night.stage is :choosing(case) and not case.dilemma.repeats(earlier)))
    }
  }

  if @night.rival is none and @moves.is_empty() {
    replaced = if Night(number).stage == @night.stage { none } else { @night.stage.case()?.dilemma }
    if replaced is not none { @former_number = @night.number }
    @night = Night(number, replaced: replaced)
  }

  @night.take_rival(taken)
}

spec fn is_open(night: Night, move: Move) -> Bool {
  match (night.stage, move) {
    (:choosing(_), :flatten(_)) => true
    (:choosing(_), :clock_off) => not night.history.rounds.is_empty()
    (:explaining(case, _), :stand) => night.code.verdict(case.dilemma) is not none
    (:explaining(case, flattened), :give(reason)) =>
      flaw_in(reason, night.code, case.dilemma, flattened) is none
    (:over(_), :begin_hearing(_)) => night.rival is not none and night.hearing is none
    else => false
  }
}

spec fn has_presented(night: Night, dilemma: Dilemma) -> Bool {
  night.stage.case()?.dilemma == dilemma
    or night.history.unplayed == dilemma
    or night.history.replaced == dilemma
    or any round in night.history.rounds { round.case.dilemma == dilemma }
}

// Returns false, and changes nothing, if the move isn't allowed now.
pub fn Logbook.play(edit self, move: Move) -> Bool {
  claim result == is_open(old @night, move)
  claim if result { @moves == old @moves + [move] } else { identical(self, old self) }
  claim @night.rival == old @night.rival and @night.history.replaced == old @night.history.replaced
  claim if (old @night).shifts_ending() is some(ending) { @night.shifts_ending() == ending }
  claim if result and move is :flatten(track) {
    @night.stage is :explaining(_, hit) and hit == track
  }

  // Whatever has been on the table is remembered for as long as another case could follow, and no
  // move puts it there again, except in a hearing under the original procedure.
  claim every earlier: Dilemma {
    if has_presented(old @night, earlier) {
      has_presented(@night, earlier) or @night.hearing_ending() is not none
    }
  }

  claim if result and @night.stage is :choosing(case) and @night.hearing?.procedure != :original {
    every earlier: Dilemma {
      not (has_presented(old @night, earlier) and case.dilemma.repeats(earlier))
    }
  }

  claim if result and move is :begin_hearing(procedure) { @night.hearing?.procedure == procedure }
  claim if old @night.hearing is some(sitting) { @night.hearing == sitting }

  is_allowed = match move {
    :flatten(track) => @night.flatten(track)
    :give(reason) => @night.give(reason)
    :stand => @night.stand()
    :clock_off => @night.clock_off()
    :begin_hearing(procedure) => @night.begin_hearing(procedure)
  }

  if is_allowed { @moves.push(move) }
  is_allowed
}

// The night's number and then its moves, as in "0-upper-number.music-lower-stand-off". A rival
// goes before the moves and a checksum after them, so that no cut leaves a whole night behind. A
// former number goes before the rival, as in "15-was-0-vs-…".
pub fn Logbook.text(self) -> Text {
  opponent = @night.rival else return "{@night.number}{@move_words()}"
  former: Text = if @former_number is some(number) { "-was-{number}" } else { "" }
  sealed("{@night.number}{former}-vs-{rival_words(opponent).join("-")}{@move_words()}")
}

// A link always has a checksum. With no rival, "alone" says that one is due, or else a cut could
// leave what looks like an old link, which has none.
pub fn Logbook.link(self) -> Text {
  if @night.rival is none { sealed("{@night.number}-alone{@move_words()}") } else { @text() }
}

fn Logbook.move_words(self) -> Text { @moves.map(move => "-{word_for(move)}").join("") }

pub fn Logbook.read(text: Str) -> Logbook? {
  words = text.split('-').list()
  number = try read_number(words[0])
  var logbook = Logbook(number), next = 1, end = words.size
  if words is [_, "was", former, "vs", ..] {
    logbook = Logbook(try read_number(former))
    next += 2
  }

  has_rival = words.get(next) == "vs"
  if has_rival or words.get(next) == "alone" {
    if text != sealed(text.cut_last('-').0) { return none }
    next += 1
    end -= 1
  }

  if has_rival {
    (opponent, length) = try read_rival(words[next..end])
    _ = logbook.take_rival(opponent, number)
    next += length
  }

  for word in words[next..end] {
    if not logbook.play(try move_for(word)) { return none }
  }

  logbook
}

fn read_number(word: Str) -> u16? { u16.of(try word.to_int()) }

fn sealed(body: Str) -> Text { "{body}-{Int(crc.crc32(0, body)).hex(8)}" }

// A nickname and then each line of a code, as in "reasonable-music-spare-music-but-rarity".
fn rival_words(opponent: Rival) -> List<Text> {
  var words: List<Text> = [opponent.nickname.temperament.name, opponent.nickname.idea.name]
  for article in opponent.code.articles {
    for clause, reason in article.reasons {
      words.push(if clause == 0 { "spare" } else { "but" })
      words.push(word_for(:give(reason)))
    }
  }

  words
}

// The rival that these words begin with, and how many of them it takes up.
fn read_rival(words: [Str]) -> (Rival, Size)? {
  [temperament, idea, ..] = words else return none
  earned = Nickname {
    temperament: try Temperament.from_name(temperament),
    idea: try Idea.from_name(idea),
  }

  var articles = List<Article>(), length = 2
  while words[length..] is [lead, line, ..] and lead is "spare" | "but" {
    :give(reason) = try move_for(line) else return none
    if lead == "spare" { articles.push(Article { reasons: [] }) }
    if articles.is_empty() { return none }
    articles[articles.size - 1].reasons.push(reason)
    length += 2
  }

  (try Rival.from(earned, Code.of(articles)), length)
}

fn word_for(move: Move) -> Text {
  match move {
    :flatten(track) => track.name
    :give(reason) => reason.ideas.map(idea => idea.name).join(".")
    :stand => "stand"
    :clock_off => "off"
    :begin_hearing(:original) => "hearing"
    :begin_hearing(:revised) => "trial"
  }
}

fn move_for(word: Str) -> Move? {
  if word == "stand" { return :stand }
  if word == "off" { return :clock_off }
  if word == "hearing" { return :begin_hearing(:original) }
  if word == "trial" { return :begin_hearing(:revised) }
  if Track.from_name(word) is some(track) { return :flatten(track) }

  var ideas = List<Idea>()
  for name in word.split('.') { ideas.push(try Idea.from_name(name)) }
  :give(Reason { ideas })
}
