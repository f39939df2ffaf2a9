// A night is saved and shared as the player's moves, and is rebuilt by playing them again. So no
// saved text or link can make up a case, a verdict or a code that the rules wouldn't have.
import ./dilemma { Track }
import ./judgment { flaw_in }
import ./night { Night }
import ./reason { Idea, Reason }

pub type Move = flatten(Track) | give(Reason) | stand | clock_off

pub type Logbook { pub readonly night: Night, moves: List<Move> }
  // The code has every reason that's among the moves, and no other.
  claim every reason: Reason { @night.code.has(reason) == @moves.has(:give(reason)) }

  // A night that the player ended is never put down to the ghost, nor the other way round.
  claim (@night.stage == :over(:clocked_off)) == @moves.has(:clock_off)

pub fn Logbook.new(number: u16) -> Logbook { Logbook { night: Night(number), moves: [] } }

spec fn is_open(night: Night, move: Move) -> Bool {
  match (night.stage, move) {
    (:choosing(_), :flatten(_)) => true
    (:choosing(_), :clock_off) => not night.rounds.is_empty()
    (:explaining(case, _), :stand) => night.code.verdict(case.dilemma) is not none
    (:explaining(case, flattened), :give(reason)) =>
      flaw_in(reason, night.code, case.dilemma, flattened) is none
    else => false
  }
}

// Returns false, and changes nothing, if the move isn't allowed now.
pub fn Logbook.play(edit self, move: Move) -> Bool {
  claim result == is_open(old @night, move)
  claim if result { @moves == old @moves + [move] } else { identical(self, old self) }
  claim if result and move is :flatten(track) {
    @night.stage is :explaining(_, hit) and hit == track
  }

  is_allowed = match move {
    :flatten(track) => @night.flatten(track)
    :give(reason) => @night.give(reason)
    :stand => @night.stand()
    :clock_off => @night.clock_off()
  }

  if is_allowed { @moves.push(move) }
  is_allowed
}

// The night's number and then its moves, as in "0-upper-number.music-lower-stand-off".
pub fn Logbook.text(self) -> Text {
  (["{@night.number}"] + @moves.map(move => word_for(move))).join("-")
}

pub fn Logbook.read(text: Str) -> Logbook? {
  (number, moves) = text.cut('-')
  var logbook = Logbook(try u16.of(try number.to_int()))
  words = moves else return logbook
  for word in words.split('-') {
    if not logbook.play(try move_for(word)) { return none }
  }

  logbook
}

fn word_for(move: Move) -> Text {
  match move {
    :flatten(track) => track.name
    :give(reason) => reason.ideas.map(idea => idea.name).join(".")
    :stand => "stand"
    :clock_off => "off"
  }
}

fn move_for(word: Str) -> Move? {
  if word == "stand" { return :stand }
  if word == "off" { return :clock_off }
  if Track.from_name(word) is some(track) { return :flatten(track) }

  var ideas = List<Idea>()
  for name in word.split('.') { ideas.push(try Idea.from_name(name)) }
  :give(Reason { ideas })
}
