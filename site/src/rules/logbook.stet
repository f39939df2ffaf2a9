// A night together with the moves that made it, which are all that a save or a link needs to hold.
import ./dilemma { Dilemma, Track }
import ./judgment { flaw_in }
import ./night { Night }
import ./procedure { Procedure }
import ./reason { Reason }
import ./rival { Rival }

pub type Move = flatten(Track) | give(Reason) | stand | clock_off | begin_hearing(Procedure)

pub type Logbook {
  pub readonly night: Night,
  pub readonly moves: List<Move>,
  // The night's number before it took its rival's, if that replaced a case.
  pub readonly former_number: u16? = none,
}
  // The code has every reason that's among the moves, and no other.
  claim every reason: Reason { @night.code.has(reason) == @moves.has(:give(reason)) }

  // What the player ended is never put down to the ghost, nor the other way round.
  claim (@night.stage == :over(:clocked_off)) == (@moves.last() == :clock_off)
  claim @moves.count(move => move == :clock_off)
    == Int(@night.shifts_ending() == :clocked_off) + Int(@night.hearing_ending() == :clocked_off)

  // Until there's a move or a rival, the case on the table is the only one that's been presented.
  claim if @moves.is_empty() {
    @night.history.rounds.is_empty() and @night.stage is :choosing(_)
  }
  claim if @night.rival is none { @night.history.replaced is none }

  // There's at most one hearing.
  claim @moves.count(move => move is :begin_hearing(_)) == Int(@night.hearing is not none)

pub fn Logbook.new(number: u16) -> Logbook { Logbook { night: Night(number), moves: [] } }

// Returns false, and changes nothing, if there's a rival already. `number` is the rival's night's,
// which a night that hasn't been begun takes as its own.
pub fn Logbook.take_rival(edit self, taken: Rival, number: u16) -> Bool {
  claim result == (old @night.rival is none)
  claim if result { @night.rival == taken } else { identical(self, old self) }
  claim @moves == old @moves
  claim if result and @moves.is_empty() {
    @night.number == number
  } else {
    @night.differs_only_in_rival(old @night)
  }

  // The only case that's ever set aside as replaced is one that really left the table.
  claim @night.history.replaced
    == if @night.stage == old @night.stage {
      old @night.history.replaced
    } else {
      (old @night).stage.case()?.dilemma
    }

  // As with a move, whatever has been on the table is remembered, and isn't put there again.
  claim every earlier: Dilemma {
    if has_presented(old @night, earlier) {
      has_presented(@night, earlier)
        and (@night.stage == old @night.stage
          or (@night.stage is :choosing(case) and not case.dilemma.repeats(earlier)))
    }
  }

  if @night.rival is none and @moves.is_empty() {
    replaced = if Night(number).stage == @night.stage { none } else { @night.stage.case()?.dilemma }
    if replaced is not none { @former_number = @night.number }
    @night = Night(number, replaced: replaced)
  }

  @night.take_rival(taken)
}

spec fn is_open(night: Night, move: Move) -> Bool {
  match (night.stage, move) {
    (:choosing(_), :flatten(_)) => true
    (:choosing(_), :clock_off) => not night.history.rounds.is_empty()
    (:explaining(case, _), :stand) => night.code.verdict(case.dilemma) is not none
    (:explaining(case, flattened), :give(reason)) =>
      flaw_in(reason, night.code, case.dilemma, flattened) is none
    (:over(_), :begin_hearing(_)) => night.rival is not none and night.hearing is none
    else => false
  }
}

spec fn has_presented(night: Night, dilemma: Dilemma) -> Bool {
  night.stage.case()?.dilemma == dilemma
    or night.history.unplayed == dilemma
    or night.history.replaced == dilemma
    or any round in night.history.rounds { round.case.dilemma == dilemma }
}

// Returns false, and changes nothing, if the move isn't allowed now.
pub fn Logbook.play(edit self, move: Move) -> Bool {
  claim result == is_open(old @night, move)
  claim if result { @moves == old @moves + [move] } else { identical(self, old self) }
  claim @night.rival == old @night.rival and @night.history.replaced == old @night.history.replaced
  claim if (old @night).shifts_ending() is some(ending) { @night.shifts_ending() == ending }
  claim if result and move is :flatten(track) {
    @night.stage is :explaining(_, hit) and hit == track
  }

  // Whatever has been on the table is remembered for as long as another case could follow, and no
  // move puts it there again, except in a hearing under the original procedure.
  claim every earlier: Dilemma {
    if has_presented(old @night, earlier) {
      has_presented(@night, earlier) or @night.hearing_ending() is not none
    }
  }

  claim if result and @night.stage is :choosing(case) and @night.hearing?.procedure != :original {
    every earlier: Dilemma {
      not (has_presented(old @night, earlier) and case.dilemma.repeats(earlier))
    }
  }

  claim if result and move is :begin_hearing(procedure) { @night.hearing?.procedure == procedure }
  claim if old @night.hearing is some(sitting) { @night.hearing == sitting }

  is_allowed = match move {
    :flatten(track) => @night.flatten(track)
    :give(reason) => @night.give(reason)
    :stand => @night.stand()
    :clock_off => @night.clock_off()
    :begin_hearing(procedure) => @night.begin_hearing(procedure)
  }

  if is_allowed { @moves.push(move) }
  is_allowed
}
