// One game, and the moves that it allows. Its cases come from the timetable of shifts, and then
// from the hearing, if there's a rival.
import ./case { Case, Ending, Outcome, Round, Stage }
import ./code { Citation, Code }
import ./dilemma { Dilemma, Track }
import ./hearing { Hearing, max_disputes }
import ./history { History }
import ./judgment { flaw_in, judge }
import ./procedure { Procedure }
import ./reason { Reason }
import ./rival { Rival }
import ./timetable { cases_per_shift, is_dawn, is_due, is_fair, keeps_hours, shifts, true_ending }

pub const max_cases = shifts * cases_per_shift + max_disputes

pub type Night {
  pub readonly number: u16,
  pub readonly code: Code,
  pub readonly history: History,
  pub readonly stage: Stage,
  pub readonly rival: Rival? = none,
  pub readonly hearing: Hearing? = none,
}
  // No case is presented twice.
  claim every later, round in @history.rounds {
    every earlier in 0..later {
      not round.case.dilemma.repeats(@history.rounds[earlier].case.dilemma)
    }
  }
  claim if @stage.case() is some(case) {
    every round in @history.rounds { not case.dilemma.repeats(round.case.dilemma) }
  }

  // Nor is the one that was left on the table, except in a hearing under the original procedure.
  claim (@history.unplayed is not none) == (@shifts_ending() == :clocked_off)
  claim if @history.unplayed is some(left) and @hearing?.procedure != :original {
    stays_away(left, @history.rounds, @stage)
  }

  // Nor is the one that was replaced, in any shift or hearing.
  claim if @history.replaced is some(gone) { stays_away(gone, @history.rounds, @stage) }

  // The ghost plays fair, in the shifts and in the hearing.
  claim if @hearing is some(sitting) {
    @rival is some(opponent) and sitting.allows(@stage, @code, opponent.code, @history)
  } else if @stage.case() is some(case) {
    is_fair(case, @code, @history) and is_due(case, @code, @history)
  }

  // A follow-up or a dispute in the wreckage was made from a case before it.
  claim every position, round in @history.rounds {
    if round.case.kind is :follow_up(source) | :dispute(source, _) { source < position }
  }

  // The night keeps to its shifts, and has only disputes after them, so it comes to an end.
  claim shift_cases(@history.rounds, @hearing)
    <= @history.rounds.size
    <= shift_cases(@history.rounds, @hearing) + max_disputes
  claim keeps_hours(@history.rounds[..shift_cases(@history.rounds, @hearing)])
  claim shift_cases(@history.rounds, @hearing) <= shifts * cases_per_shift
  claim every position, round in @history.rounds {
    (round.case.kind is :dispute(..)) == (position >= shift_cases(@history.rounds, @hearing))
  }

  // The shifts give the real reason why they ended, which a hearing then keeps.
  claim if @hearing is none and @stage is :over(ending) { ending == true_ending(@code, @history) }

  // No two reasons are set against each other twice.
  claim every later, round in @history.rounds {
    every earlier in 0..later {
      if round.case.kind is :dispute(_, clash)
          and @history.rounds[earlier].case.kind is :dispute(_, other) {
        not clash.repeats(other)
      }
    }
  }

  // In a dispute, to go against one code is to follow the other.
  claim every round in @history.rounds {
    if round.case.kind is :dispute(..) {
      @rival is some(opponent)
        and opponent.code.verdict(round.case.dilemma) is some(theirs)
        and round.is_defiant() == (theirs.spare != round.flattened)
    }
  }

  // Every line of the code was written in some round.
  claim every at: Citation {
    @code.reason_at(at) is none or any round in @history.rounds { round.wrote() == at }
  }

  // Every line that was written is still there, and speaks for the choice that it was given for.
  claim every round in @history.rounds {
    if round.wrote() is some(at) {
      @code.says(at, round.case.dilemma) == round.flattened.other()
    }
  }

// This case, which was set aside, hasn't been played and isn't on the table.
spec fn stays_away(set_aside: Dilemma, rounds: [Round], stage: Stage) -> Bool {
  (every round in rounds { not round.case.dilemma.repeats(set_aside) })
    and if stage.case() is some(case) { not case.dilemma.repeats(set_aside) }
}

spec fn shift_cases(rounds: [Round], sitting: Hearing?) -> Int { sitting?.start else rounds.size }

// The first night is number 0. Each starts with the runaways that the night before didn't reach.
pub fn Night.new(number: u16, replaced: Dilemma? = none) -> Night {
  claim result.number == number and result.stage is :choosing(_) and result.rival is none
  claim result.history.rounds.is_empty()
    and every at: Citation { result.code.reason_at(at) is none }
  claim result.history.replaced == replaced

  (code, history) = (Code(), History { replaced })
  Night { number, code, history, stage: timetable.next_stage(number, code, history) }
}

pub fn Night.shifts_ending(self) -> Ending? {
  if @hearing is some(sitting) { return sitting.shifts_ending }
  if @stage is :over(ending) { ending } else { none }
}

pub fn Night.hearing_ending(self) -> Ending? {
  if @hearing is not none and @stage is :over(ending) { ending } else { none }
}

pub fn Night.is_hearing_on_offer(self) -> Bool {
  @stage is :over(_) and @rival is not none and @hearing is none
}

// When the player has given way in a dispute, this is the rival's deciding reason.
pub fn Night.ready_exception(self) -> Reason? {
  claim (result is not none)
    == (@hearing is not none
      and @stage is :explaining(case, flattened)
      and @code.verdict(case.dilemma)?.spare == flattened)

  // It's always one that will be taken.
  claim if result is some(reason) and @stage is :explaining(case, flattened) {
    @rival is some(opponent)
      and opponent.code.verdict(case.dilemma)?.reason == reason
      and flaw_in(reason, @code, case.dilemma, flattened) is none
  }

  :explaining(case, flattened) = @stage else return none
  :dispute(_, clash) = case.kind else return none
  if judge(@code, case.dilemma, flattened) is :contradiction(_) { clash.theirs } else { none }
}

// Each of the methods below returns false, and changes nothing, if its move isn't allowed now.

// A night has one rival, and nothing else about it changes when that's taken.
pub fn Night.take_rival(edit self, taken: Rival) -> Bool {
  claim result == (old @rival is none)
  claim @differs_only_in_rival(old self) and @rival == ((old @rival) else taken)

  if @rival is not none { return false }
  @rival = taken
  true
}

pub fn Night.flatten(edit self, track: Track) -> Bool {
  claim result == (old @stage is :choosing(_))
  claim identical(self, Night { ..old self, stage: @stage })
  claim if old @stage is :choosing(case) {
    @stage == :explaining(case, track)
  } else {
    @stage == old @stage
  }

  :choosing(case) = @stage else return false
  @stage = :explaining(case, track)
  true
}

// The player leaves their code as it is, whether they obeyed it or not.
pub fn Night.stand(edit self) -> Bool {
  claim result
    == (old @stage is :explaining(case, _) and (old @code).verdict(case.dilemma) is not none)
  claim identical(@code, old @code)
  claim if result {
    records_case(old self, self) and moves_on(self)
  } else {
    identical(self, old self)
  }

  // The round cites the line that decided the case.
  claim if result {
    @history.rounds.last() is some(round)
      and round.outcome is :accepted(at) | :lapsed(at)
      and @code.verdict(round.case.dilemma)?.citation == at
  }

  :explaining(case, flattened) = @stage else return false
  outcome: Outcome = match judge(@code, case.dilemma, flattened) {
    :silence => return false
    :agreement(verdict) => :accepted(verdict.citation)
    :contradiction(verdict) => :lapsed(verdict.citation)
  }

  @record(Round { case, flattened, outcome }, copy @code)
  true
}

// The player gives a reason for their choice, and it goes in their code.
pub fn Night.give(edit self, reason: Reason) -> Bool {
  claim result
    == (old @stage is :explaining(case, flattened)
      and flaw_in(reason, old @code, case.dilemma, flattened) is none)
  claim if result {
    records_case(old self, self) and moves_on(self)
  } else {
    identical(self, old self)
  }

  // The reason goes in where it belongs, and no other line is gained or lost. The round cites it,
  // and the code then agrees with the choice.
  claim if result {
    @history.rounds.last() is some(round)
      and round.wrote() is some(at)
      and @code.extends(old @code, at, reason)
      and (old @code).is_place_for(at, round.case.dilemma, round.flattened.other())
      and @code.verdict(round.case.dilemma)?.spare == round.flattened.other()
  }

  :explaining(case, flattened) = @stage else return false
  if flaw_in(reason, @code, case.dilemma, flattened) is not none { return false }

  is_exception = judge(@code, case.dilemma, flattened) is :contradiction(_)
  var code = copy @code
  citation = code.adopt(reason, case.dilemma, flattened.other())
  outcome: Outcome = if is_exception { :excepted(citation) } else { :stated(citation) }
  @record(Round { case, flattened, outcome }, code)
  true
}

// The player ends the shifts or the hearing early, which takes at least one wreck to look back on.
pub fn Night.clock_off(edit self) -> Bool {
  claim result == (old @stage is :choosing(_) and not @history.rounds.is_empty())
  claim identical(self, Night { ..old self, stage: @stage, history: @history })
  claim @stage == if result { Stage.over(:clocked_off) } else { old @stage }
  claim if result and @hearing is none {
    identical(@history, History { ..old @history, unplayed: (old @stage).case()?.dilemma })
  } else {
    identical(@history, old @history)
  }

  :choosing(case) = @stage else return false
  if @history.rounds.is_empty() { return false }
  if @hearing is none { @history.unplayed = case.dilemma }
  @stage = :over(:clocked_off)
  true
}

pub fn Night.begin_hearing(edit self, procedure: Procedure) -> Bool {
  claim result == (old self).is_hearing_on_offer()
  claim identical(self, Night { ..old self, stage: @stage, hearing: @hearing })
  claim @shifts_ending() == (old self).shifts_ending()
  claim if result {
    @hearing?.procedure == procedure and moves_on(self)
  } else {
    identical(self, old self)
  }

  (:over(shifts_ending), some(opponent), none) = (@stage, @rival, @hearing) else return false
  sitting = Hearing { procedure, start: @history.rounds.size, shifts_ending }
  @stage = sitting.next_stage(@code, opponent.code, @history)
  @hearing = sitting
  true
}

pub spec fn Night.differs_only_in_rival(self, other: Night) -> Bool {
  identical(self, Night { ..other, rival: @rival })
}

// The case that was on the table joins the history, with the choice that was really made. It counts
// as an exception or a lapse just when the code, as it stood, required the other choice.
spec fn records_case(before: Night, after: Night) -> Bool {
  before.stage is :explaining(case, flattened)
    and after.number == before.number
    and after.history.unplayed == before.history.unplayed
    and after.history.replaced == before.history.replaced
    and after.rival == before.rival
    and after.hearing == before.hearing
    and after.history.rounds.last() is some(round)
    and after.history.rounds == before.history.rounds + [round]
    and round.case == case
    and round.flattened == flattened
    and (round.outcome is :excepted(_) | :lapsed(_))
      == (before.code.verdict(case.dilemma) is some(verdict) and verdict.spare == flattened)
}

// The next case is waiting for its choice, unless the last shift or the hearing has run its course.
spec fn moves_on(night: Night) -> Bool {
  night.stage is :choosing(_) | :over(:worked_through | :ghost_gave_up)
    and (night.stage is :choosing(_)
      or night.hearing is not none
      or is_dawn(night.code, night.history))
}

fn Night.record(edit self, round: Round, take code: Code) {
  proved require @stage.case() == round.case
  proved require round.is_defiant() == (@code.verdict(round.case.dilemma)?.spare == round.flattened)
  proved require if round.wrote() is some(at) {
    code.reason_at(at) is some(reason)
      and code.extends(@code, at, reason)
      and reason.spares(round.case.dilemma) == round.flattened.other()
  } else {
    identical(code, @code)
  }

  claim @history.rounds == old @history.rounds + [round]
    and identical(@code, old code)
    and @number == old @number
  claim moves_on(self) and @rival == old @rival and @hearing == old @hearing
  claim @history.unplayed == old @history.unplayed and @history.replaced == old @history.replaced

  @history.rounds.push(round)
  @code = code
  @stage = if @hearing is some(sitting) and @rival is some(opponent) {
    sitting.next_stage(@code, opponent.code, @history)
  } else {
    timetable.next_stage(@number, @code, @history)
  }
}
