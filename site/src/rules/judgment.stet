// What the ghost may say about a choice, and which reasons he'll take for it.
import ./code { Code, Verdict }
import ./dilemma { Dilemma, Track }
import ./reason { Idea, Reason, max_ideas }

pub type Judgment = silence | agreement(Verdict) | contradiction(Verdict)

pub fn judge(code: Code, dilemma: Dilemma, flattened: Track) -> Judgment {
  claim match result {
    :silence => code.is_silent(dilemma)
    :agreement(verdict) => code.requires(dilemma, verdict) and verdict.spare != flattened
    :contradiction(verdict) => code.requires(dilemma, verdict) and verdict.spare == flattened
  }

  // Nobody is accused without a sentence of their own that's true of the load they flattened, and
  // untrue of the one they spared.
  claim if result is :contradiction(verdict) {
    code.has(verdict.reason)
      and (every idea in verdict.reason.ideas { idea.fits(dilemma, flattened) })
      and (any idea in verdict.reason.ideas { not idea.fits(dilemma, flattened.other()) })
  }

  verdict = code.verdict(dilemma) else return :silence
  if verdict.spare == flattened { :contradiction(verdict) } else { :agreement(verdict) }
}

// A code never requires two things of the same dilemma, so there's always a way to obey it.
pub proof fn verdicts_are_unique(code: Code, dilemma: Dilemma, a: Verdict, b: Verdict) {
  require code.requires(dilemma, a) and code.requires(dilemma, b)
  claim a == b
}

pub type Flaw = empty | too_long | jumbled | untrue | true_of_both | nothing_new

// What's wrong with giving this reason for this choice, if anything.
pub fn flaw_in(reason: Reason, code: Code, dilemma: Dilemma, flattened: Track) -> Flaw? {
  // A reason of a fair length that picks out the spared load is taken, and no other is. The only
  // one that's refused is already in a code that agrees with the choice.
  claim (result is none)
    == (reason.spares(dilemma) == flattened.other()
      and reason == Reason.of(reason.ideas)
      and 1 <= reason.ideas.size <= max_ideas
      and not (code.has(reason) and code.verdict(dilemma)?.spare == flattened.other()))

  if reason.ideas.is_empty() { return :empty }
  if reason.ideas.size > max_ideas { return :too_long }
  if reason != Reason.of(reason.ideas) { return :jumbled }
  if not reason.fits(dilemma, flattened.other()) { return :untrue }
  if reason.fits(dilemma, flattened) { return :true_of_both }

  // A reason that was outranked can be given again, to raise it above the one that was defied.
  if code.has(reason) and judge(code, dilemma, flattened) is :agreement(_) { return :nothing_new }
  none
}

// Nobody is stuck for an answer, or forced to admit a lapse. Unless the code already agrees with a
// choice, some single idea is taken as a reason for it.
pub proof fn some_reason_is_taken(code: Code, dilemma: Dilemma, flattened: Track) {
  require code.verdict(dilemma)?.spare != flattened.other()
  claim any idea: Idea {
    flaw_in(Reason { ideas: [idea] }, code, dilemma, flattened) is none
  }

  // The lever was either thrown or left alone, and each of those is an idea.
  lever: Idea = if flattened == dilemma.heading { :leaving_alone } else { :taking_charge }
  prove flaw_in(Reason { ideas: [lever] }, code, dilemma, flattened) is none
}
