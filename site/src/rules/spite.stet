// Which of the nearest traps the ghost likes best. This is taste, and no rule depends on it.
import ./code { Code, Verdict }
import ./dilemma { Dilemma, Track }
import ./ghost { has_faced }
import ./reason { Idea, ideas_favoring }
import ./search { FollowUp }

// How much it hurts to override an idea.
table sting(idea: Idea) -> Int {
  :promises                        => 7
  :rarity                          => 6
  :number                          => 6
  :self_interest                   => 5
  :ownership                       => 4
  :fair_warning                    => 4
  :rank                            => 3
  :appetite or :music              => 2
  :leaving_alone or :taking_charge => 1
}

// An objection hurts far more if the reason has never faced it, and more still if no reason has.
fn bite(idea: Idea, verdict: Verdict, seen: [Dilemma]) -> Int {
  if seen.any(earlier => has_faced(verdict.reason, [idea], earlier)) { return sting(idea) }
  has_come_up = seen.any(earlier => Track.all.any(track => idea.favors(earlier, track)))
  sting(idea) * (if has_come_up { 3 } else { 4 })
}

// The objection that the ghost will rub in.
pub fn sorest_point(dilemma: Dilemma, verdict: Verdict, seen: [Dilemma]) -> Idea? {
  ideas_favoring(dilemma, verdict.spare.other()).max_by(idea => bite(idea, verdict, seen))
}

fn spite(code: Code, seen: [Dilemma], trap: FollowUp) -> Int {
  verdict = code.verdict(trap.dilemma) else panic("a trap always has a verdict")
  hurt = ideas_favoring(trap.dilemma, verdict.spare.other()).sum(idea => bite(idea, verdict, seen))
  comfort = ideas_favoring(trap.dilemma, verdict.spare).sum(idea => sting(idea))

  // A recent case is fresh in the mind, and the reason that decided the last one is the proudest.
  is_proudest = seen.last() is some(last) and code.verdict(last)?.citation == verdict.citation
  is_dull = trap.dilemma.upper.thing == trap.dilemma.lower.thing
  hurt - comfort + 6 * trap.source + 20 * Int(is_proudest) - 5 * Int(is_dull)
}

pub fn favorite(code: Code, seen: [Dilemma], traps: [FollowUp]) -> FollowUp? {
  claim match result {
    some(trap) => traps.has(trap)
    none => traps.is_empty()
  }

  traps.max_by(trap => spite(code, seen, trap))
}
