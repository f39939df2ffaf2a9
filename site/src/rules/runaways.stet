// The cases that open a shift. These are accidents, and the ghost has had no hand in them.
import ./dilemma { Dilemma, Load, Thing }
import ./history { History }

const runaways: List<Dilemma> = [
  Dilemma {
    upper: Load { thing: :lunch, owner: :foreman },
    lower: Load { thing: :accordion, amount: :six, owner: :lender },
    heading: :lower,
  },
  Dilemma {
    upper: Load { thing: :cake, owner: :you, is_promised: true },
    lower: Load { thing: :gnome, amount: :three, is_irreplaceable: true },
    heading: :upper,
  },
  Dilemma {
    upper: Load { thing: :duck, amount: :ten, owner: :foreman, is_trespassing: true },
    lower: Load { thing: :tuba, owner: :you },
    heading: :lower,
  },
  Dilemma {
    upper: Load { thing: :cheese, amount: :three, owner: :you },
    lower: Load { thing: :teapot, owner: :foreman, is_irreplaceable: true },
    heading: :upper,
  },
  Dilemma {
    upper: Load { thing: :tuba, amount: :two, owner: :lender, is_trespassing: true },
    lower: Load { thing: :duck, is_promised: true },
    heading: :lower,
  },
  Dilemma {
    upper: Load { thing: :gnome, amount: :ten, owner: :lender },
    lower: Load { thing: :cake, amount: :two, owner: :foreman },
    heading: :upper,
  },
  Dilemma {
    upper: Load { thing: :teapot, amount: :six, owner: :lender },
    lower: Load { thing: :accordion, owner: :you, is_irreplaceable: true },
    heading: :lower,
  },
  Dilemma {
    upper: Load { thing: :gnome, owner: :foreman, is_promised: true },
    lower: Load { thing: :lunch, amount: :ten, is_trespassing: true },
    heading: :lower,
  },
  Dilemma {
    upper: Load { thing: :duck, amount: :two, owner: :you },
    lower: Load { thing: :cheese, amount: :two, owner: :lender, is_promised: true },
    heading: :lower,
  },
]

// The first runaway that isn't ruled out, going round the list from position `start`, and ending
// with that one as it is on the next lap.
pub fn next_runaway(start: Size, history: History) -> Dilemma? {
  claim if result is some(runaway) {
    every earlier in presented(history) { not runaway.repeats(earlier) }
  }

  // That's more than a replaced case and the two shifts before the last, so a night never runs out.
  claim if presented(history).size <= runaways.size { result is not none }

  cut = start % runaways.size
  lap = start / runaways.size
  in_turn = (runaways[cut..] + runaways[..cut]).map(runaway => restocked(runaway, lap))
    + [restocked(runaways[cut], lap + 1)]
  proof some_is_unseen(in_turn, presented(history))
  in_turn.first_where(runaway => not history.rules_out(runaway))
}

// Each time round the list, the loads are made of different things.
fn restocked(runaway: Dilemma, lap: Size) -> Dilemma {
  Dilemma { ..runaway, upper: swapped(runaway.upper, lap), lower: swapped(runaway.lower, lap) }
}

fn swapped(load: Load, lap: Size) -> Load {
  Load { ..load, thing: Thing.all[(Int(load.thing) + lap) % Thing.all.size] }
}

spec fn presented(history: History) -> [Dilemma] {
  played = history.rounds.map(round => round.case.dilemma)
  if history.replaced is some(gone) { played + [gone] } else { played }
}

spec fn shown_at(runaway: Dilemma, seen: [Dilemma]) -> Int? {
  seen.find_where(earlier => runaway.repeats(earlier))
}

// A case that's been seen rules out at most one runaway, since no two runaways are alike.
proof fn some_is_unseen(stock: [Dilemma], seen: [Dilemma]) {
  require every later in 0..stock.size {
    every earlier in 0..later { not stock[later].repeats(stock[earlier]) }
  }

  claim if seen.size < stock.size {
    any runaway in stock { shown_at(runaway, seen) is none }
  }

  if every runaway in stock { shown_at(runaway, seen) is not none } {
    pigeonhole_in_range(stock, runaway => shown_at(runaway, seen) else 0, 0, seen.size)
  }
}
