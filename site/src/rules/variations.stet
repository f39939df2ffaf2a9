// Every dilemma that's a given number of changes away from another.
import ./dilemma { Amount, Dilemma, Load, Owner, Thing, Track }
import ./features { distance, load_distance }

// The load with and without its promise, its rarity and its trespass.
fn markings(load: Load) -> List<Load> {
  claim every other: Load {
    if (other.thing, other.amount, other.owner) == (load.thing, load.amount, load.owner) {
      result.has(other)
    }
  }

  var loads = List<Load>()
  for is_promised in [false, true] {
    for is_irreplaceable in [false, true] {
      loads.push(Load { ..load, is_promised, is_irreplaceable, is_trespassing: false })
      loads.push(Load { ..load, is_promised, is_irreplaceable, is_trespassing: true })
    }
  }

  loads
}

fn piles(thing: Thing, amount: Amount) -> List<Load> {
  claim every load: Load {
    if load.thing == thing and load.amount == amount { result.has(load) }
  }

  Owner.all.flat_map(owner => markings(Load { thing, amount, owner }))
}

fn loads_of(thing: Thing) -> List<Load> {
  claim every load: Load {
    if load.thing == thing { result.has(load) }
  }

  Amount.all.flat_map(amount => piles(thing, amount))
}

fn all_loads() -> List<Load> {
  claim every load: Load { result.has(load) }

  Thing.all.flat_map(thing => loads_of(thing))
}

fn load_variations(base: Load, changes: Int) -> List<Load> {
  claim every load: Load { result.has(load) == (load_distance(base, load) == changes) }

  if changes < 0 { return [] }
  if changes == 0 { return [base] }
  all_loads().filter(load => load_distance(base, load) == changes)
}

fn pairings(uppers: [Load], lowers: [Load], heading: Track) -> List<Dilemma> {
  claim every dilemma: Dilemma {
    result.has(dilemma)
      == (uppers.has(dilemma.upper) and lowers.has(dilemma.lower) and dilemma.heading == heading)
  }

  uppers.flat_map(upper => lowers.map(lower => Dilemma { upper, lower, heading }))
}

// The changes are shared out in every possible way among the heading and the two loads.
pub fn variations(base: Dilemma, changes: u8) -> List<Dilemma> {
  claim every dilemma: Dilemma { result.has(dilemma) == (distance(base, dilemma) == changes) }

  var found = List<Dilemma>()
  for to_upper in 0..Int(changes) + 1 {
    invariant every dilemma: Dilemma {
      found.has(dilemma)
        == (distance(base, dilemma) == changes
          and load_distance(base.upper, dilemma.upper) < to_upper)
    }

    uppers = load_variations(base.upper, to_upper)
    left = Int(changes) - to_upper
    found.extend(pairings(uppers, load_variations(base.lower, left), base.heading))
    found.extend(pairings(uppers, load_variations(base.lower, left - 1), base.heading.other()))
  }

  found
}
