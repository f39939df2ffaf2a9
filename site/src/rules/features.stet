// The features of a dilemma that the ghost can change, and how far apart two dilemmas are.
import ./dilemma { Amount, Dilemma, Load, Owner, Thing, Track }

pub type Detail = thing | amount | owner | promise | rarity | trespass
pub type Feature = heading | of(Track, Detail)

fn differ_in(a: Load, b: Load, detail: Detail) -> Bool {
  match detail {
    :thing => a.thing != b.thing
    :amount => a.amount != b.amount
    :owner => a.owner != b.owner
    :promise => a.is_promised != b.is_promised
    :rarity => a.is_irreplaceable != b.is_irreplaceable
    :trespass => a.is_trespassing != b.is_trespassing
  }
}

pub fn is_changed(before: Dilemma, after: Dilemma, feature: Feature) -> Bool {
  match feature {
    :heading => before.heading != after.heading
    :of(track, detail) => differ_in(before.load(track), after.load(track), detail)
  }
}

pub fn load_distance(a: Load, b: Load) -> Int {
  claim 0 <= result <= 6
  claim (result == 0) == (a == b)

  Int(a.thing != b.thing)
    + Int(a.amount != b.amount)
    + Int(a.owner != b.owner)
    + Int(a.is_promised != b.is_promised)
    + Int(a.is_irreplaceable != b.is_irreplaceable)
    + Int(a.is_trespassing != b.is_trespassing)
}

// How many features have to change to turn one dilemma into the other.
pub fn distance(a: Dilemma, b: Dilemma) -> Int {
  claim result >= 0
  claim (result == 0) == (a == b)

  load_distance(a.upper, b.upper) + load_distance(a.lower, b.lower) + Int(a.heading != b.heading)
}

fn changed_details(before: Load, after: Load) -> List<Detail> {
  claim every detail: Detail { result.has(detail) == differ_in(before, after, detail) }
  claim result.size == load_distance(before, after)

  Detail.all.filter(detail => differ_in(before, after, detail))
}

// The features to mark: all those that differ, and no others.
pub fn changes(before: Dilemma, after: Dilemma) -> List<Feature> {
  claim every feature: Feature { result.has(feature) == is_changed(before, after, feature) }
  claim result.size == distance(before, after)

  upper = changed_details(before.upper, after.upper).map(detail => Feature.of(:upper, detail))
  lower = changed_details(before.lower, after.lower).map(detail => Feature.of(:lower, detail))
  heading: List<Feature> = if before.heading != after.heading { [:heading] } else { [] }
  upper + lower + heading
}
