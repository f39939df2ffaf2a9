import ../rules/dilemma { Amount }
import ../rules/features
import ../rules/samples { accordions, classic, lunch }

expect bare_name(lunch) == "the foreman's lunch"
expect bare_name(accordions) == "six borrowed accordions"
expect bare_name(Load { thing: :lunch, amount: :ten, owner: :you }) == "your ten lunches"
expect bare_name(Load { thing: :duck }) == "a stray rubber duck"

test "no two loads have the same name, unless they differ only in their marks" {
  names = Thing.all.flat_map(
    thing => Amount.all.flat_map(amount => Owner.all.map(owner => bare_name(Load {
      thing,
      amount,
      owner,
    })))
  )
  expect Set.of(names).size == 8 * 5 * 4
}

test "a load's name says whose it is, and how many" {
  load = Load { thing: :duck, amount: each(Amount.all), owner: each(Owner.all) }
  whose = ["your ", "the foreman's ", " borrowed ", " stray "][Int(load.owner)]
  expect bare_name(load).contains(whose)
  expect bare_name(load).contains("{load.amount.name} ") == (load.amount != :one)
}

test "each mark on a load is stated, in words that suit its number" {
  marked = Load { ..accordions, is_promised: true, is_irreplaceable: true, is_trespassing: true }
  dilemma = Dilemma { ..classic, lower: marked }
  expect notable_features(dilemma, :upper).map(feature => fact(dilemma, feature))
    == ["Just one", "Belongs to the foreman"]
  expect notable_features(dilemma, :lower).map(feature => fact(dilemma, feature)) == [
    "Six of them", "Borrowed", "You promised to protect them",
    "Irreplaceable: the maker has repented", "Left past a Keep Clear sign",
  ]
}

test "a change is stated even if it takes something away, or is to the points" {
  changes: List<Feature> = [:of(:upper, :thing), :of(:upper, :promise), :heading]
  expect notable_features(classic, :upper, changes: changes).map(feature => fact(classic, feature))
    == ["Lunch", "Just one", "Belongs to the foreman", "No promise made"]
  expect notable_features(classic, :lower, changes: changes).map(feature => fact(classic, feature))
    == ["Six of them", "Borrowed", "Left alone, the cart takes the lower track"]
}

test "every change is stated exactly once, in words that differ" (before: Dilemma, after: Dilemma) {
  changes = features.changes(before, after)
  stated = Track.all.flat_map(track => notable_features(after, track, changes: changes))
  for change in changes {
    expect stated.count(feature => feature == change) == 1
    expect fact(before, change) != fact(after, change)
  }
}
