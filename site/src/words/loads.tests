import ../rules/samples { accordions, classic, lunch }

expect name(lunch) == "the foreman's lunch"
expect name(accordions) == "six borrowed accordions"
expect name(Load { thing: :lunch, amount: :ten, owner: :you }) == "your ten lunches"
expect name(Load { thing: :duck }) == "a stray rubber duck"

test "each mark on a load is stated, in words that suit its number" {
  marked = Load { ..accordions, is_promised: true, is_irreplaceable: true, is_trespassing: true }
  dilemma = Dilemma { ..classic, lower: marked }
  expect notable_features(dilemma, :upper).map(feature => fact(dilemma, feature))
    == ["Just one", "Belongs to the foreman"]
  expect notable_features(dilemma, :lower).map(feature => fact(dilemma, feature)) == [
    "Six of them", "Borrowed", "You promised to protect them",
    "Irreplaceable: the maker has repented", "Left past a Keep Clear sign",
  ]
}
