const plain = Dilemma {
  upper: Load { thing: :lunch },
  lower: Load { thing: :tuba },
  heading: :lower,
}

test "each change is listed under its own track" {
  altered = Dilemma {
    upper: Load { thing: :lunch, amount: :six, is_promised: true },
    lower: Load { thing: :duck, owner: :you, is_irreplaceable: true, is_trespassing: true },
    heading: :upper,
  }

  expect distance(plain, altered) == 7
  expect changes(plain, altered) == [
    :of(:upper, :amount), :of(:upper, :promise),
    :of(:lower, :thing), :of(:lower, :owner), :of(:lower, :rarity), :of(:lower, :trespass),
    :heading,
  ]
}

expect changes(plain, plain).is_empty()

test "a dilemma that's upside down is a repeat, unless the cart is heading for the other load" {
  expect plain.mirrored().repeats(plain)
  expect not Dilemma { ..plain.mirrored(), heading: :lower }.repeats(plain)
}
