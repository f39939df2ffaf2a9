import ./dilemma { Load, Thing }
import ./samples { accordions, classic, lunch }

expect ideas_favoring(classic, :upper) == [:leaving_alone, :rank, :appetite]
expect ideas_favoring(classic, :lower) == [:number, :ownership, :taking_charge, :music]

test "promises, rarity, fair warning, self-interest and the lever each go by their own feature" {
  heirloom = Load { thing: :gnome, owner: :you, is_promised: true, is_irreplaceable: true }
  stray = Load { thing: :duck, is_trespassing: true }
  dilemma = Dilemma { upper: heirloom, lower: stray, heading: :upper }
  expect ideas_favoring(dilemma, :upper)
    == [:promises, :taking_charge, :rarity, :fair_warning, :self_interest]
  expect ideas_favoring(dilemma, :lower) == [:leaving_alone]
}

test "a reason needs all of its ideas to be true of one load" {
  expect Reason { ideas: [:number, :ownership] }.spares(classic) == :lower
  expect Reason { ideas: [:number, :appetite] }.spares(classic) is none
}

test "an idea that's true of both loads says nothing alone, but can narrow another" {
  both_borrowed = Dilemma { ..classic, upper: Load { ..lunch, owner: :lender } }
  expect Reason { ideas: [:ownership] }.spares(both_borrowed) is none
  expect Reason { ideas: [:ownership, :number] }.spares(both_borrowed) == :lower
}

test "equal numbers favor neither load" {
  tied = Dilemma { ..classic, lower: Load { ..accordions, amount: :one } }
  expect Reason { ideas: [:number] }.spares(tied) is none
}

fn things_that_fit(idea: Idea) -> List<Thing> {
  Thing.all.filter(thing => idea.fits(Dilemma { ..classic, upper: Load { thing } }, :upper))
}

expect things_that_fit(:appetite) == [:lunch, :cake, :cheese]
expect things_that_fit(:music) == [:accordion, :tuba]
