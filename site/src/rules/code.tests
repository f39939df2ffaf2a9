import ./dilemma { Load }
import ./samples { accordions, classic, lunch, promised_lunch }

const number = Reason { ideas: [:number] }
const promises = Reason { ideas: [:promises] }
const rarity = Reason { ideas: [:rarity] }
const appetite = Reason { ideas: [:appetite] }
const tied = Dilemma { ..classic, lower: Load { ..accordions, amount: :one } }

fn cite(article: Size, clause: Size) -> Citation { Citation { article, clause } }

expect Code().verdict(classic) is none

test "a first reason becomes the first article, and is silent where it doesn't apply" {
  var code = Code()
  expect code.adopt(number, classic, :lower) == cite(0, 0)
  expect code.verdict(promised_lunch)
    == Verdict { spare: :lower, citation: cite(0, 0), reason: number }
  expect code.verdict(tied) is none
}

test "a later article only decides what the earlier ones leave open" {
  var code = Code()
  _ = code.adopt(number, classic, :lower)
  expect code.adopt(appetite, tied, :upper) == cite(1, 0)
  expect code.verdict(tied)?.citation == cite(1, 0)
  expect code.verdict(classic)?.citation == cite(0, 0)
}

test "the newest exception ranks highest, and the principle still covers the rest" {
  rare_accordions = Dilemma {
    ..promised_lunch,
    lower: Load { ..accordions, is_irreplaceable: true },
  }

  var code = Code()
  _ = code.adopt(number, classic, :lower)
  expect code.adopt(promises, promised_lunch, :upper) == cite(0, 1)
  expect code.adopt(rarity, rare_accordions, :lower) == cite(0, 2)
  expect code.verdict(rare_accordions)?.citation == cite(0, 2)
  expect code.verdict(promised_lunch)?.citation == cite(0, 1)
  expect code.verdict(classic)?.citation == cite(0, 0)
}

test "an exception goes under the article that was defied, and doesn't outrank an earlier one" {
  var code = Code()
  _ = code.adopt(number, classic, :lower)
  _ = code.adopt(appetite, tied, :upper)
  promised_accordion = Dilemma { ..tied, lower: Load { ..tied.lower, is_promised: true } }
  expect code.adopt(promises, promised_accordion, :lower) == cite(1, 1)
  expect code.verdict(promised_lunch)?.citation == cite(0, 0)
}

test "a further reason for a choice that the code agrees with is a new article" {
  var code = Code()
  _ = code.adopt(number, classic, :lower)
  expect code.adopt(Reason { ideas: [:music] }, classic, :lower) == cite(1, 0)
}
