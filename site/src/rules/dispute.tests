import ./dilemma { Load }
import ./samples { accordions, classic, code_of, lunch, promised_lunch }

fn between(mine: [Idea], theirs: [Idea], seen: List<Dilemma>) -> Docket {
  Docket {
    procedure: :revised,
    mine: code_of(mine),
    theirs: code_of(theirs),
    seen,
    is_condemned: seen.map(_ => false),
    unplayed: none,
    replaced: none,
    heard: [],
  }
}

fn next(docket: Docket) -> FollowUp { docket.next_dispute() else panic("there's no dispute") }

const ten_lunches = Dilemma { ..classic, upper: Load { ..lunch, amount: :ten } }

test "both codes have to speak, and spare different loads, in a case that's new" {
  docket = between([:number], [:music], [classic])
  expect docket.is_dispute(ten_lunches) and not docket.is_dispute(promised_lunch)
  expect not docket.is_dispute(Dilemma { ..classic, upper: Load { ..lunch, amount: :six } })
  expect not docket.is_dispute(Dilemma {
    ..ten_lunches,
    lower: Load { ..accordions, thing: :duck },
  })

  expect not between([:number], [:music], [ten_lunches.mirrored()]).is_dispute(ten_lunches)
}

test "two reasons are only set against each other once, whichever side each was on" {
  (number, music, rank) = (Reason.of([:number]), Reason.of([:music]), Reason.of([:rank]))
  (clash, is_open) = each(
    (Clash { mine: number, theirs: music }, false),
    (Clash { mine: music, theirs: number }, false),
    (Clash { mine: number, theirs: rank }, true),
    (Clash { mine: rank, theirs: music }, true),
  )
  docket = Docket { ..between([:number], [:music], [classic]), heard: [clash] }
  expect docket.is_dispute(ten_lunches) == is_open
}

test "the greatest lead beats the latest case, even when it's below zero" {
  // The lunches have four ideas to the accordions' three, and five if they're promised.
  chosen = next(between([:number], [:music], [classic, promised_lunch]))
  expect chosen == FollowUp { dilemma: ten_lunches, source: 0 }
  expect lead(code_of([:number]), chosen.dilemma) == -1
}

test "a condemned wreck beats the greatest lead, which settles ties among them" {
  (procedure, is_condemned, source) = each(
    (Procedure.revised, [false, true], 1),
    (Procedure.revised, [true, false], 0),
    (Procedure.revised, [true, true], 0),
    (Procedure.original, [false, true], 0),
  )
  docket = between([:number], [:music], [classic, promised_lunch])
  expect next(Docket { ..docket, procedure, is_condemned }).source == source
}

test "he uses another case if a condemned wreck would take more changes, or gives no dispute" {
  ducks = Dilemma { ..classic, lower: Load { ..accordions, thing: :duck } }
  strays = Dilemma { upper: Load { thing: :duck }, lower: Load { thing: :gnome }, heading: :lower }
  (condemned, changes) = each<(Dilemma, Int?)>((ducks, 2), (strays, none))
  alone = between([:number, :rank], [:ownership, :music], [condemned])
  expect alone.next_dispute().map(found => distance(condemned, found.dilemma)) == changes

  docket = Docket { ..alone, seen: [classic, condemned], is_condemned: [false, true] }
  expect next(docket) == FollowUp { dilemma: ten_lunches, source: 0 }
}

test "originally, a case that was left on the table was only passed over for one that tied with it" {
  tied = between([:music], [:ownership], [classic])
  first = next(tied).dilemma
  second = next(Docket { ..tied, procedure: :original, unplayed: first.mirrored() }).dilemma
  expect second != first and distance(classic, second) == distance(classic, first)

  docket = between([:number], [:music], [classic, promised_lunch])
  expect next(Docket { ..docket, procedure: :original, unplayed: ten_lunches }).dilemma
    == ten_lunches
}

test "now it never comes back, even upside down" {
  unplayed = each(ten_lunches, ten_lunches.mirrored())
  docket = Docket { ..between([:number], [:music], [classic, promised_lunch]), unplayed }
  expect next(docket).dilemma
    == Dilemma { ..classic, upper: Load { ..promised_lunch.upper, amount: :ten } }
}

test "and even if he then finds no dispute" {
  // No other dispute is within three changes.
  docket = between([:ownership, :promises, :rarity], [:taking_charge, :rank], [classic])
  only = Dilemma {
    upper: lunch,
    lower: Load { ..accordions, is_promised: true, is_irreplaceable: true },
    heading: :upper,
  }

  expect next(docket).dilemma == only
  expect Docket { ..docket, unplayed: only }.next_dispute() is none
}

test "he makes three changes if he has to, but not four" {
  plain = Dilemma { upper: Load { thing: :gnome }, lower: Load { thing: :duck }, heading: :lower }
  expect distance(plain, next(between([:promises, :music], [:rank], [plain])).dilemma) == 3
  expect between([:promises, :music], [:rarity, :rank], [plain]).next_dispute() is none
}
