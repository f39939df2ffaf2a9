import ./dilemma { Load }
import ./samples { accordions, classic, code_of, lunch, promised_lunch }

fn between(mine: [Idea], theirs: [Idea], seen: List<Dilemma>) -> Docket {
  Docket {
    procedure: :revised,
    mine: code_of(mine),
    theirs: code_of(theirs),
    seen,
    is_condemned: seen.map(_ => false),
    unplayed: none,
    replaced: none,
    heard: [],
  }
}

fn next(docket: Docket) -> FollowUp { docket.next_dispute() else panic("there's no dispute") }

const ten_lunches = Dilemma { ..classic, upper: Load { ..lunch, amount: :ten } }

test "a dispute is a new case where both codes speak, and spare different loads" {
  docket = between([:number], [:music], [classic])
  expect docket.is_dispute(ten_lunches) and not docket.is_dispute(promised_lunch)
  expect not docket.is_dispute(Dilemma { ..classic, upper: Load { ..lunch, amount: :six } })
  expect not docket.is_dispute(Dilemma {
    ..ten_lunches,
    lower: Load { ..accordions, thing: :duck },
  })

  expect not between([:number], [:music], [ten_lunches.mirrored()]).is_dispute(ten_lunches)
}

test "two reasons are only set against each other once, whichever side each was on" {
  (number, music, rank) = (Reason.of([:number]), Reason.of([:music]), Reason.of([:rank]))
  (clash, is_open) = each(
    (Clash { mine: number, theirs: music }, false),
    (Clash { mine: music, theirs: number }, false),
    (Clash { mine: number, theirs: rank }, true),
    (Clash { mine: rank, theirs: music }, true),
  )
  docket = Docket { ..between([:number], [:music], [classic]), heard: [clash] }
  expect docket.is_dispute(ten_lunches) == is_open
}

test "the greatest lead beats the latest case, even when it's below zero" {
  // The lunches have four ideas to the accordions' three, and five if they're promised.
  chosen = next(between([:number], [:music], [classic, promised_lunch]))
  expect chosen == FollowUp { dilemma: ten_lunches, source: 0 }
  expect lead(code_of([:number]), chosen.dilemma) == -1
}

test "a condemned wreck beats the greatest lead, which settles ties among them" {
  (procedure, is_condemned, source) = each(
    (Procedure.revised, [false, true], 1),
    (Procedure.revised, [true, false], 0),
    (Procedure.revised, [true, true], 0),
    (Procedure.original, [false, true], 0),
  )
  docket = between([:number], [:music], [classic, promised_lunch])
  expect next(Docket { ..docket, procedure, is_condemned }).source == source
}

test "the ghost passes over a condemned wreck that would take more changes, or gives no dispute" {
  ducks = Dilemma { ..classic, lower: Load { ..accordions, thing: :duck } }
  strays = Dilemma { upper: Load { thing: :duck }, lower: Load { thing: :gnome }, heading: :lower }
  (condemned, changes) = each<(Dilemma, Int?)>((ducks, 2), (strays, none))
  alone = between([:number, :rank], [:ownership, :music], [condemned])
  expect alone.next_dispute().map(found => distance(condemned, found.dilemma)) == changes

  docket = Docket { ..alone, seen: [classic, condemned], is_condemned: [false, true] }
  expect next(docket) == FollowUp { dilemma: ten_lunches, source: 0 }
}

test "under the original procedure, the case that was clocked off from only loses a tie" {
  tied = between([:music], [:ownership], [classic])
  first = next(tied).dilemma
  second = next(Docket { ..tied, procedure: :original, unplayed: first.mirrored() }).dilemma
  expect second != first and distance(classic, second) == distance(classic, first)

  docket = between([:number], [:music], [classic, promised_lunch])
  expect next(Docket { ..docket, procedure: :original, unplayed: ten_lunches }).dilemma
    == ten_lunches
}

test "under the revised procedure, the case that was clocked off from is no dispute, either way up" {
  unplayed = each(ten_lunches, ten_lunches.mirrored())
  docket = Docket { ..between([:number], [:music], [classic, promised_lunch]), unplayed }
  expect next(docket).dilemma
    == Dilemma { ..classic, upper: Load { ..promised_lunch.upper, amount: :ten } }
}

test "the ghost finds no dispute rather than bring back the case that was clocked off from" {
  // No other dispute is within three changes.
  docket = between([:ownership, :promises, :rarity], [:taking_charge, :rank], [classic])
  only = Dilemma {
    upper: lunch,
    lower: Load { ..accordions, is_promised: true, is_irreplaceable: true },
    heading: :upper,
  }

  expect next(docket).dilemma == only
  expect Docket { ..docket, unplayed: only }.next_dispute() is none
}

test "the ghost makes three changes for a dispute if he has to, but not four" {
  plain = Dilemma { upper: Load { thing: :gnome }, lower: Load { thing: :duck }, heading: :lower }
  expect distance(plain, next(between([:promises, :music], [:rank], [plain])).dilemma) == 3
  expect between([:promises, :music], [:rarity, :rank], [plain]).next_dispute() is none
}
