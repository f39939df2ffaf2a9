import ./dilemma { Load, Track }
import ./reason { Reason }
import ./samples { accordions, classic, code_of, history_of, lunch, promised_lunch }

// The upper load was flattened in each of these cases.
fn between(mine: [Idea], theirs: [Idea], played: [Dilemma]) -> Docket {
  Docket {
    procedure: :revised,
    mine: code_of(mine),
    theirs: code_of(theirs),
    history: history_of(played),
    heard: [],
  }
}

fn clocked_off_from(docket: Docket, unplayed: Dilemma) -> Docket {
  Docket { ..docket, history: History { ..docket.history, unplayed } }
}

fn next(docket: Docket) -> FollowUp { docket.next_dispute() else panic("there's no dispute") }

const ten_lunches = Dilemma { ..classic, upper: Load { ..lunch, amount: :ten } }

test "a dispute is a new case where both codes speak, and spare different loads" {
  docket = between([:number], [:music], [classic])
  expect docket.is_dispute(ten_lunches) and not docket.is_dispute(promised_lunch)
  expect not docket.is_dispute(Dilemma { ..classic, upper: Load { ..lunch, amount: :six } })
  expect not docket.is_dispute(Dilemma {
    ..ten_lunches,
    lower: Load { ..accordions, thing: :duck },
  })

  expect not between([:number], [:music], [ten_lunches.mirrored()]).is_dispute(ten_lunches)
}

test "two reasons are only set against each other once, whichever side each was on" {
  (number, music, rank) = (Reason.of([:number]), Reason.of([:music]), Reason.of([:rank]))
  (clash, is_open) = each(
    (Clash { mine: number, theirs: music }, false),
    (Clash { mine: music, theirs: number }, false),
    (Clash { mine: number, theirs: rank }, true),
    (Clash { mine: rank, theirs: music }, true),
  )
  docket = Docket { ..between([:number], [:music], [classic]), heard: [clash] }
  expect docket.is_dispute(ten_lunches) == is_open
}

test "the greatest lead beats the latest case, even when it's below zero" {
  // The lunches have four ideas to the accordions' three, and five if they're promised.
  chosen = next(between([:number], [:music], [classic, promised_lunch]))
  expect chosen == FollowUp { dilemma: ten_lunches, source: 0 }
  expect lead(code_of([:number]), chosen.dilemma) == -1
}

test "a condemned wreck beats the greatest lead, which settles ties among them" {
  // The rival spares the accordions, so it condemns a wreck on the lower track.
  (procedure, flattened, source) = each<(Procedure, List<Track>, Int)>(
    (:revised, [:upper, :lower], 1),
    (:revised, [:lower, :upper], 0),
    (:revised, [:lower, :lower], 0),
    (:original, [:upper, :lower], 0),
  )
  history = history_of([classic, promised_lunch], flattened: flattened)
  docket = Docket { ..between([:number], [:music], []), procedure, history }
  expect next(docket).source == source
}

test "the ghost passes over a condemned wreck that would take more changes, or gives no dispute" {
  ducks = Dilemma { ..classic, lower: Load { ..accordions, thing: :duck } }
  gnomes = Load { thing: :gnome, amount: :two }
  strays = Dilemma { upper: Load { thing: :duck }, lower: gnomes, heading: :lower }
  (condemned, changes) = each<(Dilemma, Int?)>((ducks, 2), (strays, none))

  // The rival's second article condemns both wrecks, and never goes against the player's code.
  theirs = Code.of(code_of([:ownership, :music]).articles + code_of([:number]).articles)
  alone = Docket { ..between([:number, :rank, :appetite], [], [condemned]), theirs }
  expect alone.next_dispute().map(found => distance(condemned, found.dilemma)) == changes

  history = history_of([classic, condemned], flattened: [:upper, :lower])
  expect history.rounds.map(round => condemns(theirs, round)) == [false, true]
  expect next(Docket { ..alone, history }) == FollowUp { dilemma: ten_lunches, source: 0 }
}

test "under the original procedure, the case that was clocked off from only loses a tie" {
  tied = between([:music], [:ownership], [classic])
  first = next(tied).dilemma
  second = next(Docket { ..clocked_off_from(tied, first.mirrored()), procedure: :original }).dilemma
  expect second != first and distance(classic, second) == distance(classic, first)

  docket = between([:number], [:music], [classic, promised_lunch])
  expect next(Docket { ..clocked_off_from(docket, ten_lunches), procedure: :original }).dilemma
    == ten_lunches
}

test "under the revised procedure, the case that was clocked off from is no dispute, either way up" {
  unplayed = each(ten_lunches, ten_lunches.mirrored())
  docket = clocked_off_from(between([:number], [:music], [classic, promised_lunch]), unplayed)
  expect next(docket).dilemma
    == Dilemma { ..classic, upper: Load { ..promised_lunch.upper, amount: :ten } }
}

test "the ghost finds no dispute rather than bring back the case that was clocked off from" {
  // No other dispute is within three changes.
  docket = between([:ownership, :promises, :rarity], [:taking_charge, :rank], [classic])
  only = Dilemma {
    upper: lunch,
    lower: Load { ..accordions, is_promised: true, is_irreplaceable: true },
    heading: :upper,
  }

  expect next(docket).dilemma == only
  expect clocked_off_from(docket, only).next_dispute() is none
}

test "the ghost makes three changes for a dispute if he has to, but not four" {
  plain = Dilemma { upper: Load { thing: :gnome }, lower: Load { thing: :duck }, heading: :lower }
  expect distance(plain, next(between([:promises, :music], [:rank], [plain])).dilemma) == 3
  expect between([:promises, :music], [:rarity, :rank], [plain]).next_dispute() is none
}
