test "any night reads back as it was played" (number: u16, moves: List<Move>, ideas: List<Idea>) {
  var logbook = Logbook(number)
  for move in moves {
    _ = logbook.play(move)
    for idea in ideas { _ = logbook.play(:give(Reason.of([idea]))) }
  }

  expect Logbook.read(logbook.text()) == logbook
}

test "damaged text, and moves that the rules refuse, aren't read" {
  expect Logbook.read("0-upper-number.music-lower-stand-off") is not none
  expect Logbook.read(each("", "x", "70000", "0-", "0-sideways", "0-upper-", "0-upper-luck"))
    is none
  expect Logbook.read(each("0-stand", "0-upper-upper", "0-upper-rank", "0-upper-music.number"))
    is none
}

// People's saved nights and links only keep their meaning while the ghost makes the same choices.
test "a night that was saved by the first version still has the same wreckage" {
  saved = "0-upper-number-lower-promises-upper-number-upper-stand-upper-stand-lower-promises"
    + "-lower-stand-upper-number-upper-taking_charge-lower-stand-upper-promises-lower-stand"
  night = Logbook.read(saved)?.night else panic("it can't be read")
  expect night.stage == :over
  expect night.rounds.map(round => round.case.source else -1)
    == [-1, 0, 1, 1, -1, 4, 4, 6, -1, 8, 9, 9]
  expect night.rounds.map(round => round.case.dilemma.load(round.flattened).thing) == [
    :lunch, :accordion, :lunch, :lunch, :cake, :gnome, :gnome, :cake, :duck, :tuba, :duck, :tuba,
  ]
}
