import ./samples { played, replayed, rival_bandmaster }
import ./spelling

test "a night takes its rival's number only if nothing has been flattened" {
  (saved, number) = each(("3", u16(7)), ("3-upper", u16(3)))
  var logbook = replayed(saved)
  expect logbook.take_rival(rival_bandmaster(), 7) and logbook.night.number == number
  expect not logbook.take_rival(rival_bandmaster(), 9) and logbook.night.number == number
}

test "a rival changes no case, whenever it's taken" {
  alone = played(each(u16(0), 5, 13), 2)
  var early = Logbook(alone.night.number), late = copy alone
  expect early.take_rival(Rival.of(played(1, 1).night), alone.night.number)
  expect late.take_rival(Rival.of(played(1, 1).night), 1)
  for move in alone.moves { expect early.play(move) }
  expect early.night.history.rounds == alone.night.history.rounds and early == late
  expect spelling.read(spelling.save(late)) == late
}
