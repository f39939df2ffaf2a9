import ./samples { history_of }

test "the runaways are all different, and one that's been seen is skipped" {
  expect runaways.all(a => runaways.count(b => a.repeats(b)) == 1)
  expect next_runaway(0, history_of([runaways[0].mirrored()])) == runaways[1]
  expect next_runaway(8, history_of([runaways[8]])) == runaways[0]
  expect next_runaway(4, history_of(runaways)) == restocked(runaways[4], 1)
  expect next_runaway(4, history_of(runaways + [restocked(runaways[4], 1)])) is none
}

test "no runaway comes round again for twenty-four nights" {
  all = List.filled_by(72, start => next_runaway(start, History {}) else panic("there's none"))
  expect all.all(a => all.count(b => a.repeats(b)) == 1)
}
