import ../rules/dilemma { Track }

fn surrounds(feature: Feature, x: F64, y: F64) -> Bool {
  ring = ring_for(feature)
  (x - ring.x).abs() < ring.half_width and (y - ring.y).abs() < ring.half_height
}

test "each ring is round its own prop, on its own track" {
  // These are the middles of the upper track's props, and the lower track is 206 further down.
  props: List<(Detail, F64, F64)> = [
    (:thing, 730.0, 130.0), (:amount, 730.0, 130.0), (:owner, 898.0, 56.0),
    (:promise, 912.0, 106.0), (:rarity, 602.0, 62.0), (:trespass, 550.0, 117.0),
  ]
  for (detail, x, y) in props {
    expect surrounds(:of(Track.upper, detail), x, y)
      and not surrounds(:of(Track.lower, detail), x, y)
    expect surrounds(:of(Track.lower, detail), x, y + 206.0)
  }

  expect surrounds(:heading, 300.0, 200.0)
}
