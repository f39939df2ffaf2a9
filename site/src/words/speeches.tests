import ../rules/dilemma { Load }
import ../rules/reason { Reason }

test "in every speech about two loads with the same name, that name comes with the right track" (
  upper: Load,
  marks: Load,
  heading: Track,
) {
  lower = Load { ..marks, thing: upper.thing, amount: upper.amount, owner: upper.owner }
  dilemma = Dilemma { upper, lower, heading }
  on = Track.all.map(track => "{loads.bare_name(upper)} on the {track.name} track")

  // This code always spares the load that the cart isn't heading for.
  var night = Night(0)
  expect night.flatten(:lower) and night.give(Reason.of([:leaving_alone]))
  expect before_choice(night, Case { dilemma, kind: :follow_up(0) }).charge
    .ends_with("you must flatten {on[Int(heading)]}.")
  expect ruling(night.code, dilemma).ends_with("it spares {on[Int(heading.other())]}.")

  for so_far in [Night(0), night] {
    expect before_choice(so_far, Case { dilemma, kind: :runaway }).charge
      .contains("either {on[0]} or {on[1]}.")
    for track in Track.all {
      expect after_crash(so_far, dilemma, track).charge.contains(on[Int(track)])
    }
  }
}
