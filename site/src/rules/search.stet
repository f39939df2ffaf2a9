// How the ghost finds the cases of some kind that are the fewest changes from an earlier one.
import ./dilemma { Dilemma }
import ./features { distance }
import ./variations { variations }

// With more changes than this, nobody would recognize the earlier case, so the ghost gives up.
pub const reach: u8 = 3

// `source` is the position of the earlier case that this one was made from.
pub data FollowUp { dilemma: Dilemma, source: Size }

fn wanted_at(seen: [Dilemma], changes: u8, is_wanted: fn(Dilemma) -> Bool) -> List<FollowUp> {
  claim every found in result {
    found.source < seen.size
      and is_wanted(found.dilemma)
      and distance(seen[found.source], found.dilemma) == changes
  }

  claim every dilemma: Dilemma {
    every source, earlier in seen {
      if distance(earlier, dilemma) == changes and is_wanted(dilemma) {
        result.has(FollowUp { dilemma, source })
      }
    }
  }

  var follow_ups = List<FollowUp>()
  for source, earlier in seen {
    invariant every dilemma: Dilemma {
      every done in 0..source {
        if distance(seen[done], dilemma) == changes and is_wanted(dilemma) {
          follow_ups.has(FollowUp { dilemma, source: done })
        }
      }
    }

    found = variations(earlier, changes).filter(dilemma => is_wanted(dilemma))
    follow_ups.extend(found.map(dilemma => FollowUp { dilemma, source }))
  }

  follow_ups
}

// All the wanted cases that tie for the fewest changes. There are none only if none is within
// reach.
pub fn nearest(seen: [Dilemma], is_wanted: fn(Dilemma) -> Bool) -> List<FollowUp> {
  claim every found in result {
    found.source < seen.size
      and is_wanted(found.dilemma)
      and distance(seen[found.source], found.dilemma) <= reach
  }

  // A wanted case that's left out takes more changes than any that's found.
  claim every dilemma: Dilemma {
    every source, earlier in seen {
      if is_wanted(dilemma) and 1 <= distance(earlier, dilemma) <= reach {
        not result.is_empty() and every found in result {
          distance(seen[found.source], found.dilemma) < distance(earlier, dilemma)
            or (distance(seen[found.source], found.dilemma) == distance(earlier, dilemma)
              and result.has(FollowUp { dilemma, source }))
        }
      }
    }
  }

  for changes in 1..reach + 1 {
    // Every smaller number of changes has been tried in full, so the first case found is a nearest.
    invariant every dilemma: Dilemma {
      every earlier in seen {
        not (is_wanted(dilemma) and 1 <= distance(earlier, dilemma) < changes)
      }
    }

    found = wanted_at(seen, changes, is_wanted)
    if not found.is_empty() { return found }
  }

  []
}
