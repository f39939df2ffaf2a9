// What the player has picked in the case on the table, and hasn't yet saved.
import ../rules/case { Case }
import ../rules/dilemma { Track }
import ../rules/night { Night }
import ../rules/reason { Idea }

// `points` is the track that the cart will take, and `ideas` are those of the reason being made.
pub data Picks { points: Track, ideas: List<Idea>, wants_further_reason: Bool = false }

// As they are after a reload.
pub fn Picks.untouched(night: Night, case: Case) -> Picks {
  Picks { points: case.dilemma.heading, ideas: night.ready_exception()?.ideas else [] }
}
