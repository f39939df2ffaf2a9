// The night that's being played. It's saved at every move, and is the same in every tab.
import storage
import ./rules/logbook { Logbook, Move }

live saved = storage.slot("switchman.logbook", "0")
pub live logbook = Logbook.read(@saved.value) else Logbook(0)
pub live night = @logbook.night

pub fn play(move: Move) {
  var next = copy @logbook
  if next.play(move) { save(next) }
}

pub fn start_next_night() {
  if @night.stage is :over(_) { save(Logbook(@night.number +% 1)) }
}

// If another tab has just moved, then this move was meant for a case that's gone, and is dropped.
fn save(logbook: Logbook) {
  (shown, next) = (copy @saved.value, logbook.text())
  @saved.change(it => if it == shown { it = copy next })
}
