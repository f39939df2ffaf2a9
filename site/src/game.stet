// The night that's being played. It's saved at every move, and is the same in every tab.
import json
import storage
import ./rules/logbook { Logbook, Move }
import ./rules/rival { Rival }
import ./rules/spelling

const key = "switchman.logbook"

// A save is a logbook's spelling, wrapped as a JSON string. The slot leaves the wrapping on, since
// it would keep a copy of anything that it couldn't unwrap.
live saved = storage.slot(key, `"0"`, from_text: text => some(Text(text)), to_text: text => text)

// When a move can't be saved, the slot shows it all the same, and stops following what's stored.
var is_unreadable_save_left = false
live other_tabs = storage.watch(key, on.outside_change: check_what_is_left())

live replayed = replay(@saved.value)
pub live is_save_unreadable = @replayed is none or @is_unreadable_save_left
pub live logbook = @replayed else Logbook(0)
pub live night = @logbook.night

// This changes whenever anything about the night does.
pub live save_text = spelling.save(@logbook)

fn replay(stored: Str) -> Logbook? { spelling.read(try json.try_decode<Text>(stored)) }

pub fn play(move: Move) {
  var next = copy @logbook
  if next.play(move) { save(next) }
}

pub fn start_next_night() {
  if @night.stage is :over(_) { save(Logbook(@night.number +% 1)) }
}

// `number` is that of the rival's night.
pub fn take_rival(opponent: Rival, number: u16) {
  var next = copy @logbook
  if next.take_rival(opponent, number) { save(next) }
}

pub fn start_afresh(opponent: Rival, number: u16) {
  var next = Logbook(number)
  if next.take_rival(opponent, number) { save(next) }
}

// Takes in any move that this tab has missed, unless that would lose moves that it couldn't save.
pub fn catch_up() {
  if not @saved.has_failed { @saved.read_again() }
}

// If another tab has just moved, then this move was meant for a case that's gone, and is dropped.
fn save(logbook: Logbook) {
  (shown, next) = (copy @saved.value, json.encode(spelling.save(logbook)))
  @saved.change(it => if it == shown { it = copy next })
  check_what_is_left()
}

fn check_what_is_left() {
  @is_unreadable_save_left =
    @saved.has_failed and Storage.get(:local, key) is some(stored) and replay(stored) is none
}
