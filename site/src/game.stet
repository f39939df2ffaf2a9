// The night that's being played.
import ./rules/dilemma { Track }
import ./rules/night { Night }
import ./rules/reason { Reason }

pub var night = Night(0)

pub fn flatten(track: Track) -> Bool { @night.flatten(track) }
pub fn stand() { _ = @night.stand() }
pub fn give(reason: Reason) { _ = @night.give(reason) }
pub fn clock_off() { _ = @night.clock_off() }
pub fn start_next_night() { @night = Night(@night.number +% 1) }
