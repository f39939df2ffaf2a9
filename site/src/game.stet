// The night that's being played.
import ./rules/dilemma { Track }
import ./rules/night { Night }

pub var night = Night(0)

pub fn flatten(track: Track) -> Bool { @night.flatten(track) }
