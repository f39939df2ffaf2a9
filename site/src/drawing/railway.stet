// Where the rails run in the picture. Everything that sits on them or follows them asks here.
import math { tau }
import ../rules/dilemma { Track }

pub const width = 960
pub const height = 420

pub const main_line_y = 262.0
pub const fork_x = 290.0
pub const level_x = 520.0
pub const load_x = 730.0

pub table track_y(track: Track) -> F64 {
  :upper => 178.0
  :lower => 384.0
}

// The ramp from the fork eases in and out, and the rails are level before and after it.
pub fn rail_y(track: Track, x: F64) -> F64 {
  along = ((x - fork_x) / (level_x - fork_x)).clamp(0.0, 1.0)
  main_line_y + (track_y(track) - main_line_y) * along * along * (3.0 - 2.0 * along)
}

// How far something that stands on the rails here leans, in degrees.
pub fn tilt(track: Track, x: F64) -> F64 {
  ((rail_y(track, x + 25.0) - rail_y(track, x - 25.0)) / 50.0).atan() * 360.0 / tau
}

// The same curve as `rail_y`, as an SVG path from the left edge to the right.
pub fn rail_path(track: Track) -> Text {
  third = (level_x - fork_x) / 3.0
  y = track_y(track)
  "M0 {main_line_y} H{fork_x} C{fork_x + third} {main_line_y} {level_x - third} {y} {level_x} {y} H{width}"
}

// The cart waits at the first of these, hits the load at the second, and is gone at the third.
pub const start_x = 186.0
pub const impact_x = 620.0
pub const end_x = 1090.0
