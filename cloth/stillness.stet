// Tells when cloth has come to rest.

import ../inputs/units { Point }

// Cloth is at rest once none of it has strayed this far, in meters, for this long, in seconds. The
// time is long enough that the pause at the end of a swing doesn't count.
const max_stray = 0.0001
const quiet_time = 0.5

// The longest that the cloth should go unwatched, in seconds.
pub const watch_interval = 0.1

pub type Stillness { marks: List<Point> = [], quiet_for: F64 = 0.0 }

pub fn Stillness.new() -> Stillness { Stillness {} }

pub fn Stillness.is_still(self) -> Bool {
  claim result == (@quiet_for >= 0.5)

  @quiet_for >= quiet_time
}

// Whether all of the cloth is within 0.1 mm of where it was when the quiet began.
pub spec fn Stillness.has_stayed(self, positions: [Point]) -> Bool {
  @marks.size == positions.size
    and every i, mark in @marks { (positions[i] - mark).length() < 0.0001 }
}

// Takes note of where the cloth is, `seconds` after the last time.
pub fn Stillness.watch(edit self, positions: [Point], seconds: F64) {
  // Time only counts toward rest while the cloth stays put, and any move starts it again.
  claim if (old self).has_stayed(positions) {
    identical(@marks, old @marks) and identical(@quiet_for, old @quiet_for + seconds)
  } else {
    identical(@marks, positions) and @quiet_for == 0.0
  }

  var is_quiet = @marks.size == positions.size
  for i, mark in @marks {
    invariant is_quiet
      == (@marks.size == positions.size
        and every k in 0..i { (positions[k] - @marks[k]).length() < max_stray })

    is_quiet = is_quiet and (positions[i] - mark).length() < max_stray
  }

  if is_quiet { @quiet_for += seconds } else { self = Stillness { marks: positions } }
}
