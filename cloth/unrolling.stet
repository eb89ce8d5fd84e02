// Loosens the curl of pieces that are rolled past each other. A curl that suits a skirt's waist can
// carry a wide hem well around the far side, and its seams would then close through the legs.
//
// Nothing here depends on a piece's origin, which may be anywhere on the table.

import math { pi, tau }
import vectors { vec2 }
import ../cutting/cut { bounds }
import ../inputs/pattern { Pattern, Piece, Placement }
import ../inputs/units { Flat, Point }
import ./lengthwise { are_roughly_parallel }

// The half of a piece that's to the right of its middle, or to the left.
data Half { piece: Int, is_right: Bool }

// A corner at the end of a seam. `curl` is its piece's, around the axis of the seam's first piece.
type End { half: Half, x: F64, curl: F64 }

// Two corners that are sewn together. From the middles of their pieces, the curl turns them toward
// each other by `turn`, and they'd lie in one smooth curve if that were `room`. Both are in
// radians.
type Meeting { a: End, b: End, turn: F64, room: F64 }

// Pieces whose middles face within this angle of each other have a whole turn to make.
const side_by_side = 0.3

// An inseam is at least this angle further around than a center seam.
const fork = 2.0

// Lengths and angles that differ by less than this only do so from where they were drawn.
const rounding = 1e-9

// Returns each piece's placement, with no more curl than it takes for its seams to meet.
pub fn unrolled(pattern: Pattern) -> List<Placement> {
  tops = pattern.pieces.map(top_of)
  middles = tops.map(((left, right)) => (left + right) / 2.0)
  meetings = meetings_of(pattern, middles)

  var excess = Map<Half, F64>()
  for met in meetings {
    for end in [met.a, met.b] {
      excess[end.half] = max(met.turn - met.room, excess.get(end.half) else 0.0)
    }
  }

  // One line down each piece stays where it's held. That's its middle, unless one half has to open
  // more than the other. The line then moves toward the other half, to leave its seam in place.
  pivots = List.filled_by(tops.size, piece => {
    on_left = excess.get(Half { piece, is_right: false }) else return middles[piece]
    on_right = excess.get(Half { piece, is_right: true }) else return middles[piece]
    lean = if on_left == on_right { 0.0 } else { (on_left - on_right) / (on_left + on_right) }
    middles[piece] + lean * (tops[piece].1 - tops[piece].0) / 2.0
  })

  var kept = List.filled(tops.size, 1.0)
  for met in meetings.filter(met => met.turn > met.room) {
    share = max(0.0, 1.0 - (met.turn - met.room) / (met.a.roll(pivots) - met.b.roll(pivots)).abs())
    for end in [met.a, met.b] { kept[end.half.piece] = min(kept[end.half.piece], share) }
  }

  List.filled_by(kept.size, piece => {
    held = pattern.pieces[piece].placement
    if kept[piece] == 1.0 { return held }

    loosened = Placement { ..with_origin_at(pivots[piece], held), curl: held.curl * kept[piece] }
    with_origin_at(-pivots[piece], loosened)
  })
}

fn End.new(piece: Int, drawn_at: F64, middle: F64, curl: F64) -> End {
  x = if drawn_at.is_near(middle, rounding) { middle } else { drawn_at }
  End { half: Half { piece, is_right: x > middle }, x, curl }
}

// Returns the angle that the corner is rolled through, from a line that `lines` has for each piece.
fn End.roll(self, lines: [F64]) -> F64 { (@x - lines[@half.piece]) * @curl }

// Returns the least and the greatest x of a piece, a tenth of the way down as it's held. That's
// near where it hangs from, while a hem that flares to one side may be held far from where it
// belongs.
fn top_of(piece: Piece) -> (F64, F64) {
  down = if piece.placement.up.y < 0.0 { 1.0 } else { -1.0 }
  spots = piece.outline.map(corner => vec2(corner.at.x, corner.at.y * down))
  (low, high) = bounds(spots)
  depth = low.y + (high.y - low.y) / 10.0

  var crossings = List<Flat>()
  for i, from in spots {
    to = spots[(i + 1) % spots.size]
    (upper, lower) = if from.y < to.y { (from, to) } else { (to, from) }
    if upper.y <= depth < lower.y {
      crossings.push(upper.mix(lower, (depth - upper.y) / (lower.y - upper.y)))
    }
  }

  // The corners of a piece with bowed edges may all be level.
  (left, right) = if crossings.is_empty() { (low, high) } else { bounds(crossings) }
  (left.x, right.x)
}

// Returns the meetings that limit how far their pieces may be rolled.
fn meetings_of(pattern: Pattern, middles: [F64]) -> List<Meeting> {
  meetings = pattern.seams.flat_map(seam => {
    [(seam.a.from, seam.b.from), (seam.a.to, seam.b.to)].filter_map(((on_a, on_b)) => {
      meeting_of(pattern.pieces, middles, seam.a.piece, on_a, seam.b.piece, on_b)
    })
  })

  // A piece that closes on itself, such as a sleeve, has to stay rolled whatever it's sewn to.
  own = meetings.filter(met => met.a.half.piece == met.b.half.piece)
  tubes = Set.of(own.filter(met => met.turn > pi).map(met => met.a.half.piece))
  shared = meetings.filter(met => {
    (a, b) = (met.a.half.piece, met.b.half.piece)
    a != b and not tubes.has(a) and not tubes.has(b)
  })

  // The fronts of a pair of trousers meet at the center, but each has to go on around its own leg.
  // So a meeting doesn't count if both of its halves have a side seam that's much further around.
  var furthest = Map<Half, F64>()
  for met in shared.filter(met => met.a.roll(middles) * met.b.roll(middles) < 0.0) {
    for end in [met.a, met.b] {
      furthest[end.half] = max(met.room, furthest.get(end.half) else 0.0)
    }
  }

  own + shared.filter(met => {
    not [met.a, met.b].all(end => furthest.get(end.half) is some(room) and room > met.room + fork)
  })
}

// Returns none unless the two corners are rolled toward each other, around about the same axis.
fn meeting_of(pieces: [Piece], middles: [F64], a: Int, on_a: Int, b: Int, on_b: Int) -> Meeting? {
  held_a = with_origin_at(middles[a], pieces[a].placement)
  held_b = with_origin_at(middles[b], pieces[b].placement)
  if not are_roughly_parallel(held_a.axis(), held_b.axis()) { return none }

  along = held_a.axis().dot(held_b.axis()).sign()
  end_a = End(a, pieces[a].outline[on_a].at.x, middles[a], held_a.curl)
  end_b = End(b, pieces[b].outline[on_b].at.x, middles[b], held_b.curl * along)
  turn = end_a.roll(middles) - end_b.roll(middles)
  if turn.abs() < rounding { return none }

  (from, to) = (outside(held_a), outside(held_b))
  angle = (from.cross(to).dot(held_a.axis()) * turn.sign()).atan2(from.dot(to))
  room = if angle < side_by_side { angle + tau } else { angle }
  Meeting { a: end_a, b: end_b, turn: turn.abs(), room }
}

// Returns the placement that would hold a piece in the same way, if its origin were moved to `x`.
fn with_origin_at(x: F64, held: Placement) -> Placement {
  (angle, facing) = (x * held.curl, held.facing())
  across = held.axis().cross(facing) * angle.cos() - facing * angle.sin()
  Placement { ..held, at: held.place(vec2(x, 0.0)), across }
}

// Returns the way that the outside of the roll faces, at the piece's origin.
fn outside(held: Placement) -> Point {
  if held.curl < 0.0 { -held.facing() } else { held.facing() }
}
