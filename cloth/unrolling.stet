// Loosens the curl of pieces that are rolled past each other. A curl that suits a skirt's waist can
// carry a wide hem well around the far side, and its seams would then close through the legs.

import math { pi, tau }
import ../inputs/pattern { Edge, Pattern, Piece, Placement }
import ../inputs/units { Point }
import ./lengthwise { are_roughly_parallel }

// One end of a seam. The curl of its two pieces turns their edges toward each other by `turn`, and
// they'd lie in one smooth curve if that were `room`. Both are in radians.
type Meeting { a: Int, b: Int, turn: F64, room: F64 }

// Pieces that start out facing within this angle of each other have a whole turn to make.
const side_by_side = 0.3

// Returns each piece's placement, with no more curl than it takes for its seams to meet.
pub fn unrolled(pattern: Pattern) -> List<Placement> {
  meetings = pattern.seams.flat_map(seam => {
    [(seam.a.from, seam.b.from), (seam.a.to, seam.b.to)].filter_map(((on_a, on_b)) => {
      meeting_of(pattern.pieces, seam.a.piece, on_a, seam.b.piece, on_b)
    })
  })

  // A piece that closes on itself, such as a sleeve, has to stay rolled whatever it's sewn to.
  tubes = Set.of(meetings.filter(met => met.a == met.b and met.turn > pi).map(met => met.a))

  var kept = List.filled(pattern.pieces.size, 1.0)
  for met in meetings {
    if met.a != met.b and (tubes.has(met.a) or tubes.has(met.b)) { continue }
    for piece in [met.a, met.b] { kept[piece] = min(kept[piece], met.room / met.turn) }
  }

  List.filled_by(kept.size, piece => {
    held = pattern.pieces[piece].placement
    Placement { ..held, curl: held.curl * kept[piece] }
  })
}

// Returns none unless the two corners are rolled toward each other, around about the same axis.
fn meeting_of(pieces: [Piece], a: Int, on_a: Int, b: Int, on_b: Int) -> Meeting? {
  (held_a, held_b) = (pieces[a].placement, pieces[b].placement)
  if not are_roughly_parallel(held_a.axis(), held_b.axis()) { return none }

  along = held_a.axis().dot(held_b.axis()).sign()
  turn =
    pieces[a].outline[on_a].at.x * held_a.curl - pieces[b].outline[on_b].at.x * held_b.curl * along
  if turn == 0.0 { return none }

  (from, to) = (outside(held_a), outside(held_b))
  angle = (from.cross(to).dot(held_a.axis()) * turn.sign()).atan2(from.dot(to))
  Meeting { a, b, turn: turn.abs(), room: if angle < side_by_side { angle + tau } else { angle } }
}

// Returns the way that the outside of the roll faces, at the piece's origin.
fn outside(held: Placement) -> Point {
  if held.curl < 0.0 { -held.facing() } else { held.facing() }
}
