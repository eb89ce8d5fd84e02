// Fabrics and patterns for the tests.

import vectors { vec2, vec3 }
import ./pattern { Corner, Edge, Fabric, Pattern, Piece, Placement, Seam }
import ./units { Flat }

pub const wool = Fabric { weight: 0.45, bending_length: 0.03, give: 0.02, friction: 0.5 }
pub const silk = Fabric { weight: 0.05, bending_length: 0.01, give: 0.02, friction: 0.3 }
pub const jersey = Fabric { weight: 0.2, bending_length: 0.012, give: 0.3, friction: 0.6 }

pub const upright = Placement {
  at: vec3(0.0, 1.0, 0.0),
  across: vec3(1.0, 0.0, 0.0),
  up: vec3(0.0, 1.0, 0.0),
}

// Its origin is the middle of its top edge. Its corners run counterclockwise from the top left, so
// the bottom edge is from 1 to 2.
pub fn panel(top: F64, bottom: F64, length: F64, fabric: Fabric = wool) -> Piece {
  corners = [
    vec2(-top / 2.0, 0.0),
    vec2(-bottom / 2.0, -length),
    vec2(bottom / 2.0, -length),
    vec2(top / 2.0, 0.0),
  ]

  Piece { outline: corners.map(at => Corner { at }), fabric, placement: upright }
}

// Each edge is a piece and two of its corners.
pub fn seam(a: (Int, Int, Int), b: (Int, Int, Int)) -> Seam {
  Seam { a: Edge { piece: a.0, from: a.1, to: a.2 }, b: Edge { piece: b.0, from: b.1, to: b.2 } }
}

// Sews one panel's right edge to another's left edge.
pub fn side_seam(left: Int, right: Int) -> Seam { seam((left, 3, 2), (right, 0, 1)) }

// Sews one panel's bottom edge to another's top edge.
pub fn tier_seam(above: Int, below: Int) -> Seam { seam((above, 1, 2), (below, 0, 3)) }

// Draws each piece elsewhere on the table, and holds and pins the cloth exactly where it was.
pub fn redrawn(take pattern: Pattern, shifts: [Flat]) -> Pattern {
  for edit pin in pattern.pins { pin.at += shifts[pin.piece] }
  for index, edit piece in pattern.pieces {
    (held, shift) = (piece.placement, shifts[index])
    for edit corner in piece.outline { corner.at += shift }

    (before, after) = (held.place(-shift - vec2(0.01, 0.0)), held.place(-shift + vec2(0.01, 0.0)))
    piece.placement = Placement { ..held, at: held.place(-shift), across: after - before }
  }

  pattern
}
