// No long side of a triangle joins two pins, since it would cut into the body that they're on. A
// side that would gets a *spacer*, which is a point at its middle. One along an edge gets that as
// the edge is divided, and one across a piece is only found once the piece has been cut.

import graph { UnionFind }
import ../inputs/pattern { Pattern }
import ../inputs/units { Flat, finest_detail }
import ./mesh { Mesh }

const max_between_pins = 10.0 * finest_detail

// `pin_count` is how many pins may be at the side's ends.
pub fn needs_spacer(length: F64, pin_count: Size) -> Bool {
  pin_count >= 2 and length > max_between_pins
}

pub data Spacer { piece: Size, spot: Flat }

// Returns one for each side that needs it, and has a triangle of the same piece on either hand.
pub fn spacers_across(mesh: Mesh) -> List<Spacer> {
  pinned = Set.of(mesh.pin_nodes)
  var sides = Map<(Size, Size), Spacer>()
  for triangle in mesh.triangles {
    for k in 0..3 {
      (a, b) = (triangle[k], triangle[(k + 1) % 3])
      (from, to) = (mesh.vertices[a], mesh.vertices[b])
      pin_count = [from.node, to.node].count(node => pinned.has(node))
      if needs_spacer((from.spot - to.spot).length(), pin_count) {
        sides[(a, b)] = Spacer { piece: from.piece, spot: (from.spot + to.spot) / 2.0 }
      }
    }
  }

  sides.keys().filter(((a, b)) => a < b and sides.has((b, a))).map(side => sides[side])
}

// Returns, for each corner of each piece, whether a pin is on or beside it, or one that it's sewn
// to.
pub fn pinned_corners(pattern: Pattern, spacing: F64) -> List<List<Bool>> {
  var firsts: List<Size> = [0]
  for i, piece in pattern.pieces { firsts.push(firsts[i] + piece.outline.size) }

  var sewn = UnionFind()
  for seam in pattern.seams {
    (a, b) = (firsts[seam.a.piece], firsts[seam.b.piece])
    _ = sewn.union(a + seam.a.from, b + seam.b.from)
    _ = sewn.union(a + seam.a.to, b + seam.b.to)
  }

  leaders = sewn.labels(firsts[pattern.pieces.size])
  var pinned = Set<Size>()
  for pin in pattern.pins {
    for i, corner in pattern.pieces[pin.piece].outline {
      is_beside = (corner.at - pin.at).length() <= spacing / 2.0
      if is_beside { _ = pinned.add(leaders[firsts[pin.piece] + i]) }
    }
  }

  List.filled_by(pattern.pieces.size, piece => {
    leaders[firsts[piece]..firsts[piece + 1]].map(leader => pinned.has(leader))
  })
}
