// Decides where each edge is divided. Edges that are sewn together are divided at the same
// fractions of their lengths, so that their points can be joined in pairs.

import graph { UnionFind }
import ../inputs/pattern { Edge, Pattern }
import ../inputs/problem { Problem }
import ../inputs/units { finest_detail }
import ./arc { Arc, edges_of }

// The most that a curve may turn between two points, in radians.
const max_turn = 0.35

// A longer side between two pins would cut into the body that they're on.
pub const max_between_pins = 10.0 * finest_detail

// Edges that are sewn together, and so end up as one line in the garment.
type Line {
  length: F64 = 0.0,       // Its longest edge's.
  angle: F64 = 0.0,        // Its most curved edge's.
  pinned: List<F64> = [],  // The fractions where a pin is on or beside one of its edges.
}

// Returns, for each edge of each piece, the fractions of its length where it has a point. They
// rise from 0, and leave out the 1 where the next edge begins.
pub fn divide_edges(pattern: Pattern, spacing: F64) -> List<List<List<F64>>> fails Problem {
  (edges, leaders) = (pattern.pieces.map(edges_of), sewn_lines(pattern))
  var lines = List.filled(edges.sum(arcs => arcs.size), Line {})
  is_pinned = pinned_corners(pattern, spacing)
  for piece, arcs in edges {
    pins = pattern.pins.filter(pin => pin.piece == piece)
    for i, arc in arcs {
      leader = leaders[piece][2 * i]
      edit line = lines[leader / 2]
      line.length = max(line.length, arc.length())
      line.angle = max(line.angle, arc.angle())
      for pin in pins {
        if arc.distance_to(pin.at) > spacing / 2.0 { continue }
        fraction = arc.nearest(pin.at)
        line.pinned.push(if leader % 2 == 0 { fraction } else { 1.0 - fraction })
      }
    }
  }

  // A corner may be held by a pin in another piece, which is on none of this line's edges.
  for piece, corners in is_pinned {
    for i in 0..corners.size {
      leader = leaders[piece][2 * i]
      for end in 0..2 {
        if corners[(i + end) % corners.size] { lines[leader / 2].pin_end(F64(end ^ (leader % 2))) }
      }
    }
  }

  List.filled_by(edges.size, piece => {
    List.filled_by(edges[piece].size, i => {
      leader = leaders[piece][2 * i]
      var fractions = lines[leader / 2].divide(spacing)
      if leader % 2 == 1 {
        fractions = fractions.reversed().map(fraction => 1.0 - fraction)
      }

      _ = fractions.pop()
      fractions
    })
  })
}

// Returns, for each corner of each piece, whether a pin is on or beside it, or one that it's sewn
// to.
fn pinned_corners(pattern: Pattern, spacing: F64) -> List<List<Bool>> {
  var firsts: List<Size> = [0]
  for i, piece in pattern.pieces { firsts.push(firsts[i] + piece.outline.size) }

  var sewn = UnionFind()
  for seam in pattern.seams {
    (a, b) = (firsts[seam.a.piece], firsts[seam.b.piece])
    _ = sewn.union(a + seam.a.from, b + seam.b.from)
    _ = sewn.union(a + seam.a.to, b + seam.b.to)
  }

  leaders = sewn.labels(firsts[pattern.pieces.size])
  var pinned = Set<Size>()
  for pin in pattern.pins {
    for i, corner in pattern.pieces[pin.piece].outline {
      is_beside = (corner.at - pin.at).length() <= spacing / 2.0
      if is_beside { _ = pinned.add(leaders[firsts[pin.piece] + i]) }
    }
  }

  List.filled_by(pattern.pieces.size, piece => {
    leaders[firsts[piece]..firsts[piece + 1]].map(leader => pinned.has(leader))
  })
}

// Returns a number for each edge of each piece, taken each way, in the order that `directed` gives.
// Those that are sewn together and run the same way share one. It's twice the position of the first
// of them among all of the pattern's edges, plus 1 if they run against that one's outline.
pub fn sewn_lines(pattern: Pattern) -> List<List<Size>> fails Problem {
  var firsts: List<Size> = [0]
  for i, piece in pattern.pieces { firsts.push(firsts[i] + 2 * piece.outline.size) }

  var sewn = UnionFind()
  for index, seam in pattern.seams {
    a = firsts[seam.a.piece] + directed(seam.a, pattern.pieces[seam.a.piece].outline.size)
    b = firsts[seam.b.piece] + directed(seam.b, pattern.pieces[seam.b.piece].outline.size)
    _ = sewn.union(a, b)
    _ = sewn.union(a ^ 1, b ^ 1)
    if sewn.find(a) == sewn.find(a ^ 1) { fail :twisted_seam(index) }
  }

  leaders = sewn.labels(firsts[pattern.pieces.size])
  List.filled_by(pattern.pieces.size, piece => copy leaders[firsts[piece]..firsts[piece + 1]])
}

// Returns twice the edge's number in its piece, plus 1 if it runs against the outline.
pub fn directed(edge: Edge, corner_count: Size) -> Size {
  if edge.to == (edge.from + 1) % corner_count { 2 * edge.from } else { 2 * edge.to + 1 }
}

// `end` is 0 or 1.
fn Line.pin_end(edit self, end: F64) {
  is_known = @pinned.any(fraction => fraction.is_near(end, finest_detail / @length))
  if not is_known { @pinned.push(end) }
}

// Returns fractions from 0 to 1, both included.
fn Line.divide(self, spacing: F64) -> List<F64> {
  nearest = finest_detail / @length
  var stops: List<F64> = [0.0]
  for fraction in @pinned.sorted_by(fraction => fraction) {
    if stops[stops.size - 1] + nearest < fraction < 1.0 - nearest { stops.push(fraction) }
  }

  stops.push(1.0)

  var fractions = List<F64>()
  for i in 1..stops.size {
    span = stops[i] - stops[i - 1]
    wanted = max((span * @length / spacing).round(), (span * @angle / max_turn).ceil())

    fewest = if @pinned.size > 1 and span * @length > max_between_pins { 2 } else { 1 }
    parts = max(wanted.to_int() else panic("the pattern's lengths were checked"), fewest)
    for part in 0..parts { fractions.push(stops[i - 1] + span * F64(part) / F64(parts)) }
  }

  fractions + [1.0]
}
