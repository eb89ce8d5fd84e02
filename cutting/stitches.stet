// Decides where each edge is divided. Edges that are sewn together are divided at the same
// fractions of their lengths, so that their points can be joined in pairs.

import graph { UnionFind }
import ../inputs/pattern { Pattern }
import ../inputs/problem { Problem }
import ../inputs/units { finest_detail }
import ./arc { arc_along }
import ./lines { all_edges, courses_of, edges_around }

// The most that a curve may turn between two points, in radians.
const max_turn = 0.35

// A longer side between two pins would cut into the body that they're on.
pub const max_between_pins = 10.0 * finest_detail

// Edges that are sewn together, and so end up as one line in the garment.
type Line {
  length: F64 = 0.0,       // Its longest edge's.
  angle: F64 = 0.0,        // Its most curved edge's.
  pinned: List<F64> = [],  // The fractions where a pin is on or beside one of its edges.
}

// Returns, for each edge of each piece, the fractions of its length where it has a point. They
// rise from 0, and leave out the 1 where the next edge begins.
pub fn divide_edges(pattern: Pattern, spacing: F64) -> List<List<List<F64>>> fails Problem {
  (edges, courses) = (all_edges(pattern), courses_of(pattern))
  var lines = List.filled(edges.size, Line {})
  for piece in 0..pattern.pieces.size {
    pins = pattern.pins.filter(pin => pin.piece == piece)
    for edge in edges_around(pattern, piece) {
      (arc, course) = (arc_along(edge, pattern), courses[edge])
      edit line = lines[course.line]
      line.length = max(line.length, arc.length())
      line.angle = max(line.angle, arc.angle())
      for pin in pins {
        if arc.distance_to(pin.at) > spacing / 2.0 { continue }
        line.pinned.push(course.convert(arc.nearest(pin.at)))
      }
    }
  }

  // A corner may be held by a pin in another piece, which is on none of this line's edges.
  is_pinned = pinned_corners(pattern, spacing)
  for edge in edges {
    course = courses[edge]
    for (corner, end) in [(edge.from, 0.0), (edge.to, 1.0)] {
      if is_pinned[edge.piece][corner] { lines[course.line].pin_end(course.convert(end)) }
    }
  }

  List.filled_by(pattern.pieces.size, piece => {
    edges_around(pattern, piece).map(edge => {
      course = courses[edge]
      var fractions = lines[course.line].divide(spacing).map(fraction => course.convert(fraction))
      if course.is_backward { fractions.reverse() }
      _ = fractions.pop()
      fractions
    })
  })
}

// Returns, for each corner of each piece, whether a pin is on or beside it, or one that it's sewn
// to.
fn pinned_corners(pattern: Pattern, spacing: F64) -> List<List<Bool>> {
  var firsts: List<Size> = [0]
  for i, piece in pattern.pieces { firsts.push(firsts[i] + piece.outline.size) }

  var sewn = UnionFind()
  for seam in pattern.seams {
    (a, b) = (firsts[seam.a.piece], firsts[seam.b.piece])
    _ = sewn.union(a + seam.a.from, b + seam.b.from)
    _ = sewn.union(a + seam.a.to, b + seam.b.to)
  }

  leaders = sewn.labels(firsts[pattern.pieces.size])
  var pinned = Set<Size>()
  for pin in pattern.pins {
    for i, corner in pattern.pieces[pin.piece].outline {
      is_beside = (corner.at - pin.at).length() <= spacing / 2.0
      if is_beside { _ = pinned.add(leaders[firsts[pin.piece] + i]) }
    }
  }

  List.filled_by(pattern.pieces.size, piece => {
    leaders[firsts[piece]..firsts[piece + 1]].map(leader => pinned.has(leader))
  })
}

// `end` is 0 or 1.
fn Line.pin_end(edit self, end: F64) {
  is_known = @pinned.any(fraction => fraction.is_near(end, finest_detail / @length))
  if not is_known { @pinned.push(end) }
}

// Returns fractions from 0 to 1, both included.
fn Line.divide(self, spacing: F64) -> List<F64> {
  nearest = finest_detail / @length
  var stops: List<F64> = [0.0]
  for fraction in @pinned.sorted_by(fraction => fraction) {
    if stops[stops.size - 1] + nearest < fraction < 1.0 - nearest { stops.push(fraction) }
  }

  stops.push(1.0)

  var fractions = List<F64>()
  for i in 1..stops.size {
    span = stops[i] - stops[i - 1]
    wanted = max((span * @length / spacing).round(), (span * @angle / max_turn).ceil())

    fewest = if @pinned.size > 1 and span * @length > max_between_pins { 2 } else { 1 }
    parts = max(wanted.to_int() else panic("the pattern's lengths were checked"), fewest)
    for part in 0..parts { fractions.push(stops[i - 1] + span * F64(part) / F64(parts)) }
  }

  fractions + [1.0]
}
