// Decides where each edge is divided. Edges that are sewn together are divided at the same
// fractions of their lengths, so that their points can be joined in pairs.

import ../inputs/pattern { Pattern, Pin }
import ../inputs/problem { Problem }
import ../inputs/units { finest_detail }
import ./arc { Arc, arc_along }
import ./lines { Course, courses_of, edges_around }
import ./spacers { needs_spacer, pinned_corners }

// The most that a curve may turn between two points, in radians.
const max_turn = 0.35

// What the edges of one line need from its points.
type Line {
  length: F64 = 0.0,       // Its longest edge's.
  angle: F64 = 0.0,        // Its most curved edge's.
  pinned: List<F64> = [],  // The fractions where a pin is on or beside one of its edges.

  // Its start or its end may also be held by a pin in another piece, which is on none of its edges.
  is_end_pinned: [Bool; 2],
}

// Returns, for each edge of each piece, the fractions of its length where it has a point. They
// rise from 0, and leave out the 1 where the next edge begins.
pub fn divide_edges(pattern: Pattern, spacing: F64) -> List<List<List<F64>>> fails Problem {
  courses = courses_of(pattern)
  var lines = Map<Size, Line>()
  for piece, is_pinned in pinned_corners(pattern, spacing) {
    pins = pattern.pins.filter(pin => pin.piece == piece)
    for edge in edges_around(pattern, piece) {
      // A line has the ends of its first edge.
      fresh = Line { is_end_pinned: [is_pinned[edge.from], is_pinned[edge.to]] }
      edit line = lines.get_or_insert(courses[edge].line, fresh)
      line.add_edge(arc_along(edge, pattern), courses[edge], pins, spacing)
    }
  }

  List.filled_by(pattern.pieces.size, piece => {
    edges_around(pattern, piece).map(edge => {
      course = courses[edge]
      var fractions = lines[course.line].divide(spacing).map(fraction => course.convert(fraction))
      if course.is_backward { fractions.reverse() }
      _ = fractions.pop()
      fractions
    })
  })
}

// `pins` are those of the edge's piece.
fn Line.add_edge(edit self, arc: Arc, course: Course, pins: [Pin], spacing: F64) {
  @length = max(@length, arc.length())
  @angle = max(@angle, arc.angle())
  for pin in pins {
    if arc.distance_to(pin.at) > spacing / 2.0 { continue }
    @pinned.push(course.convert(arc.nearest(pin.at)))
  }
}

fn Line.pin_count(self) -> Size {
  @pinned.size + [0, 1].count(end => {
    is_counted = @pinned.any(fraction => fraction.is_near(F64(end), finest_detail / @length))
    @is_end_pinned[end] and not is_counted
  })
}

// Returns fractions from 0 to 1, both included.
fn Line.divide(self, spacing: F64) -> List<F64> {
  (stops, pin_count) = (@stops(), @pin_count())
  var fractions = List<F64>()
  for i in 1..stops.size {
    (from, span) = (stops[i - 1], stops[i] - stops[i - 1])
    wanted = max((span * @length / spacing).round(), (span * @angle / max_turn).ceil())
    sides = max(wanted.to_int() else panic("the pattern's lengths were checked"), 1)
    for side in 0..sides { fractions.push(from + span * F64(side) / F64(sides)) }
    if sides == 1 and needs_spacer(span * @length, pin_count) { fractions.push(from + span / 2.0) }
  }

  fractions + [1.0]
}

// Returns the fractions of its ends, and of the pins that are apart from those and each other.
fn Line.stops(self) -> List<F64> {
  nearest = finest_detail / @length
  var stops: List<F64> = [0.0]
  for fraction in @pinned.sorted_by(fraction => fraction) {
    if stops[stops.size - 1] + nearest < fraction < 1.0 - nearest { stops.push(fraction) }
  }

  stops + [1.0]
}
