// Draws one set of hemlines for the pieces that share a template, from those that each would have.

import ./curve { Curve }
import ./hemline { Ends, Hemline }
import ./side { Side }

// `chalked` has each piece's own hemlines. Those that are returned are on the templates.
pub fn template_lines(chalked: [Hemline], templates: [Size]) -> List<Hemline> {
  var lines = copy chalked
  while lines.find_where(line => is_passed(line, lines, templates)) is some(first) {
    join_to_next(edit lines, first)
  }

  lines.filter(line => templates[line.piece] == line.piece).map(line => {
    mean_line(lines.filter(other => {
      templates[other.piece] == line.piece and last_corner(other) == last_corner(line)
    }))
  })
}

// Returns the corner of the old hem that it ends at, or none if it goes all around its piece.
fn last_corner(line: Hemline) -> Int? { line.ends?.end.first_edge().from }

// Whether it ends at a slit or a step that the cut has taken from a like piece.
fn is_passed(line: Hemline, lines: [Hemline], templates: [Size]) -> Bool {
  enders = lines.count(other => {
    templates[other.piece] == templates[line.piece] and last_corner(other) == last_corner(line)
  })

  line.ends is not none and enders < templates.count(template => template == templates[line.piece])
}

// Carries a hemline across the gap at its end. If it's the only one, it then goes all around.
fn join_to_next(edit lines: List<Hemline>, first: Size) {
  before = lines[first].ends else panic("it ends at a gap")
  second = lines.find_where(next => next.ends is some(after) and before.end.faces(after.start))
    else panic("a hemline starts across each gap")

  if first == second {
    lines[first].curve = lines[first].curve.closed()
    lines[first].ends = none
  } else {
    lines[first] = lines[first].joined_to(lines[second])
    _ = lines.remove(second)
  }
}

// Returns the mean of one hemline, as each of the pieces that share it would have it. It's on the
// first one's piece.
pub fn mean_line(lines: [Hemline]) -> Hemline {
  first = lines[0]
  if lines.size == 1 { return first }

  tucks = lines.map(line => line.tucks).max() else panic("there are several")
  ends = lines.filter_map(line => line.ends)
  if ends.is_empty() {
    rings = lines.map(line => line.curve.begun_near(first.curve.at(0.0)))
    return Hemline { ..first, curve: Curve.mean(rings), tucks }
  }

  (start, end) = (Side.mean(ends.map(own => own.start)), Side.mean(ends.map(own => own.end)))
  curve = Curve.mean(lines.map(line => line.curve))
  Hemline { ..first, ends: Ends { start, end }, curve, tucks }
}
