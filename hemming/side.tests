import vectors { vec2 }
import ../cutting/lines { courses_of }
import ../inputs/pattern { Corner }
import ../inputs/samples { panel, side_seam }
import ./seams { match_seams }

// Two rectangles of these lengths, with a seam between them.
fn pair(left: F64, right: F64) -> Pattern {
  Pattern {
    pieces: [panel(0.4, 0.4, left), panel(0.4, 0.4, right)],
    seams: [side_seam(0, 1)],
    hem: [Edge { piece: 0, from: 1, to: 2 }, Edge { piece: 1, from: 2, to: 1 }],
  }
}

// Returns the sides that meet at the seam, once they've been raised this far and matched.
fn matched(pattern: Pattern, left: F64, right: F64) -> List<Side> {
  firsts = [Edge { piece: 0, from: 2, to: 3 }, Edge { piece: 1, from: 1, to: 0 }]
  var sides = firsts.map(first => Side(pattern, courses_of(pattern), first))
  sides[0].raise(left)
  sides[1].raise(right)
  match_seams(edit sides)
  sides
}

fn Side.is_at(self, x: F64, y: F64) -> Bool { (@spot() - vec2(x, y)).length() < 1e-9 }

test "sides that are sewn together meet the hem midway between their own places" {
  (left, right) = each((0.1, 0.2), (-0.3, -0.1), (-0.05, 0.15), (0.05, -0.15))
  sides = matched(pair(0.5, 0.5), left, right)
  y = (left + right) / 2.0 - 0.5
  expect sides[0].is_at(0.2, y) and sides[1].is_at(-0.2, y)
}

test "sides that aren't sewn together each keep their own place" {
  sides = matched(Pattern { ..pair(0.5, 0.5), seams: [] }, 0.1, -0.2)
  expect sides[0].is_at(0.2, -0.4) and sides[1].is_at(-0.2, -0.7)
}

test "a gathered side gains or loses in proportion" {
  rise = each(0.1, -0.1)
  sides = matched(pair(0.5, 1.0), rise, 2.0 * rise)
  expect sides[0].is_at(0.2, rise - 0.5) and sides[1].is_at(-0.2, 2.0 * rise - 1.0)
}

test "a hem that's very near a corner meets it" {
  (rise, y) = each((0.001, -0.5), (-0.001, -0.5), (0.499, 0.0))
  sides = matched(pair(0.5, 0.5), rise, rise)
  expect sides[0].is_at(0.2, y) and sides[1].is_at(-0.2, y)
}

test "a side goes on around corners, and is lengthened along its first edge's heading" {
  var pattern = Pattern { ..pair(0.5, 0.5), seams: [] }
  pattern.pieces[0].outline[2] = Corner { at: vec2(0.2, -0.5), bow: 0.25 }  // A half circle.
  sides = matched(pattern, -0.1, 0.6)
  expect sides[0].is_at(0.1, -0.5) and sides[1].is_at(-0.1, 0.0)
}
