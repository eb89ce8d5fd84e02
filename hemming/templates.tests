import vectors { vec2, vec3 }
import ../cutting/lines { edges_around }
import ../inputs/pattern { Corner, Pin, Seam }
import ../inputs/samples { panel, side_seam, silk }

// Panels of these widths, each of which has its bottom edge in the hem.
fn panels(widths: [F64]) -> Pattern {
  Pattern {
    pieces: widths.map(width => panel(0.2, width, 0.5)),
    hem: List.filled_by(widths.size, piece => Edge { piece, from: 1, to: 2 }),
  }
}

test "each set of like pieces has a template, if that's asked for" {
  pattern = panels([0.3, 0.4, 0.4, 0.5, 0.3, 0.4])
  expect templates_of(pattern, true) == [0, 1, 1, 3, 0, 1]
  expect templates_of(pattern, false) == [0, 1, 2, 3, 4, 5]
}

test "fabrics, placements, pins and the way that the hem is named don't count" {
  var pattern = panels([0.3, 0.3])
  pattern.pieces[1].fabric = silk
  pattern.pieces[1].placement.curl = 4.0
  pattern.pieces[1].outline[0].bow = -0.0
  pattern.pins = [Pin { piece: 1, at: vec2(0.0, 0.0), capsule: 0, to: vec3(0.0, 1.0, 0.0) }]
  pattern.hem = [pattern.hem[1].reversed(), pattern.hem[0], pattern.hem[0]]
  expect templates_of(pattern, true) == [0, 0]
}

test "any difference in the outline or the hem counts" {
  var pattern = panels([0.3, 0.3])
  match each(0..6) {
    0 => pattern.pieces[1].outline[3].at.x += 1e-12
    1 => pattern.pieces[1].outline[3].bow = 1e-12
    2 => pattern.pieces[1].outline.push(Corner { at: vec2(0.0, 0.0) })
    3 => pattern.hem.push(Edge { piece: 1, from: 0, to: 3 })
    4 => pattern.hem[1] = Edge { piece: 1, from: 2, to: 3 }
    else => pattern.pieces[1].outline =
      pattern.pieces[0].outline.map(corner => { Corner { at: vec2(-corner.at.x, corner.at.y) } })
  }

  expect templates_of(pattern, true) == [0, 1]
}

expect templates_of(Pattern { ..panels([0.3, 0.3]), hem: [] }, true) == [0, 1]

test "edges that are sewn to one edge of a template share its line" {
  pattern = Pattern { ..panels([0.3, 0.4, 0.3, 0.5]), seams: [side_seam(0, 1), side_seam(2, 3)] }
  expect shared_courses(pattern, templates_of(pattern, false)) == courses_of(pattern)

  courses = shared_courses(pattern, templates_of(pattern, true))
  lines = List.filled_by(4, piece => {
    edges_around(pattern, piece).flat_map(edge => [courses[edge], courses[edge.reversed()]])
  })

  expect lines[0] == lines[2] and lines[1][..2] == lines[3][..2]
  expect lines[1][2..].all(line => not lines[3].has(line))
}

test "like pieces may be sewn back to back, as a tabard's shoulders are" {
  shoulders = Seam { a: Edge { piece: 0, from: 0, to: 3 }, b: Edge { piece: 1, from: 3, to: 0 } }
  expect shared_courses(Pattern { ..panels([0.3, 0.3]), seams: [shoulders] }, [0, 0]) succeeds
}
