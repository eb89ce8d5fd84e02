import math { pi }
import vectors { vec2, vec3 }
import ./samples { panel, side_seam, upright }

fn two_panels() -> Pattern {
  Pattern {
    pieces: [panel(0.3, 0.4, 0.5), panel(0.3, 0.4, 0.5)],
    seams: [side_seam(0, 1)],
    pins: [Pin { piece: 1, at: vec2(0.0, 0.0), capsule: 0, to: vec3(0.0, 1.0, 0.0) }],
    hem: [Edge { piece: 0, from: 1, to: 2 }, Edge { piece: 1, from: 0, to: 3 }],
  }
}

expect two_panels().check() succeeds
expect Pattern { pieces: [] }.check() fails :no_pieces

test "a number that's out of range is refused wherever it is" {
  bad = each(F64.nan(), F64.infinity(), 5000.0, -5000.0)
  var pattern = two_panels()
  edit piece = pattern.pieces[1]
  field = each(0..10)
  match field {
    0 => piece.outline[2].at.y = bad
    1 => piece.outline[2].bow = bad
    2 => piece.fabric.weight = bad
    3 => piece.fabric.bending_length = bad
    4 => piece.fabric.give = bad
    5 => piece.fabric.friction = bad
    6 => piece.placement.at.z = bad
    7 => piece.placement.curl = bad
    8 => pattern.pins[0].at.x = bad
    else => pattern.pins[0].to.y = bad
  }

  match field {
    0..=1 => expect pattern.check() fails :bad_outline(1)
    2..=5 => expect pattern.check() fails :bad_fabric(1)
    6..=7 => expect pattern.check() fails :bad_placement(1)
    else => expect pattern.check() fails :bad_pin(0)
  }
}

test "an edge has to be between neighboring corners of a piece" {
  (piece, from, to) = each((2, 0, 1), (-1, 0, 1), (0, 0, 2), (0, 1, 1), (0, 3, 4), (0, -1, 0))
  edge = Edge { piece, from, to }
  expect Pattern { ..two_panels(), hem: [edge] }.check() fails :bad_hem(0)

  seam = Seam { ..side_seam(0, 1), b: edge }
  expect Pattern { ..two_panels(), seams: [seam] }.check() fails :bad_seam(0)
}

test "a placement needs two different directions" {
  var pattern = two_panels()
  pattern.pieces[0].placement.across = each(vec3(0.0, 0.0, 0.0), vec3(0.0, -2.0, 0.0))
  expect pattern.check() fails :bad_placement(0)
}

test "a curled piece is rolled away from its right side" {
  expect upright.place(vec2(0.2, -0.3)) == vec3(0.2, 0.7, 0.0)

  quarter_turn = Placement { ..upright, curl: 5.0 }.place(vec2(0.1 * pi, -0.3))
  expect (quarter_turn - vec3(0.2, 0.7, -0.2)).length() < 1e-12
}
