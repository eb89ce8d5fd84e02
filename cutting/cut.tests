import vectors { vec3 }
import ../inputs/pattern { Pin }
import ../inputs/samples { panel }

fn cut_panel(pins: [Flat], top: F64 = 0.4) -> Cut fails Problem {
  pattern = Pattern {
    pieces: [panel(top, 0.6, 0.5)],
    pins: pins.map(at => Pin { piece: 0, at, capsule: 0, to: vec3(0.0, 1.0, 0.0) }),
  }

  outline = edges_of(pattern.pieces[0])
    .flat_map(edge => { List.filled_by(10, i => edge.at(F64(i) / 10.0)) })

  cut(pattern, 0, outline, [], 0.05)
}

test "the triangles are of an even size, and have the piece's area" {
  made = cut_panel([])
  var area = 0.0
  for t in made.triangles {
    (a, b, c) = (made.spots[t[0]], made.spots[t[1]], made.spots[t[2]])
    area += (b - a).cross(c - a) / 2.0
    for side in [b - a, c - b, a - c] { expect 0.025 < side.length() < 0.08 }
  }

  expect area.is_near(0.25, 1e-9)
}

test "a pin inside the piece gets a spot of its own" {
  pin = vec2(0.0123, -0.2345)
  expect cut_panel([pin, pin]).spots.count(spot => (spot - pin).length() < 1e-6) == 1
}

expect cut_panel([vec2(0.0, 0.0), vec2(0.0, 0.002)]) fails :pin_off_piece(1)
expect cut_panel([], top: -0.4) fails :crossed_outline(0)
