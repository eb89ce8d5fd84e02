import vectors { vec2, vec3 }
import ../inputs/pattern { Edge, Seam }
import ../inputs/samples { panel, redrawn, side_seam, upright }

// Panels that face evenly all the way around, and are each sewn to the next.
fn ring(count: Int, width: F64, curl: F64) -> Pattern {
  pieces = List.filled_by(count, i => {
    bearing = tau * F64(i) / F64(count)
    across = vec3(bearing.cos(), 0.0, -bearing.sin())
    Piece { ..panel(width / 2.0, width, 0.5), placement: Placement { ..upright, across, curl } }
  })

  Pattern { pieces, seams: List.filled_by(count, i => side_seam(i, (i + 1) % count)) }
}

type Count = Int where 1 <= it <= 8

test "a ring of pieces is rolled as it was asked, up to one turn in all" (
  count: Count,
  centimeters: u8,
  curl: u8,
) {
  width = 0.01 * F64(centimeters) + 0.01
  expected = min(F64(curl), tau / (F64(count) * width))
  expect unrolled(ring(count, width, F64(curl))).all(held => held.curl.is_near(expected, 1e-9))
}

test "a back that's a copy of the front, and is rolled the other way, is loosened too" {
  pieces = [4.0, -4.0].map(curl => {
    Piece { ..panel(0.4, 1.2, 0.5), placement: Placement { ..upright, curl } }
  })

  seam = Seam { a: Edge { piece: 0, from: 0, to: 1 }, b: Edge { piece: 1, from: 0, to: 1 } }
  held = unrolled(Pattern { pieces, seams: [seam] })
  expect held[0].curl.is_near(pi / 1.2, 1e-9) and held[1].curl.is_near(-pi / 1.2, 1e-9)
}

test "two tubes that are sewn to each other, as trouser legs are, both stay closed" {
  var legs = ring(2, 0.6, 10.0)
  legs.seams += [side_seam(0, 0), side_seam(1, 1)]
  expect unrolled(legs).all(held => held.curl == 10.0)
}

test "pieces that are rolled around different axes are left alone" {
  var pattern = ring(2, 1.2, 4.0)
  pattern.pieces[1].placement.up = vec3(0.0, 0.5, 1.0)
  expect unrolled(pattern).all(held => held.curl == 4.0)
}

type Shift = Int where -300 <= it <= 300  // In centimeters.

test "every corner ends up in the same place, wherever its piece is drawn" (
  count: Count,
  centimeters: u8,
  curl: i8,
  flares: [u8; 8],
  shifts: [(Shift, Shift); 8],
) {
  var pattern = ring(count, 0.01 * F64(centimeters) + 0.01, F64(curl) / 8.0)
  for index, edit piece in pattern.pieces { piece.outline[2].at.x += 0.002 * F64(flares[index]) }
  shifted = redrawn(pattern, shifts.map(((x, y)) => vec2(F64(x), F64(y)) * 0.01))

  (wanted, held) = (unrolled(pattern), unrolled(shifted))
  for index, piece in shifted.pieces {
    for i, corner in piece.outline {
      place = wanted[index].place(pattern.pieces[index].outline[i].at)
      expect (held[index].place(corner.at) - place).length() < 1e-6
    }
  }
}

test "tiers whose corners are exactly in line are loosened alike, however their shifts round" (
  shifts: [(Shift, Shift); 4],
) {
  // Each tier has a front and a back, and is open down one side.
  tier =
    ring(2, 1.2, 4.0).pieces.map(piece => Piece { ..piece, outline: panel(1.2, 1.2, 0.3).outline })
  hung = [0, 1].map(piece => {
    Seam { a: Edge { piece, from: 1, to: 2 }, b: Edge { piece: piece + 2, from: 0, to: 3 } }
  })

  pattern = Pattern { pieces: tier + tier, seams: hung + [side_seam(0, 1), side_seam(2, 3)] }
  shifted = redrawn(pattern, shifts.map(((x, y)) => vec2(F64(x), F64(y)) * 0.01))
  expect unrolled(shifted).all(held => held.curl.is_near(pi / 1.2, 1e-6))
}
