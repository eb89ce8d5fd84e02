// Where a piece lies on the table makes no difference to how it hangs.

import vectors { vec2, vec3 }
import ../inputs/pattern { Corner, Edge, Pattern, Piece, Pin, Placement }
import ../inputs/samples { redrawn, seam, silk, upright, wool }
import ./studio { Skirt, torso, waist_height, waist_radius }
import ./verdicts { expect_alike, verdict }

// cloth/unrolling.tests draws many more shifts, but doesn't hang them.
test "a skirt gets the same answer wherever its front and its back are drawn" {
  set_time_limit(120s)
  skirt = each(
    Skirt { hem: 1.9, curl: 9.0, fabric: silk },
    Skirt { hip: 0.88, hem: 1.6, curl: 6.0 },
    Skirt { hem: 1.2, curl: 0.0 },
  )

  shifts = each([vec2(0.3, 0.0), vec2(0.3, 0.0)], [vec2(-2.0, 1.0), vec2(0.7, -3.0)])
  expect_alike(verdict(redrawn(skirt.pattern(), shifts)), verdict(skirt.pattern()))
}

// Has four panels, each of which is drawn and held from the center of the front or the back, and
// only flares toward the side. So the middle of its hem may be held far around the body.
fn paneled_skirt(hem: F64, curl: F64) -> Pattern {
  corners = [(0.0, 0.0), (0.0, -0.55), (hem / 4.0, -0.55), (0.29, -0.15), (0.185, 0.0)]
  var pattern = Pattern { pieces: [] }
  for piece, (side, facing) in [(1.0, 1.0), (-1.0, 1.0), (1.0, -1.0), (-1.0, -1.0)] {
    outline = corners.map(((x, y)) => Corner { at: vec2(x * side * facing, y) })
    at = vec3(0.0, waist_height, 0.16 * facing)
    placement = Placement { ..upright, at, across: vec3(facing, 0.0, 0.0), curl }
    pattern.pieces.push(Piece { outline, fabric: wool, placement })
    pattern.hem.push(Edge { piece, from: 1, to: 2 })
    for (corner, way) in [(0, vec3(0.0, 0.0, facing)), (4, vec3(side, 0.0, 0.0))] {
      to = vec3(0.0, waist_height, 0.0) + way * waist_radius
      pattern.pins.push(Pin { piece, at: outline[corner].at, capsule: torso, to })
    }
  }

  for (a, b, from) in [(0, 1, 0), (2, 3, 0), (0, 2, 2), (0, 2, 3), (1, 3, 2), (1, 3, 3)] {
    pattern.seams.push(seam((a, from, from + 1), (b, from, from + 1)))
  }

  pattern
}

test "panels that flare to one side hang alike wherever they're drawn, however tight their curl" {
  (hem, x) = each((1.3, 0.0), (1.3, 1.0), (2.0, 0.0), (2.0, -0.4))
  shifted = redrawn(paneled_skirt(hem, 9.0), List.filled(4, vec2(x, 0.0)))
  expect_alike(verdict(shifted), verdict(paneled_skirt(hem, 3.0)))
}
