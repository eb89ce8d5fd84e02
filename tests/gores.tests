// A roomy skirt settles outside the body however many gores it has, and however they're pinned.

import math { tau }
import vectors { vec2, vec3 }
import ../inputs/pattern { Edge, Pattern, Piece, Pin, Placement }
import ../inputs/samples { panel, side_seam, silk, upright, wool }
import ../inputs/units { Point }
import ./studio { torso, waist_height, waist_radius }
import ./verdicts { verdict }

// Returns the level unit vector that's this part of the way around the body from the front.
fn outward(turns: F64) -> Point { vec3((tau * turns).sin(), 0.0, (tau * turns).cos()) }

// cutting/mesh.tests draws many more ways to pin them, but doesn't hang them.
test "a skirt with a pin on each seam settles outside the body, and draws no warning" {
  set_time_limit(120s)
  (gores, side, fabric) = each((10, -0.5, wool), (13, 0.5, silk), (19, 0.5, wool), (30, -0.5, silk))
  (count, down) = (F64(gores), each(0.0, 0.01, 0.03))
  gore = panel(0.74 / count, 2.2 / count, 0.45, fabric)
  spot = vec2(side * (0.74 + (2.2 - 0.74) * down / 0.45) / count, -down)

  var pattern = Pattern { pieces: [] }
  for piece in 0..gores {
    at = vec3(0.0, waist_height, 0.0) + outward(F64(piece) / count) * 0.19
    placement = Placement { ..upright, at, across: outward(F64(piece) / count + 0.25) }
    pattern.pieces.push(Piece { ..gore, placement })
    pattern.seams.push(side_seam(piece, (piece + 1) % gores))
    pattern.hem.push(Edge { piece, from: 1, to: 2 })

    to = vec3(0.0, waist_height - down, 0.0) + outward((F64(piece) + side) / count) * waist_radius
    pattern.pins.push(Pin { piece, at: spot, capsule: torso, to })
  }

  expect verdict(pattern).part is none
}
