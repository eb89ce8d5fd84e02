// A dart is a seam between two edges of one piece, and takes cloth out of the waist.

import vectors { vec2, vec3 }
import ../drape { Garment }
import ../inputs/pattern { Corner, Edge, Fabric, Pattern, Piece, Pin, Placement, Seam }
import ../inputs/samples { silk, upright, wool }
import ../inputs/units { Flat }
import ./studio { figure, hips, spacing, torso, waist_height, waist_radius }
import ./verdicts { settled_outside }

// Each of the four darts takes in this much.
const intake = 0.04

// A straight skirt with two darts in the front and two in the back. `waist` is its measurement once
// they're sewn.
data Darted { waist: F64 = 0.73, hip: F64 = 1.06, fabric: Fabric = wool, curl: F64 = 0.0 }

fn Darted.worn(self, sews_darts: Bool = true) -> Garment {
  (dart, side) = (@waist / 8.0, @waist / 4.0 + intake)
  right: List<Flat> = [
    vec2(@hip / 4.0, -0.55),
    vec2(@hip / 4.0, -0.16),
    vec2(side, 0.0),
    vec2(dart + intake, 0.0),
    vec2(dart + intake / 2.0, -0.14),
    vec2(dart, 0.0),
  ]

  // Corner i mirrors corner 11 - i.
  outline = (right + right.reversed().map(at => vec2(-at.x, at.y))).map(at => Corner { at })

  var pattern = Pattern { pieces: [] }
  for piece, facing in [1.0, -1.0] {
    at = vec3(0.0, waist_height, 0.16 * facing)
    placement = Placement { ..upright, at, across: vec3(facing, 0.0, 0.0), curl: @curl }
    pattern.pieces.push(Piece { outline, fabric: @fabric, placement })
    pattern.hem.push(Edge { piece, from: 11, to: 0 })
    for from in 0..2 {
      b = Edge { piece: 1 - piece, from: 11 - from, to: 10 - from }
      pattern.seams.push(Seam { a: Edge { piece, from, to: from + 1 }, b })
    }

    for to in [4, 7] {
      legs = Seam { a: Edge { piece, from: to - 1, to }, b: Edge { piece, from: to + 1, to } }
      if sews_darts { pattern.seams.push(legs) }
    }

    for (x, way) in [(0.0, vec3(0.0, 0.0, facing)), (side, vec3(facing, 0.0, 0.0))] {
      to = vec3(0.0, waist_height, 0.0) + way * waist_radius
      pattern.pins.push(Pin { piece, at: vec2(x, 0.0), capsule: torso, to })
    }
  }

  Garment(pattern, figure, spacing)
}

test "a darted skirt that has room closes its darts, hangs at its length and draws no warning" {
  garment = settled_outside(Darted { fabric: each(wool, silk), curl: each(0.0, 4.0) }.worn())
  expect garment.tight_places().is_empty()
  expect garment.hem() is some(hem) and 0.5 <= hem.lowest and hem.highest <= 0.53

  // The front's top edge has the two ends of one dart.
  ends = garment.shape().points.filter(point => {
    point.piece == 0
      and point.spot.y == 0.0
      and (point.spot.x - 0.73 / 8.0 - intake / 2.0).abs().is_near(intake / 2.0, 1e-5)
  })

  expect ends.size == 2 and ends[0].at == ends[1].at
}

test "darts that take in too much are tight at the waist, though it has room with them open" {
  skirt = Darted { waist: 0.63, fabric: each(wool, silk), curl: each(0.0, 4.0) }
  expect settled_outside(skirt.worn(sews_darts: false)).tight_places().is_empty()

  // It lacks 10%.
  places = settled_outside(skirt.worn()).tight_places()
  expect places[0].capsule == torso and 0.09 < places[0].stretch < 0.14
  expect places.all(place => place.lowest > 0.97)
}

test "a darted skirt that's too small at the hips is tight there, and not at its waist" {
  // It lacks 9%.
  places = settled_outside(Darted { hip: 0.9, fabric: each(wool, silk) }.worn()).tight_places()
  expect places[0].capsule == hips and 0.08 < places[0].stretch < 0.13
  expect places.all(place => place.lowest > 0.7 and place.highest < 1.0)
}
