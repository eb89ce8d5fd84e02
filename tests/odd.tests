// Garments that aren't skirts, and patterns that nobody would mean.

import math { pi }
import vectors { vec2, vec3 }
import extra/space { Quat }
import ../body/capsule { Capsule }
import ../body/motion { Pose }
import ../drape { Garment, level_hem }
import ../inputs/pattern { Corner, Edge, Fabric, Pattern, Piece, Pin, Placement }
import ../inputs/samples { panel, seam, side_seam, silk, tier_seam, upright, wool }
import ./level { expect_as_told, like_pairs }
import ./studio { figure, spacing, torso }
import ./verdicts { settled, settled_outside }

test "a sleeve on a level arm is only tight if it's narrower than the arm" {
  arm = Capsule { from: vec3(0.0, 1.3, 0.0), to: vec3(0.5, 1.3, 0.0), radius: 0.045 }
  ease = each(0.9, 1.05, 1.5)
  around = 2.0 * pi * arm.radius * ease
  placement = Placement {
    at: vec3(0.1, 1.36, 0.0),
    across: vec3(0.0, 0.0, -1.0),
    up: vec3(-1.0, 0.0, 0.0),
    curl: 1.0 / 0.06,
  }

  pieces = [Piece { ..panel(around, around, 0.3), placement }]
  garment = settled_outside(Garment(Pattern { pieces, seams: [side_seam(0, 0)] }, [arm], 0.025))
  expect garment.tight_places().is_empty() == (ease > 1.0)
}

test "a wool flounce on a silk panel draws no warning, and hangs at its length" {
  held = Placement { ..upright, at: vec3(0.0, 1.0, 0.3) }
  pattern = Pattern {
    pieces: [
      Piece { ..panel(0.3, 0.3, 0.2, silk), placement: held },
      Piece {
        ..panel(0.6, 0.6, 0.4, wool),
        placement: Placement { ..held, at: vec3(0.0, 0.7, 0.3) },
      },
    ],
    seams: [tier_seam(0, 1)],
    pins: [-0.14, 0.0, 0.14].map(x => {
      Pin { piece: 0, at: vec2(x, -0.01), capsule: torso, to: vec3(x, 0.99, 0.3) }
    }),
    hem: [Edge { piece: 1, from: 1, to: 2 }],
  }

  garment = settled(Garment(pattern, figure, spacing))
  expect garment.tight_places().is_empty()
  expect garment.hem() is some(hem) and hem.lowest.is_near(0.4, 0.03)
}

// These are on a grid of 2 cm, so that corners, pins and capsules often coincide.
type Small = Int where -6 <= it <= 6
type Few = Int where 0 <= it <= 3
data Scrap { corners: [(Small, Small, Small); 4], weight: Few, stiffness: Few, curl: Small }
type Stitches = List<(Bool, Few, Bool, Few, Bool)> where it.size <= 3
type Pricks = List<(Bool, Small, Small, Small)> where it.size <= 3

fn on_grid(steps: Small) -> F64 { 0.02 * F64(steps) }

fn Scrap.piece(self) -> Piece {
  square = [vec2(-0.12, 0.12), vec2(-0.12, -0.12), vec2(0.12, -0.12), vec2(0.12, 0.12)]
  outline = List.filled_by(4, i => {
    (x, y, bow) = @corners[i]
    Corner { at: square[i] + vec2(on_grid(x), on_grid(y)), bow: on_grid(bow) / 4.0 }
  })

  weight = [0.005, 0.05, 0.5, 5.0][@weight]
  fabric = Fabric {
    weight,
    bending_length: [0.0, 0.01, 0.05, 0.2][@stiffness],
    give: 0.01,
    friction: 2.0,
  }

  Piece { outline, fabric, placement: Placement { ..upright, curl: F64(@curl * @curl * @curl) } }
}

fn sewn(a: Scrap, b: Scrap, stitches: Stitches, pricks: Pricks) -> Pattern {
  seams = stitches.map(((first, i, second, j, is_backward)) => {
    (from, to) = if is_backward { ((j + 1) % 4, j) } else { (j, (j + 1) % 4) }
    seam((Int(first), i, (i + 1) % 4), (Int(second), from, to))
  })

  pins = pricks.map(((piece, x, y, z)) => {
    Pin {
      piece: Int(piece),
      at: vec2(on_grid(x), on_grid(y)),
      capsule: 0,
      to: vec3(on_grid(x), 1.0 + on_grid(y), on_grid(z)),
    }
  })

  Pattern { pieces: [a.piece(), b.piece()], seams, pins }
}

test "any pattern is either refused or stays in one finite piece" (
  a: Scrap,
  b: Scrap,
  stitches: Stitches,
  pricks: Pricks,
  ball: Small,
  turn: Small,
) {
  center = vec3(0.0, 1.0, on_grid(ball))
  body = [Capsule { from: center, to: center, radius: 0.03 }]
  var garment = Garment(sewn(a, b, stitches, pricks), body, 0.1) catch _ { return }

  spun = Pose {
    turn: Quat.from_rotation_vector(vec3(0.0, F64(turn), 0.0)),
    at: vec3(0.0, 0.0, 0.0),
  }

  garment.step([spun], 0.2)
  expect garment.shape().points.all(point => (point.at - center).length() < 1.5)
  expect garment.tight_places().all(place => place.stretch.is_finite())
}

type Hems = List<(Bool, Few)> where 1 <= it.size <= 5

test "any pattern is either refused or leveled, whichever edges are its hem" (
  a: Scrap,
  b: Scrap,
  stitches: Stitches,
  hems: Hems,
  height: Small,
) {
  hem = hems.map(((piece, from)) => Edge { piece: Int(piece), from, to: (from + 1) % 4 })
  var pattern = Pattern { ..sewn(a, b, stitches, []), hem }
  for edit piece in pattern.pieces {
    piece = Piece { outline: piece.outline, fabric: wool, placement: upright }
  }

  pattern.pins = [0, 3].map(corner => {
    at = pattern.pieces[0].outline[corner].at
    Pin { piece: 0, at, capsule: 0, to: upright.place(at) }
  })

  body = [Capsule { from: vec3(0.0, 1.0, -1.0), to: vec3(0.0, 1.0, -1.0), radius: 0.03 }]
  told = level_hem(pattern, body, spacing, 0.85 + 2.0 * on_grid(height)) catch _ { return }
  expect_as_told(pattern, told, body, 0.85 + 2.0 * on_grid(height), within: 0.025)
}

test "any two like pieces are either refused or kept alike, however they're sewn and hung" (
  scrap: Scrap,
  stitches: Stitches,
  hems: Hems,
  height: Small,
  drop: Small,
) {
  set_time_limit(480s)
  hem = hems.flat_map(((_, from)) => [0, 1].map(piece => Edge { piece, from, to: (from + 1) % 4 }))
  var pattern = Pattern { ..sewn(scrap, scrap, stitches, []), hem }
  for index, edit piece in pattern.pieces {
    at = upright.at + vec3(0.0, on_grid(drop) / 4.0, 0.05) * F64(index)
    piece = Piece { outline: piece.outline, fabric: wool, placement: Placement { ..upright, at } }
  }

  // A piece that's sewn to the other hangs from that.
  for index in 0..(if stitches.any(stitch => stitch.0 != stitch.2) { 1 } else { 2 }) {
    piece = pattern.pieces[index]
    pattern.pins += [0, 3].map(corner => {
      at = piece.outline[corner].at
      Pin { piece: index, at, capsule: 0, to: piece.placement.place(at) }
    })
  }

  body = [Capsule { from: vec3(0.0, 1.0, -1.0), to: vec3(0.0, 1.0, -1.0), radius: 0.03 }]
  level = 0.85 + 2.0 * on_grid(height)
  told = level_hem(pattern, body, spacing, level, keeps_alike: true) catch _ { return }
  expect_as_told(pattern, told, body, level, within: 0.025)
  expect like_pairs(told.pattern).has((0, 1))
}
