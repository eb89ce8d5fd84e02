// A mannequin, and skirts and sleeves for it, for the tests of whole garments.

import math { pi, tau }
import vectors { vec2, vec3 }
import extra/space { Quat }
import ../body/capsule { Capsule }
import ../body/motion { Pose }
import ../drape { Garment, usual_spacing }
import ../inputs/pattern { Corner, Edge, Fabric, Pattern, Piece, Pin, Placement, Seam }
import ../inputs/samples { panel, side_seam, upright, wool }
import ../inputs/units { Point }

// Coarser than the usual spacing, to keep these tests quick. The C++ tests use the usual one.
pub const spacing = 0.05

// A test draws whole numbers, which these turn into meters and fractions.
pub fn cm(length: Int) -> F64 { 0.01 * F64(length) }
pub fn percent(share: Int) -> F64 { 0.01 * F64(share) }

pub const torso = 0
pub const hips = 1
pub const left_leg = 2
pub const waist_height = 1.05
pub const waist_radius = 0.11
pub const hip_height = 0.87

// It faces +z, and measures 0.69 around the waist and 0.99 around the hips.
pub const figure = [
  Capsule { from: vec3(0.0, 0.95, 0.0), to: vec3(0.0, 1.3, 0.0), radius: waist_radius },
  Capsule { from: vec3(-0.05, hip_height, 0.0), to: vec3(0.05, hip_height, 0.0), radius: 0.125 },
  Capsule { from: vec3(0.08, 0.85, 0.0), to: vec3(0.08, 0.1, 0.0), radius: 0.06 },
  Capsule { from: vec3(-0.08, 0.85, 0.0), to: vec3(-0.08, 0.1, 0.0), radius: 0.06 },
]

// The measurements are all the way around.
pub data Skirt {
  waist: F64 = 0.76,
  hip: F64 = 1.15,
  hem: F64 = 1.5,
  length: F64 = 0.55,
  fabric: Fabric = wool,
  pins_per_piece: Int = 4,
  curl: F64 = 0.0,

  // How far from the body's axis its pins are, and its pieces are held.
  pinned_radius: F64 = waist_radius,
  held_out: F64 = 0.16,
}

// Has a front and a back, which start upright, and is pinned to the waist.
pub fn Skirt.pattern(self) -> Pattern {
  var pattern = Pattern { pieces: [] }
  rows = [(@waist, 0.0), (@hip, hip_height - waist_height), (@hem, -@length)]
  left = rows.map(((around, y)) => Corner { at: vec2(-around / 4.0, y) })
  right = rows.reversed().map(((around, y)) => Corner { at: vec2(around / 4.0, y) })

  for piece, facing in [1.0, -1.0] {
    placement = Placement {
      at: vec3(0.0, waist_height, @held_out * facing),
      across: vec3(facing, 0.0, 0.0),
      up: vec3(0.0, 1.0, 0.0),
      curl: @curl,
    }

    pattern.pieces.push(Piece { outline: left + right, fabric: @fabric, placement })
    pattern.hem.push(Edge { piece, from: 2, to: 3 })
    for row in 0..2 {
      a = Edge { piece, from: 5 - row, to: 4 - row }
      pattern.seams.push(Seam { a, b: Edge { piece: 1 - piece, from: row, to: row + 1 } })
    }

    for i in 0..@pins_per_piece {
      across = F64(i) / F64(@pins_per_piece) - 0.5
      around = vec3((across * pi).sin(), 0.0, (across * pi).cos()) * (@pinned_radius * facing)
      to = around + vec3(0.0, waist_height, 0.0)
      pattern.pins.push(Pin { piece, at: vec2(across * @waist / 2.0, 0.0), capsule: torso, to })
    }
  }

  pattern
}

pub fn Skirt.worn(self) -> Garment { Garment(@pattern(), figure, spacing) }

// A panel that's rolled around the figure, with its top edge at `top`. Unless it's `held_out` from
// the figure's axis, it's rolled to its own size, or to the waist's if that's larger.
pub fn tube(
  around: F64,
  length: F64,
  top: F64,
  fabric: Fabric = wool,
  held_out: F64? = none,
) -> Piece {
  radius = held_out else max(around / tau, waist_radius)
  placement = Placement { ..upright, at: vec3(0.0, top, radius), curl: 1.0 / radius }
  Piece { ..panel(around, around, length, fabric), placement }
}

pub const shoulder = vec3(0.3, 1.38, 0.0)
pub const arm_radius = 0.045

// These are in degrees. It slopes below level, and is swung about the vertical from +x.
pub data Arm { slope: F64, heading: F64 = 0.0 }

// Returns the place that's `along` it from the shoulder, and `out` from its axis. `turns` is the
// part of the way around it from the top.
pub fn Arm.at(self, along: F64, out: F64 = 0.0, turns: F64 = 0.0) -> Point {
  tilt = Quat.from_rotation_vector(vec3(0.0, 0.0, -@slope.to_radians()))
  swing = Quat.from_rotation_vector(vec3(0.0, @heading.to_radians(), 0.0))
  level = vec3(along, out * (2.0 * pi * turns).cos(), -out * (2.0 * pi * turns).sin())
  shoulder + swing.rotate(tilt.rotate(level))
}

pub fn Arm.capsule(self) -> Capsule {
  Capsule { from: shoulder, to: @at(0.55), radius: arm_radius }
}

const sleeve_start = 0.05
const sleeve_length = 0.4

// A rectangle that's rolled 1.5 cm off something of this radius, and is seamed underneath. Its pins
// are evenly spaced along its top edge.
pub data Sleeve {
  arm: Arm,
  around: F64,
  fabric: Fabric = wool,
  pins: Int = 4,
  radius: F64 = arm_radius,
}

// It becomes the last piece, and is pinned to `capsule`.
pub fn Sleeve.added_to(self, take pattern: Pattern, capsule: Int) -> Pattern {
  (piece, held) = (pattern.pieces.size, @radius + 0.015)
  placement = Placement {
    at: @arm.at(sleeve_start, held),
    across: @arm.at(0.0, 1.0, 0.25) - shoulder,
    up: shoulder - @arm.at(1.0),
    curl: 1.0 / held,
  }

  pattern.pieces.push(Piece { ..panel(@around, @around, sleeve_length, @fabric), placement })
  pattern.seams.push(side_seam(piece, piece))
  for i in 0..@pins {
    turns = F64(i - @pins / 2) / F64(@pins)
    to = @arm.at(sleeve_start, @radius, turns)
    pattern.pins.push(Pin { piece, at: vec2(turns * @around, 0.0), capsule, to })
  }

  pattern
}

// It's worn by itself, at the usual spacing, and is pinned to the first capsule.
pub fn Sleeve.worn_on(self, body: [Capsule]) -> Garment {
  Garment(@added_to(Pattern { pieces: [] }, 0), body, usual_spacing)
}

// Whether all of its cuff is this far along the arm from where its top edge was placed.
pub fn Sleeve.has_cuff_within(self, garment: Garment, low: F64, high: F64) -> Bool {
  cuff = garment.shape().points.filter(point => point.spot.y.is_near(-sleeve_length, 1e-6))
  not cuff.is_empty() and cuff.all(point => {
    low <= (point.at - shoulder).dot(@arm.at(1.0) - shoulder) - sleeve_start <= high
  })
}

// The whole figure is turned about the vertical, with its left leg swung forward.
pub fn pose(turn_degrees: F64 = 0.0, lift_degrees: F64 = 0.0) -> List<Pose> {
  turn = Quat.from_rotation_vector(vec3(0.0, turn_degrees.to_radians(), 0.0))
  lift = Quat.from_rotation_vector(vec3(-lift_degrees.to_radians(), 0.0, 0.0))
  joint = figure[left_leg].from

  var poses = List.filled(figure.size, Pose { turn, at: vec3(0.0, 0.0, 0.0) })
  poses[left_leg] = poses[hips].times(Pose { turn: lift, at: joint - lift.rotate(joint) })
  poses
}

// Tries points all over the cloth's triangles against the body and the floor. It shares no geometry
// with the library.
pub fn is_outside(garment: Garment) -> Bool {
  (shape, body) = (garment.shape(), garment.body())
  var least = F64.infinity()
  for triangle in shape.triangles {
    corners = triangle.map(i => shape.points[i].at)
    for i in 0..=6 {
      for j in 0..=6 - i {
        point = (corners[0] * F64(i) + corners[1] * F64(j) + corners[2] * F64(6 - i - j)) / 6.0
        least = min(least, point.y)
        for capsule in body {
          axis = capsule.to - capsule.from
          reach = (point - capsule.from).dot(axis)
          along = if reach > 0.0 { min(reach / axis.length_squared(), 1.0) } else { 0.0 }
          least = min(least, (capsule.from + axis * along - point).length() - capsule.radius)
        }
      }
    }
  }

  least > -1e-12  // The pins are right on the body, give or take their rounding.
}

// Whether the cloth goes around the outside of both legs, at the knee.
pub fn is_around_both_legs(garment: Garment) -> Bool {
  low = garment.shape().points.filter(point => point.at.y < 0.7)
  low.any(point => point.at.x > 0.135) and low.any(point => point.at.x < -0.135)
}

// Returns the most that any side of a triangle is stretched in the shape that's shown.
pub fn shown_stretch(garment: Garment) -> F64 {
  shape = garment.shape()
  var most = 0.0
  for triangle in shape.triangles {
    for k in 0..3 {
      (a, b) = (shape.points[triangle[k]], shape.points[triangle[(k + 1) % 3]])
      most = max(most, (a.at - b.at).length() / (a.spot - b.spot).length() - 1.0)
    }
  }

  most
}
