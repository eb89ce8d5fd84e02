// Cloth that's too limp to stand falls, however exactly it's held.

import vectors { vec2, vec3 }
import ../drape { Garment }
import ../inputs/pattern { Pattern, Piece, Pin, Placement }
import ../inputs/samples { jersey, panel, silk, upright }
import ./studio { cm, figure, spacing, torso }
import ./verdicts { settled }

type Side = Int where 15 <= it <= 40  // In centimeters.
type Heading = Int where 0 <= it <= 4
type Tilt = Int where 0 <= it <= 4
type PinCount = Int where 0 <= it <= 4

test "a limp piece that's stood on its edge falls over, whether that's pinned or is on the floor" (
  width: Side,
  height: Side,
  heading: Heading,
  tilt: Tilt,
  pins: PinCount,
  is_silk: Bool,
) {
  (wide, tall) = (cm(width), cm(height))
  (x, z) = [(1.0, 0.0), (0.0, 1.0), (-1.0, 0.0), (0.0, -1.0), (1.0, 1.0)][heading]
  lean = [0.0, 1e-15, -1e-9, 1e-4, -0.003][tilt]

  // It's well clear of the body.
  foot = if pins < 2 { 0.001 } else { 1.0 }
  placement = Placement {
    ..upright,
    at: vec3(0.0, foot + tall, 1.0),
    across: vec3(x, 0.0, z),
    up: vec3(-z * lean, 1.0, x * lean),
  }

  piece = Piece { ..panel(wide, wide, tall, if is_silk { silk } else { jersey }), placement }
  var pattern = Pattern { pieces: [piece] }
  for i in 0..pins {
    at = vec2(wide * (F64(i) / F64(max(pins - 1, 1)) - 0.5), -tall)
    pattern.pins.push(Pin { piece: 0, at, capsule: torso, to: placement.place(at) })
  }

  garment = settled(Garment(pattern, figure, spacing))
  expect garment.shape().points.all(point => point.at.y < foot + tall / 2.0)
}
