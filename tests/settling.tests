import vectors { vec3 }
import ../body/capsule { Capsule }
import ../body/motion { Pose }
import ../drape { Garment, usual_spacing }
import ../inputs/pattern { Corner, Piece }
import ../inputs/samples { silk, wool }
import ./studio { Skirt, figure, is_outside, pose, shown_stretch, spacing }
import ./verdicts { settled, settled_outside }

test "a skirt settles outside the body, and then lies still until the mannequin moves" {
  size = each(0.7, 1.0, 1.6)
  var garment = Skirt { hip: 1.15 * size, hem: 1.5 * size, fabric: each(wool, silk) }.worn()
  expect garment.settle(0.2) == :moving
  expect garment.settle(60.0) == :settled and is_outside(garment)

  at_rest = garment.shape()
  garment.step(pose(), 3600.0)
  expect garment.shape() == at_rest

  garment.step(pose(90.0, 25.0), 0.5)
  expect garment.state() == :moving
  expect garment.settle(60.0) == :settled and is_outside(garment)
}

test "settled cloth is really at rest, and not just left alone" {
  size = each(0.7, 1.0, 1.6)
  skirt = Skirt { hip: 1.15 * size, hem: 1.5 * size, fabric: each(wool, silk) }
  var garment = settled(skirt.worn())
  at_rest = garment.shape().points

  // A turn that's too small to matter keeps the cloth running for five more seconds.
  garment.step(pose(1e-9), 5.0)
  for i, point in garment.shape().points { expect (point.at - at_rest[i].at).length() < 0.001 }
}

test "cloth that can't get out of the body isn't called settled" {
  // This goes through the front of the skirt, and is too long for the cloth to slip off.
  // The thinner one is as thin as a capsule can be, so no cloth is more than a millimeter inside
  // it.
  radius = each(0.01, 0.001)
  spike = Capsule { from: vec3(0.0, 0.7, -9.0), to: vec3(0.0, 0.7, 9.0), radius }
  var garment = Garment(Skirt {}.pattern(), figure + [spike], spacing)
  expect garment.settle(60.0) == :snagged
}

// In millimeters. A limb is pressed into the hips if it's negative.
type Gap = Int where -10 <= it <= 20

test "a skirt that has room is snagged if a limb traps it, and is otherwise at its cut size" (
  gap: Gap,
  is_flared: Bool,
  is_wool: Bool,
) {
  // The hips reach to 0.175, and this starts 30 cm further out.
  x = 0.175 + 0.001 * F64(gap) + 0.04 + 0.3
  limb = Capsule { from: vec3(x, 1.3, 0.0), to: vec3(x, 0.6, 0.0), radius: 0.04 }
  fabric = if is_wool { wool } else { silk }
  skirt = Skirt { hem: if is_flared { 2.0 } else { 1.1 }, fabric, curl: 4.0 }

  var garment = Garment(skirt.pattern(), figure + [limb], spacing)
  garment.step(pose() + [Pose { ..Pose.identity(), at: vec3(-0.3, 0.0, 0.0) }], 1.0)
  if garment.settle(10.0) == :settled {
    expect gap > 0 and is_outside(garment) and shown_stretch(garment) <= 0.15
  }
}

// Divides a piece's last edge, which is its top, as if it had been traced from paper.
fn traced(take piece: Piece, edges: Int) -> Piece {
  (from, to) = (piece.outline[piece.outline.size - 1].at, piece.outline[0].at)
  for i in 1..edges {
    piece.outline.push(Corner { at: from.mix(to, F64(i) / F64(edges)) })
  }

  piece
}

test "a skirt whose waist has a corner every 2 mm comes to rest" {
  set_time_limit(120s)
  var pattern = Skirt { waist: 0.73, hip: 1.06, hem: 1.06, curl: 4.0, fabric: silk }.pattern()
  pattern.pieces = pattern.pieces.map(piece => traced(piece, 182))

  garment = settled_outside(Garment(pattern, figure, usual_spacing))
  expect garment.tight_places().is_empty()
}
