// Smooths a close-fitting garment down from its pins. As it's drawn in, its tightest part grips the
// body first, and may keep some of the length that the rest needs to go over a curve. It may also
// have ridden up, or have started a little way along a sloping limb.

import ../body/motion { Pose }
import ../inputs/units { Point, up }
import ./cloth { Air, Cloth }
import ./gliding { Gliding }
import ./lengthwise { Lengthwise, are_roughly_parallel }
import ./stage { Stage }

// The pull takes up a few centimeters of slack, and uses little of the cloth's give. The drag keeps
// stretched cloth from springing back too far.
const smoothing_air = Air { gravity: 3.0, extra_drag: 200.0 }
const smoothing_time = 0.25

// A part is close-fitting if some of it has used this much of its give. That's less than it
// takes to grip, because cloth that rides up loses most of its stretch.
const snug = 0.25

// Returns whether each node's part is close-fitting. `gives` has one for each triangle.
pub fn close_fitting_nodes(stage: Stage, cloth: Cloth, gives: [F64]) -> List<Bool> {
  stage.weave.most_give_used(cloth.positions, gives).map(used => used > snug)
}

// The nodes that aren't close-fitting are neither pulled nor let glide.
pub fn smooth_down(edit cloth: Cloth, stage: Stage, is_close_fitting: [Bool], poses: [Pose]) {
  claim stage.mannequin.holds(cloth.positions, poses)

  lengthwise = Lengthwise.find(stage.weave, cloth.positions, stage.mannequin.posed(poses))
  ways = List.filled_by(is_close_fitting.size, node => {
    if is_close_fitting[node] { lengthwise.ways[node] } else { none }
  })

  // Down is only away from the pins for cloth that runs that way.
  hanging = hanging_nodes(stage, cloth.positions)
  pulled = List.filled_by(ways.size, node => {
    hanging[node] and ways[node] is some(way) and are_roughly_parallel(way, up)
  })

  // A tight sleeve has to keep its length as it glides. It would shrink if it were soft against a
  // push, and be taken up in a ridge if it had to stand off beside the pins.
  smoothing = Stage {
    weave: stage.weave.weighted(pulled).firmed(lengthwise.in_tube, cloth.positions),
    mannequin: stage.mannequin,
    standoff: :dressing,
    gliding: Gliding(ways, stage.weave, stage.mannequin, :upper),
  }

  cloth.stop()
  smoothing.advance(edit cloth, poses, poses, smoothing_time, smoothing_air)
}

// Returns whether each node is lower than some pin in its part. Nothing would stop any other cloth,
// such as a bodice that's pinned at the waist, from being pulled down.
fn hanging_nodes(stage: Stage, positions: [Point]) -> List<Bool> {
  parts = stage.weave.parts
  var highest_pins = List.filled(parts.size, -F64.infinity())
  for node, _ in stage.mannequin.anchors {
    highest_pins[parts[node]] = max(highest_pins[parts[node]], positions[node].y)
  }

  List.filled_by(parts.size, node => positions[node].y < highest_pins[parts[node]])
}
