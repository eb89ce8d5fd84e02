// How the mannequin's capsules get from one pose to the next.

import extra/space { Quat }
import ../inputs/problem { Problem }
import ../inputs/units { Point, is_in_room, up }
import ./capsule { Capsule }

// Takes a capsule from where it was first given to where it is now. It's turned about the room's
// origin, and then shifted by `at`. Unlike the capsule's two ends, this tells if it has twisted.
pub type Pose = space.Pose<F64>

// Returns the poses with their rounding taken out, since a viewer may keep them as 32-bit floats.
pub fn checked_poses(poses: [Pose], capsule_count: Size) -> List<Pose> fails Problem {
  // Each capsule gets the pose that was asked for it.
  claim if succeeds {
    poses.size == capsule_count and result.size == capsule_count and every i, pose in poses {
      identical(result[i].at, pose.at)
        and pose.turn.normalize() is some(turn)
        and identical(result[i].turn, turn)
    }
  }

  if poses.size != capsule_count { fail :wrong_pose_count }

  var checked = List<Pose>()
  for index, pose in poses {
    is_rotation = pose.turn.parts.sum(part => part * part).is_near(1.0, 0.01)
    if not (is_rotation and is_in_room(pose.at)) { fail :bad_pose(index) }

    turn = pose.turn.normalize() else panic("its length is about 1")
    checked.push(Pose { turn, at: pose.at })
  }

  checked
}

pub fn posed(capsule: Capsule, pose: Pose) -> Capsule {
  Capsule {
    ..capsule,
    from: pose.transform_point(capsule.from),
    to: pose.transform_point(capsule.to),
  }
}

// How a capsule gets from one pose to another. It's carried by the body, and swings on it. So a
// limb does the same on a body that stays as on one that walks or turns.
pub type Motion { from: Pose, to: Pose, swing: Screw, carry: Screw, is_still: Bool }

// Returns a motion for each capsule. The body turns the shorter way, and its limbs go around with
// it, even if that takes one of them more than halfway.
pub fn motions_between(capsules: [Capsule], from: [Pose], to: [Pose]) -> List<Motion> {
  (body, is_still) = (body_move(capsules, from, to), from == to)
  List.filled_by(capsules.size, i => Motion {
    from: from[i],
    to: to[i],
    swing: Screw(body.inverse().times(to[i]).times(from[i].inverse())),
    carry: Screw(body),
    is_still,
  })
}

// Tilting the whole body by a radian counts as moving its limbs by this many meters. So in a bow,
// it's the legs that walk and the trunk that swings on them.
const tilt_cost = 0.15

// Returns the move that the body makes as a whole. It's that of one of its capsules, which is the
// one that leaves the least of the mannequin's bulk to be moved by the limbs.
pub fn body_move(capsules: [Capsule], from: [Pose], to: [Pose]) -> Pose {
  if from == to { return Pose.identity() }

  moves = List.filled_by(capsules.size, i => to[i].times(from[i].inverse()))
  best = moves.min_by(move => {
    tilt = (move.turn.rotate(up) - up).length()
    var left = 0.0
    for i, capsule in capsules {
      bulk = capsule.radius.powi(2) * ((capsule.to - capsule.from).length() + capsule.radius)
      left += bulk * (distance_between(capsule, move.times(from[i]), to[i]) + tilt_cost * tilt)
    }

    left
  })

  best else Pose.identity()
}

// Returns the pose that's a fraction of the way through.
pub fn Motion.at(self, fraction: F64) -> Pose {
  if fraction == 1.0 or @is_still { return @to }
  @carry.at(fraction).times(@swing.at(fraction)).times(@from)
}

// Returns the axis that it's turning about, a fraction of the way through, times the angle that it
// would turn through if it kept that up all the way.
pub fn Motion.spin_at(self, fraction: F64) -> Point {
  if @is_still { return Point.zero() }
  @carry.spin + Quat.from_rotation_vector(@carry.spin * fraction).rotate(@swing.spin)
}

// A motion's speed is measured in this many stretches.
const stretches = 16

// Returns how far the capsule's fastest point would go, if it kept its top speed all the way.
pub fn Motion.travel(self, capsule: Capsule) -> F64 {
  var most = 0.0
  for i in 0..stretches {
    (start, end) = (@at(F64(i) / F64(stretches)), @at(F64(i + 1) / F64(stretches)))
    most = max(most, distance_between(capsule, start, end))
  }

  most * F64(stretches)
}

// Returns a length that no point of the capsule goes further than, on a screw between two poses.
fn distance_between(capsule: Capsule, from: Pose, to: Pose) -> F64 {
  (start, end) = (posed(capsule, from), posed(capsule, to))
  chord = max((end.from - start.from).length(), (end.to - start.to).length())
  half_angle = to.turn.times(from.turn.inverse()).to_rotation_vector().length() / 2.0
  arc = if half_angle < 1e-9 { chord } else { chord * half_angle / half_angle.sin() }
  arc + 2.0 * half_angle * capsule.radius
}

// A steady turn about one line, and a shift along it. Capsules that turn about the same joint stay
// together all the way, which they wouldn't if each took a straight line. `spin` is the axis of the
// whole turn, times its angle, and `shift` is where it takes the room's origin.
type Screw { spin: Point, shift: Point }

fn Screw.new(move: Pose) -> Screw {
  Screw { spin: move.turn.to_rotation_vector(), shift: move.at }
}

// Returns the move that it has made, a fraction of the way through.
fn Screw.at(self, fraction: F64) -> Pose {
  (turn, angle) = (Quat.from_rotation_vector(@spin * fraction), @spin.length())
  if angle < 1e-9 { return Pose { turn, at: @shift * fraction } }

  // The shift along the axis is steady, and the rest of it is the chord of a circle.
  along = @spin * (@shift.dot(@spin) / (angle * angle))
  chord = Quat.from_rotation_vector(@spin * ((fraction - 1.0) / 2.0)).rotate(@shift - along)
    * ((fraction * angle / 2.0).sin() / (angle / 2.0).sin())
  Pose { turn, at: along * fraction + chord }
}
