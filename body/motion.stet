// How the mannequin's capsules get from one pose to the next.

import math { tau }
import extra/space { Quat }
import ../inputs/problem { Problem }
import ../inputs/units { Point, is_in_room }
import ./capsule { Capsule }

// Takes a capsule from where it was first given to where it is now. It's turned about the room's
// origin, and then shifted by `at`. Unlike the capsule's two ends, this tells if it has twisted.
pub type Pose = space.Pose<F64>

// Returns the poses with their rounding taken out, since a viewer may keep them as 32-bit floats.
pub fn checked_poses(poses: [Pose], capsule_count: Size) -> List<Pose> fails Problem {
  // Each capsule gets the pose that was asked for it.
  claim if succeeds {
    poses.size == capsule_count and result.size == capsule_count and every i, pose in poses {
      identical(result[i].at, pose.at)
        and pose.turn.normalize() is some(turn)
        and identical(result[i].turn, turn)
    }
  }

  if poses.size != capsule_count { fail :wrong_pose_count }

  var checked = List<Pose>()
  for index, pose in poses {
    is_rotation = pose.turn.parts.sum(part => part * part).is_near(1.0, 0.01)
    if not (is_rotation and is_in_room(pose.at)) { fail :bad_pose(index) }

    turn = pose.turn.normalize() else panic("its length is about 1")
    checked.push(Pose { turn, at: pose.at })
  }

  checked
}

pub fn posed(capsule: Capsule, pose: Pose) -> Capsule {
  Capsule {
    ..capsule,
    from: pose.transform_point(capsule.from),
    to: pose.transform_point(capsule.to),
  }
}

// A steady screw motion between two poses. Capsules that turn about the same joint stay together
// all the way, which they wouldn't if each took a straight line.
pub type Motion {
  from: Pose,
  to: Pose,

  // The axis of the whole turn, times its angle.
  pub readonly spin: Point,
}

// Returns a motion for each capsule. The body turns the shorter way, and its limbs go around with
// it, even if that takes one of them more than halfway.
pub fn motions_between(from: [Pose], to: [Pose]) -> List<Motion> {
  turns = List.filled_by(from.size, i => to[i].turn.times(from[i].turn.inverse()))

  // The body's turn is the one that's most like the others.
  body = turns.max_by(turn => turns.sum(other => likeness(turn, other))) else return []
  halfway = body.to_rotation_vector() / 2.0
  List.filled_by(from.size, i => Motion {
    from: from[i],
    to: to[i],
    spin: spin_near(halfway, turns[i]),
  })
}

// This is 1 for the same turn, and 0 for two that are half a turn apart.
fn likeness(a: Quat<F64>, b: Quat<F64>) -> F64 { a.times(b.inverse()).parts[3].abs() }

// Returns whichever of the two ways to make a turn is nearer to `spin`.
fn spin_near(spin: Point, turn: Quat<F64>) -> Point {
  short = turn.to_rotation_vector()
  long = short - short.normalize_or_zero() * tau
  if (long - spin).length() < (short - spin).length() { long } else { short }
}

// Returns the pose that's a fraction of the way through.
pub fn Motion.at(self, fraction: F64) -> Pose {
  if fraction == 1.0 or @from == @to { return @to }

  turn = Quat.from_rotation_vector(@spin * fraction).times(@from.turn)
  shift = @to.at - @from.at
  angle = @spin.length()
  if angle < 1e-9 { return Pose { turn, at: @from.at + shift * fraction } }

  // The shift along the axis is steady, and the rest of it is the chord of a circle.
  along = @spin * (shift.dot(@spin) / (angle * angle))
  chord = Quat.from_rotation_vector(@spin * ((fraction - 1.0) / 2.0)).rotate(shift - along)
    * ((fraction * angle / 2.0).sin() / (angle / 2.0).sin())
  Pose { turn, at: @from.at + along * fraction + chord }
}

// Returns a length that no point of the capsule travels further than.
pub fn Motion.travel(self, capsule: Capsule) -> F64 {
  (start, end) = (posed(capsule, @from), posed(capsule, @to))
  chord = max((end.from - start.from).length(), (end.to - start.to).length())
  half_angle = @spin.length() / 2.0
  arc = if half_angle < 1e-9 { chord } else { chord * half_angle / half_angle.sin() }
  arc + 2.0 * half_angle * capsule.radius
}
