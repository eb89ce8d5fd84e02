import vectors { vec3 }

const hip = vec3(0.1, 0.9, 0.0)
const thigh = Capsule { from: hip, to: vec3(0.1, 0.5, 0.0), radius: 0.07 }

fn lifted(angle: F64) -> Pose {
  turn = Quat.from_rotation_vector(vec3(-angle, 0.0, 0.0))
  Pose { turn, at: hip - turn.rotate(hip) }
}

test "a leg swings steadily about its hip, even in one long move" (start: i8, swing: i8, part: u8) {
  (from, angle, fraction) = (F64(start) / 41.0, F64(swing) / 41.0, F64(part) / 255.0)
  motion = motions_between([thigh], [lifted(from)], [lifted(from + angle)])[0]

  leg = posed(thigh, motion.at(fraction))
  expect (leg.from - hip).length() < 1e-9
  expect (leg.to - posed(thigh, lifted(from + angle * fraction)).to).length() < 1e-9
  expect motion.travel(thigh).is_near(0.47 * angle.abs(), 1e-9)
}

// These are in degrees.
type Turn = Int where -180 <= it <= 180
type Swing = Int where -60 <= it <= 60

fn turned(axis: Point, degrees: Int) -> Pose {
  Pose { turn: Quat.from_rotation_vector(axis * F64(degrees).to_radians()), at: Point.zero() }
}

test "a limb goes around with the body, however far that turns in one move" (
  heading: Turn,
  turn: Turn,
  bend: Swing,
  swing: Swing,
  lean: Swing,
  limb: u8,
) {
  upright = vec3(0.0, 1.0, 0.0)
  axis = turned(vec3(0.0, 0.0, 1.0), lean).turn.rotate(upright)
  (start, end) = (turned(upright, heading), turned(upright, heading + turn))
  bent = turned(vec3(1.0, 0.0, 0.0), bend)

  // The other two capsules are the trunk.
  (index, trunk) = (Int(limb) % 3, (Int(limb) + 1) % 3)
  var from = List.filled(3, start), to = List.filled(3, end)
  (from[index], to[index]) = (start.times(bent), end.times(turned(axis, swing)).times(bent))

  capsules =
    List.filled_by(3, i => if i == index { thigh } else { Capsule { ..thigh, radius: 0.15 } })
  motions = motions_between(capsules, from, to)
  for fraction in [0.25, 0.5, 0.75, 1.0 - 1e-12] {
    carried = motions[trunk].at(fraction).times(bent).turn
    strayed = motions[index].at(fraction).turn.times(carried.inverse()).to_rotation_vector()
    expect strayed.length() <= 1.5 * F64(swing.abs()).to_radians() + 1e-6
  }

  // The trunk takes the shorter way, and each capsule arrives without a jump.
  expect motions[trunk].spin_at(0.5).length().is_near(F64(turn.abs()).to_radians(), 1e-6)
  for i, motion in motions {
    expect (posed(thigh, motion.at(1.0 - 1e-12)).to - posed(thigh, to[i]).to).length() < 1e-6
  }
}

test "limbs that swing far in opposite ways each take the shorter one, if the body stays" {
  (out, still) = (turned(vec3(0.0, 0.0, 1.0), 170), Pose.identity())
  to = [out, out.inverse(), still, still]
  motions = motions_between(List.filled(4, thigh), List.filled(4, still), to)
  expect motions.all(motion => motion.spin_at(0.5).length() < 3.0)
}

test "a pose has to be a rotation and a shift" {
  rounded = Pose { turn: Quat { parts: [0.0, 0.0, 0.0, 1.0001] }, at: hip }
  expect checked_poses([rounded], 1) == [Pose { turn: Quat.identity(), at: hip }]
  expect checked_poses([rounded], 2) fails :wrong_pose_count

  bad = each(
    Pose { turn: Quat { parts: [0.0, 0.0, 0.0, 0.0] }, at: hip },
    Pose { turn: Quat { parts: [F64.nan(), 0.0, 0.0, 1.0] }, at: hip },
    Pose { ..rounded, at: vec3(0.0, F64.infinity(), 0.0) },
  )
  expect checked_poses([rounded, bad], 2) fails :bad_pose(1)
}

// A body that bends at the hips, and is about as bulky above them as below.
const body = [
  Capsule { from: vec3(0.0, 0.95, 0.0), to: vec3(0.0, 1.45, 0.0), radius: 0.11 },
  Capsule { from: vec3(-0.05, 0.9, 0.0), to: vec3(0.05, 0.9, 0.0), radius: 0.12 },
  thigh,
  Capsule { from: vec3(-0.1, 0.9, 0.0), to: vec3(-0.1, 0.05, 0.0), radius: 0.07 },
]

test "all through a move, the body carries a limb as it would carry one that was held still" (
  bows: Bool,
  swing: Swing,
  turn: Swing,
  shift: (i8, i8),
  part: u8,
) {
  (limb, fraction) = (if bows { 0 } else { 2 }, F64(part) / 255.0)
  at = vec3(F64(shift.0), 0.0, F64(shift.1)) / 64.0
  stride = Pose { ..turned(vec3(0.0, 2.9, 0.0), turn), at }

  standing = List.filled(body.size, Pose.identity())
  var bent = copy standing
  bent[limb] = lifted(F64(swing).to_radians())

  swung = motions_between(body, standing, bent)
  carried = motions_between(body, standing, standing.map(_ => stride))
  for i, both in motions_between(body, standing, bent.map(pose => stride.times(pose))) {
    wanted = posed(body[i], carried[i].at(fraction).times(swung[i].at(fraction)))
    got = posed(body[i], both.at(fraction))
    expect (got.from - wanted.from).length() < 1e-6 and (got.to - wanted.to).length() < 1e-6
  }
}
