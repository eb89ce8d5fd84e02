import vectors { vec3 }

const hip = vec3(0.1, 0.9, 0.0)
const thigh = Capsule { from: hip, to: vec3(0.1, 0.5, 0.0), radius: 0.07 }

fn lifted(angle: F64) -> Pose {
  turn = Quat.from_rotation_vector(vec3(-angle, 0.0, 0.0))
  Pose { turn, at: hip - turn.rotate(hip) }
}

test "a leg swings steadily about its hip, even in one long move" (start: i8, swing: i8, part: u8) {
  (from, angle, fraction) = (F64(start) / 41.0, F64(swing) / 41.0, F64(part) / 255.0)
  motion = Motion(lifted(from), lifted(from + angle))

  leg = posed(thigh, motion.at(fraction))
  expect (leg.from - hip).length() < 1e-9
  expect (leg.to - posed(thigh, lifted(from + angle * fraction)).to).length() < 1e-9
  expect motion.travel(thigh).is_near(0.47 * angle.abs(), 1e-9)
}

test "a pose has to be a rotation and a shift" {
  rounded = Pose { turn: Quat { parts: [0.0, 0.0, 0.0, 1.0001] }, at: hip }
  expect checked_poses([rounded], 1) == [Pose { turn: Quat.identity(), at: hip }]
  expect checked_poses([rounded], 2) fails :wrong_pose_count

  bad = each(
    Pose { turn: Quat { parts: [0.0, 0.0, 0.0, 0.0] }, at: hip },
    Pose { turn: Quat { parts: [F64.nan(), 0.0, 0.0, 1.0] }, at: hip },
    Pose { ..rounded, at: vec3(0.0, F64.infinity(), 0.0) },
  )
  expect checked_poses([rounded, bad], 2) fails :bad_pose(1)
}
