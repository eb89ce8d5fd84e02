import vectors { vec2, vec3 }

const waist = Capsule { from: vec3(0.0, 1.0, 0.0), to: vec3(0.0, 1.2, 0.0), radius: 0.11 }
const hand = Capsule { from: vec3(0.5, 1.0, 0.0), to: vec3(0.5, 1.0, 0.0), radius: 0.04 }
const standing = [Pose.identity(), Pose.identity()]

fn pin(x: F64, y: F64 = 1.0, capsule: Int = 0) -> Pin {
  Pin { piece: 0, at: vec2(0.0, 0.0), capsule, to: vec3(x, y, 0.0) }
}

test "a capsule needs a size, and a pin needs a capsule" {
  expect Mannequin(
    [waist, Capsule { ..hand, radius: each(0.0, F64.nan()) }],
    [],
    [],
  ) fails :bad_capsule(1)
  expect Mannequin([waist], [pin(0.11, capsule: each(-1, 1))], [7]) fails :bad_pin(0)
}

test "two pins on one spot have to agree" {
  expect Mannequin([waist, hand], [pin(0.11), pin(0.11)], [7, 7]).anchors.size == 1
  expect Mannequin(
    [waist, hand],
    [pin(0.11), each(pin(0.12), pin(0.11, capsule: 1))],
    [7, 7],
  ) fails :pins_disagree(1)
}

test "a pin may be on the body, but not in it or under the floor" {
  expect Mannequin([waist, hand], [pin(0.11)], [7]).check_pins(standing) succeeds
  expect Mannequin([waist, hand], [pin(0.11), each(pin(0.109), pin(0.3, -0.01))], [7, 8])
    .check_pins(standing) fails :buried_pin(1)

  hand_on_hip = [Pose.identity(), Pose { ..Pose.identity(), at: vec3(-0.36, 0.0, 0.0) }]
  expect Mannequin([waist, hand], [pin(0.11)], [7]).check_pins(hand_on_hip) fails :buried_pin(0)
}
