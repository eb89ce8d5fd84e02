import vectors { vec3 }
import ../body/capsule { Capsule }
import ../drape { Garment }
import ../inputs/samples { silk, wool }
import ./studio { Skirt, figure, is_around_both_legs, is_outside, pose, spacing }
import ./verdicts { settled_outside }

test "a skirt of any size goes on around the outside of the body" {
  size = each(0.5, 0.8, 1.0, 2.0)
  var garment = Skirt { waist: 0.76 * size, hip: 1.15 * size, hem: 1.2 * size }.worn()
  garment.step(pose(), 0.5)
  expect is_outside(garment) and is_around_both_legs(garment)
}

test "pins hold, and the cloth stays out, all through a turn and a kick" {
  skirt = Skirt { fabric: each(wool, silk) }
  var garment = skirt.worn()
  for frame in 1..=12 {
    turn = F64(frame) * 20.0
    garment.step(pose(turn, F64(frame) * 4.0), 0.1)
    expect is_outside(garment)

    (sine, cosine) = (turn.to_radians().sin(), turn.to_radians().cos())
    for pin in skirt.pattern().pins {
      place =
        vec3(pin.to.x * cosine + pin.to.z * sine, pin.to.y, pin.to.z * cosine - pin.to.x * sine)
      expect garment.shape().points.any(point => {
        point.piece == pin.piece
          and (point.spot - pin.at).length() < 1e-6
          and (point.at - place).length() < 1e-12
      })
    }
  }
}

test "a step that's refused changes nothing" {
  var garment = Skirt {}.worn()
  before = (garment.shape(), garment.body())

  expect garment.step(pose(10.0), each(-1.0, F64.nan(), 1e9)) fails :bad_time
  expect garment.step(pose(10.0)[1..], 0.1) fails :wrong_pose_count
  expect garment.step(pose(10.0, 180.0), 0.1) fails :buried_pin(_)
  expect (garment.shape(), garment.body()) == before
}

test "a pin inside the body is refused" {
  var pattern = Skirt {}.pattern()
  pattern.pins[2].to.z = 0.1
  expect Garment(pattern, figure, spacing) fails :buried_pin(2)
}

test "a skirt goes on inside arms that hang beside it" {
  arms = [0.36, -0.36].map(x => {
    Capsule { from: vec3(x / 2.0, 1.38, 0.0), to: vec3(x * 1.15, 0.72, 0.0), radius: 0.04 }
  })

  skirt = Skirt { fabric: each(wool, silk) }
  garment = settled_outside(Garment(skirt.pattern(), figure + arms, spacing))
  expect is_around_both_legs(garment)
  expect garment.tight_places().is_empty()
}
