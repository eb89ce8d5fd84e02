import ../drape { Garment }
import ../fitting/tightness { TightPlace }
import ../inputs/pattern { Fabric }
import ../inputs/samples { silk, wool }
import ./studio { Skirt, figure, hip_height, hips, pose, spacing, torso, waist_height }
import ./verdicts { settled, settled_outside }

fn reaches(place: TightPlace, height: F64) -> Bool { place.lowest <= height <= place.highest }

test "a skirt that's too small at the hips is tight there, by about what it lacks" {
  hip = each(0.94, 0.85, 0.7, 0.55)
  skirt = Skirt { hip, hem: 1.1, fabric: each(wool, silk) }
  places = settled_outside(skirt.worn()).tight_places()

  for piece in 0..2 {
    expect places.any(place => place.piece == piece and reaches(place, hip_height))
  }

  expect places[0].capsule == hips and places[0].at.y.is_near(hip_height, 0.06)
  expect places.all(place => place.lowest > 0.6)

  lack = 0.985 / hip - 1.0
  expect 0.6 * lack < places[0].stretch < 1.3 * lack
}

test "a skirt that's too small at the waist is tight there, and not at the hips" {
  skirt = Skirt { waist: each(0.66, 0.55, 0.4), fabric: each(wool, silk) }
  places = settled_outside(skirt.worn()).tight_places()
  expect places[0].capsule == torso and reaches(places[0], waist_height)
  expect places.all(place => place.lowest > hip_height + 0.03)
}

test "a doll's skirt is still reported as tight" {
  var garment = Skirt { waist: 0.15, hip: 0.2, hem: 0.2 }.worn()
  expect garment.settle(60.0) != :moving
  expect garment.tight_places().any(place => reaches(place, hip_height) and place.stretch > 2.0)
}

test "a slippery skirt that's too small doesn't get out of it by riding up" {
  skirt = Skirt { hip: 0.85, hem: 1.4, fabric: Fabric { ..silk, friction: 0.0 } }
  places = settled_outside(skirt.worn()).tight_places()
  expect places[0].capsule == hips
}

test "a knit is only tight once it has used up its give" {
  knit = Fabric { ..wool, give: 0.3 }
  skirt = Skirt { hip: 0.85, hem: 0.9, fabric: knit }
  expect settled_outside(skirt.worn()).tight_places().is_empty()
  expect settled_outside(Skirt { ..skirt, hip: 0.65 }.worn()).tight_places()[0].capsule == hips
}

test "a roomy skirt draws no warning, however heavy it is and however few pins it has" {
  set_time_limit(120s)
  fabric = each(silk, wool, Fabric { ..wool, weight: 5.0, give: 0.01 })
  skirt = Skirt { hip: 1.3, hem: 2.4, length: 0.95, fabric, pins_per_piece: each(0, 1, 4) }
  expect settled_outside(skirt.worn()).tight_places().is_empty()
}

test "a skirt that only just fits draws no warning" {
  skirt = Skirt { waist: 0.71, hip: 1.03, hem: 1.05, fabric: each(wool, silk) }
  expect settled_outside(skirt.worn()).tight_places().is_empty()
}

test "a roomy skirt draws no warning while it's swung" {
  var garment = Skirt { hem: 2.0, fabric: each(wool, silk) }.worn()
  for frame in 1..=10 {
    garment.step(pose(F64(frame) * 36.0), 0.1)
    expect garment.tight_places().is_empty()
  }
}

test "a narrow skirt pulls across the legs while one is lifted, and not afterward" {
  var garment = Skirt { hip: 1.05, hem: 1.0 }.worn()
  garment.step(pose(0.0, 60.0), 1.0)
  expect garment.settle(60.0) == :settled
  expect garment.tight_places()[0].at.y < hip_height - 0.08

  garment.step(pose(), 1.0)
  expect garment.settle(60.0) == :settled and garment.tight_places().is_empty()
}

test "cloth is tight between pins that are too far apart for it" {
  var pattern = Skirt { waist: 1.0 }.pattern()
  pattern.pins[2].to.z = 0.35

  garment = settled(Garment(pattern, figure, spacing))
  expect garment.tight_places()[0].piece == 0 and garment.tight_places()[0].at.z > 0.12
}
