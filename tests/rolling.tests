// A roomy garment draws no warning, however tightly its pieces were rolled.

import ../drape { Garment }
import ../inputs/samples { silk, wool }
import ./studio { Arm, Skirt, Sleeve, cm, is_around_both_legs, is_outside, pose }
import ./verdicts { settled, settled_outside }

fn expect_room(garment: Garment) {
  expect is_outside(garment) and is_around_both_legs(garment) and garment.tight_places().is_empty()
}

test "a wide hem that's held past the sides of the body draws no warning" {
  (hem, curl) = each((2.4, 4.0), (2.0, 5.0))
  garment = settled(Skirt { waist: 0.72, hip: 1.2, hem, curl }.worn())
  expect_room(garment)
}

// These are in centimeters.
type Hips = Int where 110 <= it <= 160
type Hem = Int where 100 <= it <= 300

type Curl = Int where 0 <= it <= 9

// A snag is there from the start, so this needn't wait for the folds to settle.
test "a roomy skirt goes on with no warning, whatever its hem and its curl" (
  hip: Hips,
  hem: Hem,
  curl: Curl,
  is_wool: Bool,
) {
  fabric = if is_wool { wool } else { silk }
  var garment = Skirt { hip: cm(hip), hem: cm(hem), fabric, curl: F64(curl) }.worn()
  garment.step(pose(), 0.2)
  expect_room(garment)
}

test "a full sleeve that's rolled close to the arm only goes around it once" {
  // The arm measures 0.28, and the roll 0.38.
  sleeve = Sleeve { arm: Arm { slope: each(0.0, 60.0) }, around: each(0.5, 0.55, 0.75) }
  garment = settled_outside(sleeve.worn_on([sleeve.arm.capsule()]))
  expect garment.tight_places().is_empty()
}
