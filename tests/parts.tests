// Parts of a pattern that aren't sewn to each other are each judged as if they were alone.

import ../drape { Garment }
import ../inputs/pattern { Pattern }
import ./studio { Arm, Skirt, Sleeve, cm, figure, spacing }
import ./verdicts { Verdict }

const arm = Arm { slope: 20.0 }

// Leaves out any tight place in the sleeve, which may be snagged too.
fn verdict_on_skirt(pattern: Pattern, sleeve: Sleeve) -> Verdict {
  var garment = Garment(pattern, figure + [sleeve.arm.capsule()], spacing)
  expect garment.settle(60.0) != :moving
  Verdict(garment, garment.tight_places().filter(place => place.piece < 2))
}

fn expect_no_difference(skirt: Skirt, sleeve: Sleeve) {
  alone = verdict_on_skirt(skirt.pattern(), sleeve)
  together = verdict_on_skirt(sleeve.added_to(skirt.pattern(), figure.size), sleeve)
  expect together.stretch.is_near(alone.stretch, 0.005)
  expect together.tight_up_to.is_near(alone.tight_up_to, 1.5 * spacing)
  expect together.lowest.is_near(alone.lowest, 0.005)
}

test "a sleeve's pins don't let an unpinned skirt be pulled down over the hips" {
  skirt = Skirt { waist: 0.73, hip: 1.12, hem: 0.62, pins_per_piece: 0 }
  expect_no_difference(skirt, Sleeve { arm, around: 0.36 })
}

test "a tight sleeve doesn't make a flared skirt seem less tight" {
  expect_no_difference(Skirt { hip: 0.94, hem: 2.0 }, Sleeve { arm, around: 0.27 })
}

// These are in centimeters. They run from too small to roomy.
type Hips = Int where 85 <= it <= 115
type Hem = Int where 60 <= it <= 200
type Around = Int where 22 <= it <= 36

type Slope = Int where -30 <= it <= 45

test "a sleeve makes no difference to a skirt, whichever of them is tight or pinned" (
  hip: Hips,
  hem: Hem,
  is_skirt_pinned: Bool,
  around: Around,
  slope: Slope,
  is_sleeve_pinned: Bool,
) {
  expect_no_difference(
    Skirt { hip: cm(hip), hem: cm(hem), pins_per_piece: 4 * Int(is_skirt_pinned) },
    Sleeve { arm: Arm { slope: F64(slope) }, around: cm(around), pins: 4 * Int(is_sleeve_pinned) },
  )
}
