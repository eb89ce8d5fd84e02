// The slope at which a limb is given makes no difference to the cloth around it.

import ../body/capsule { Capsule }
import ../drape { Garment, usual_spacing }
import ../inputs/pattern { Pattern }
import ../inputs/samples { jersey, silk, wool }
import ./studio { Arm, Sleeve, is_outside }

const arms = [-30.0, 0.0, 10.0, 20.0, 30.0, 45.0, 60.0, 75.0, 90.0].map(slope => Arm { slope })

fn settled(sleeve: Sleeve, body: [Capsule]) -> Garment {
  var garment = Garment(sleeve.added_to(Pattern { pieces: [] }, 0), body, usual_spacing)
  expect garment.settle(60.0) == :settled and is_outside(garment)
  garment
}

// Returns the worst place's stretch, or 0 if there's no warning.
fn worst_stretch(garment: Garment) -> F64 { garment.tight_places().first()?.stretch else 0.0 }

// Does the same for a sleeve on a plain arm, which has to settle at its cut length.
fn tightness(sleeve: Sleeve) -> F64 {
  garment = settled(sleeve, [sleeve.arm.capsule()])
  expect sleeve.has_cuff_within(garment, 0.385, 0.415)
  worst_stretch(garment)
}

test "a fitted sleeve that has room draws no warning" {
  sleeve = Sleeve { arm: each(arms), around: 0.29, fabric: each(wool, silk), pins: each(4, 1) }
  expect tightness(sleeve) == 0.0
}

test "a sleeve that lacks 5% is tight by about that" {
  expect 0.04
    <= tightness(Sleeve { arm: each(arms), around: 0.27, fabric: each(wool, silk) })
    <= 0.08
}

test "a sleeve that lacks 13% is tight by about that" {
  expect 0.11 <= tightness(Sleeve { arm: each(arms), around: 0.25 }) <= 0.17
}

test "a knit sleeve that's within its give draws no warning" {
  expect tightness(Sleeve { arm: each(arms), around: each(0.26, 0.24), fabric: jersey }) == 0.0
}

test "a close-fitting sleeve without pins stays where it's placed" {
  arm = each(arms)
  expect tightness(Sleeve { arm, around: 0.26, fabric: jersey, pins: 0 }) == 0.0
  expect 0.04 <= tightness(Sleeve { arm, around: 0.27, pins: 0 }) <= 0.08
}
