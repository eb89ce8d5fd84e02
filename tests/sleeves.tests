// The slope at which a limb is given makes no difference to the cloth around it.

import math { pi }
import ../body/capsule { Capsule }
import ../inputs/pattern { Fabric }
import ../inputs/samples { jersey, silk, wool }
import ./studio { Arm, Sleeve, arm_radius, percent, shoulder }
import ./verdicts { settled_outside, worst_stretch }

const arms = [-30.0, 0.0, 10.0, 20.0, 30.0, 45.0, 60.0, 75.0, 90.0].map(slope => Arm { slope })

// Returns the worst stretch of a sleeve on a plain arm, where it has to settle at its cut length.
fn tightness(sleeve: Sleeve) -> F64 {
  garment = settled_outside(sleeve.worn_on([sleeve.arm.capsule()]))
  expect sleeve.has_cuff_within(garment, 0.385, 0.415)
  worst_stretch(garment.tight_places())
}

test "a fitted sleeve that has room draws no warning" {
  sleeve = Sleeve { arm: each(arms), around: 0.29, fabric: each(wool, silk), pins: each(4, 1) }
  expect tightness(sleeve) == 0.0
}

test "a sleeve that lacks 5% is tight by about that" {
  expect 0.04
    <= tightness(Sleeve { arm: each(arms), around: 0.27, fabric: each(wool, silk) })
    <= 0.08
}

test "a sleeve that lacks 13% is tight by about that" {
  expect 0.11 <= tightness(Sleeve { arm: each(arms), around: 0.25 }) <= 0.17
}

test "a sleeve that lacks 41% is tight by about that" {
  expect 0.39 <= tightness(Sleeve { arm: each(arms), around: 0.2 }) <= 0.47
}

test "a woven sleeve that lacks half of its give draws no warning" {
  expect tightness(Sleeve { arm: each(arms), around: 0.28, fabric: each(wool, silk) }) == 0.0
}

test "a knit sleeve that's within its give draws no warning" {
  expect tightness(Sleeve { arm: each(arms), around: each(0.26, 0.24), fabric: jersey }) == 0.0
}

test "a close-fitting sleeve without pins stays where it's placed" {
  arm = each(arms)
  expect tightness(Sleeve { arm, around: 0.26, fabric: jersey, pins: 0 }) == 0.0
  expect 0.04 <= tightness(Sleeve { arm, around: 0.27, pins: 0 }) <= 0.08
}

// These are in degrees.
type Slope = Int where -90 <= it <= 90
type Heading = Int where -180 <= it <= 180

// In millimeters. The arm measures 283.
type Around = Int where 200 <= it <= 300

type PinCount = Int where 0 <= it <= 4
type FabricIndex = Int where 0 <= it <= 2

const fabrics = [wool, silk, jersey]

test "a sleeve is tight by about what it lacks, or not at all, whichever way the arm points" (
  slope: Slope,
  heading: Heading,
  millimeters: Around,
  fabric_index: FabricIndex,
  pins: PinCount,
) {
  arm = Arm { slope: F64(slope), heading: F64(heading) }
  (around, fabric) = (0.001 * F64(millimeters), fabrics[fabric_index])
  sleeve = Sleeve { arm, around, fabric, pins }
  garment = settled_outside(sleeve.worn_on([arm.capsule()]))

  (lack, stretch) = (2.0 * pi * arm_radius / around - 1.0, worst_stretch(garment.tight_places()))
  if lack > fabric.give { expect stretch > 0.0 }
  if lack < 0.95 * fabric.give - 0.008 { expect stretch == 0.0 }
  if stretch > 0.0 { expect lack <= stretch <= 1.15 * lack + 0.02 }

  // A loose sleeve slides down the arm, unless it hangs from pins.
  if lack > 0.02 or (pins > 0 and slope >= 0) {
    expect sleeve.has_cuff_within(garment, 0.385, 0.415)
  }
}

type RadiusInMillimeters = Int where 45 <= it <= 70
type GiveInPercent = Int where 1 <= it <= 20

test "a sleeve or a trouser leg draws a warning once it lacks its give, and hardly before" (
  slope: Slope,
  millimeters: RadiusInMillimeters,
  share: GiveInPercent,
  is_within_give: Bool,
) {
  (arm, radius, give) = (Arm { slope: F64(slope) }, 0.001 * F64(millimeters), percent(share))
  lack = if is_within_give { 0.95 * give - 0.008 } else { give + 0.001 }
  around = 2.0 * pi * radius / (1.0 + lack)
  sleeve = Sleeve { arm, around, fabric: Fabric { ..wool, give }, radius }

  garment = settled_outside(sleeve.worn_on([Capsule { ..arm.capsule(), radius }]))
  expect garment.tight_places().is_empty() == is_within_give
}

type Limb = with_elbow | with_bulge | tapered | pair

// A pair lie side by side, and are as wide together as the plain arm.
fn Limb.capsules(self, arm: Arm) -> List<Capsule> {
  match self {
    :with_elbow => [arm.capsule(), Capsule { from: arm.at(0.25), to: arm.at(0.25), radius: 0.05 }]
    :with_bulge => [
      arm.capsule(),
      Capsule { from: arm.at(0.18, 0.01, 0.5), to: arm.at(0.3, 0.01, 0.5), radius: arm_radius },
    ]
    :tapered => [
      Capsule { from: shoulder, to: arm.at(0.27), radius: arm_radius },
      Capsule { from: arm.at(0.27), to: arm.at(0.55), radius: 0.038 },
    ]
    :pair => [0.25, 0.75].map(turns => {
      Capsule { from: arm.at(0.0, 0.015, turns), to: arm.at(0.55, 0.015, turns), radius: 0.03 }
    })
  }
}

// The elbow measures 314. README.md gives the limit for a sleeve that lacks more than half.
type AroundLimb = Int where 215 <= it <= 300

test "cloth around a limb of several capsules is as tight at any slope as when it hangs" (
  limb: Limb,
  slope: Slope,
  heading: Heading,
  millimeters: AroundLimb,
  fabric_index: FabricIndex,
  pins: PinCount,
) {
  stretches = [Arm { slope: 90.0 }, Arm { slope: F64(slope), heading: F64(heading) }].map(arm => {
    sleeve = Sleeve { arm, around: 0.001 * F64(millimeters), fabric: fabrics[fabric_index], pins }
    garment = settled_outside(sleeve.worn_on(limb.capsules(arm)))
    max(worst_stretch(garment.tight_places()), sleeve.fabric.give)
  })

  expect stretches[1].is_near(stretches[0], max(0.02, stretches[0] / 4.0))
}

test "a sleeve without pins is as tight over a bulge whichever end of the arm is higher" {
  stretches = [90.0, each(0.0, -90.0)].map(slope => {
    sleeve = Sleeve { arm: Arm { slope }, around: 0.282, pins: 0 }
    garment = settled_outside(sleeve.worn_on(Limb.with_bulge.capsules(sleeve.arm)))
    worst_stretch(garment.tight_places())
  })

  expect stretches[0] > 0.07 and stretches[1].is_near(stretches[0], 0.005)
}

// The figure varies with the slope if the stretch has only partly spread around the arm.
test "a very tight sleeve over a bulge is tight by about what it lacks, at any slope" {
  // It lacks 27%.
  sleeve = Sleeve { arm: Arm { slope: each(90.0, 0.0, -90.0) }, around: 0.239, pins: 2 }
  garment = settled_outside(sleeve.worn_on(Limb.with_bulge.capsules(sleeve.arm)))
  expect 0.27 < worst_stretch(garment.tight_places()) < 0.32
}

// A wool sleeve on a thin arm, with a ball for an elbow that's `along` it.
fn tightness_at_elbow(arm: Arm, along: F64, radius: F64, lack: F64) -> F64 {
  elbow = Capsule { from: arm.at(along), to: arm.at(along), radius }
  sleeve = Sleeve { arm, around: 2.0 * pi * radius / (1.0 + lack), radius: radius - 0.007 }
  body = [Capsule { ..arm.capsule(), radius: sleeve.radius }, elbow]
  worst_stretch(settled_outside(sleeve.worn_on(body)).tight_places())
}

test "a sleeve that lacks 3.5% at the elbow is tight, even between two rows of its triangles" {
  along = each(0.25, 0.255, 0.26, 0.265)
  expect 0.03 < tightness_at_elbow(Arm { slope: 90.0 }, along, 0.042, 0.035) < 0.06
}

type ElbowPlace = Int where 200 <= it <= 250  // In millimeters.

test "wherever an elbow is, a sleeve that lacks its give there is tight, and one that fits isn't" (
  slope: Slope,
  place: ElbowPlace,
  millimeters: RadiusInMillimeters,
  is_too_small: Bool,
) {
  (arm, radius) = (Arm { slope: F64(slope) }, 0.001 * F64(millimeters))
  lack = if is_too_small { wool.give + 0.003 } else { 0.0 }
  expect (tightness_at_elbow(arm, 0.001 * F64(place), radius, lack) > 0.0) == is_too_small
}
