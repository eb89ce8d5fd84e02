// Whether a part has room depends on where it was placed or pinned, and not on where its weight
// then drags it.

import math { tau }
import vectors { vec2, vec3 }
import ../body/capsule { Capsule }
import ../drape { Garment }
import ../inputs/pattern { Fabric, Pattern, Piece, Pin, Placement }
import ../inputs/samples { jersey, panel, side_seam, tier_seam, upright, wool }
import ./studio {
  Skirt, cm, figure, left_leg, percent, pose, spacing, torso, tube, waist_height, waist_radius,
}
import ./verdicts { settled }

type Give = Int where 2 <= it <= 60     // In percent.
type Weight = Int where 1 <= it <= 20   // In quarters of a kilogram per square meter.
type Friction = Int where 1 <= it <= 6  // In tenths.
type PinCount = Int where 0 <= it <= 2

// A gathered skirt on a waistband, which has the give and the friction.
data Banded { give: Give, friction: Friction, weight: Weight, pins: PinCount }

// The waist measures `lack` more than the band, as a fraction of the band.
fn Banded.pattern(self, lack: F64) -> Pattern {
  around = tau * waist_radius / (1.0 + lack)
  band = Fabric { ..jersey, give: percent(@give), friction: 0.1 * F64(@friction) }
  cloth = Fabric { ..wool, weight: 0.25 * F64(@weight) }
  pins = [(0.0, 1.0), (0.5, -1.0)][..@pins].map(((part, facing)) => {
    to = vec3(0.0, waist_height, waist_radius * facing)
    Pin { piece: 0, at: vec2(part * around, 0.0), capsule: torso, to }
  })

  Pattern {
    pieces: [tube(around, 0.025, waist_height, band), tube(1.5, 0.45, waist_height - 0.025, cloth)],
    seams: [side_seam(0, 0), side_seam(1, 1), tier_seam(0, 1)],
    pins,
  }
}

type Ease = Int where 3 <= it <= 25  // In percent of the band.

test "a waistband is tight at the waist if it's too small, and not if it has room, whatever it bears" (
  skirt: Banded,
  ease: Ease,
  is_too_small: Bool,
) {
  set_time_limit(120s)
  lack = if is_too_small { percent(skirt.give) + 0.05 } else { -percent(ease) }
  places = settled(Garment(skirt.pattern(lack), figure, spacing)).tight_places()
  expect places.is_empty() != is_too_small
  if places.first() is some(worst) {
    expect worst.piece == 0 and worst.capsule == torso and worst.stretch > 0.8 * lack
  }
}

// It's smoothed down to where the waist meets the hips, so either of those may be the nearest.
test "a very stretchy waistband that's too small is tight by about what it lacks, on one pin" {
  var pattern = Banded { give: 57, friction: 1, weight: 4, pins: 1 }.pattern(0.62)
  for corner in [1, 2] { pattern.pieces[0].outline[corner].at.y = -0.04 }
  pattern.pieces[1] = tube(1.8, 0.6, waist_height - 0.04, Fabric { ..wool, weight: 1.1 })

  worst = settled(Garment(pattern, figure, spacing)).tight_places()[0]
  expect worst.piece == 0 and worst.lowest > 0.9 and worst.stretch.is_near(0.62, 0.08)
}

const sagging = Banded { give: 30, friction: 6, weight: 5, pins: 0 }

test "a waistband that's too small is reported, though its skirt has dragged it to the floor" {
  var pattern = Banded { ..sagging, friction: 1 }.pattern(0.35)
  heavy = Fabric { ..wool, weight: 3.0, give: 0.01, friction: 0.1 }
  pattern.pieces[1] = tube(1.8, 0.7, waist_height - 0.01, heavy)
  pattern.pieces[0].outline[1].at.y = -0.01
  pattern.pieces[0].outline[2].at.y = -0.01

  places = settled(Garment(pattern, figure, spacing)).tight_places()
  expect places.first() is some(worst) and worst.capsule == torso and worst.at.y < 0.2
  expect places[0].stretch.is_near(0.35, 0.05)
}

test "a waistband that has sagged draws no warning after a turn and a kick" {
  skirt = Banded { ..sagging, pins: each(0, 1) }
  var garment = settled(Garment(skirt.pattern(-0.04), figure, spacing))
  garment.step(pose(120.0, 40.0), 2.0)
  expect settled(garment).tight_places().is_empty()
}

test "a waistband that sags as the arms are lowered draws no warning" {
  arms = [1.0, -1.0].map(side => {
    Capsule { from: vec3(0.18 * side, 1.38, 0.0), to: vec3(0.3 * side, 0.72, 0.0), radius: 0.04 }
  })

  expect settled(Garment(sagging.pattern(-0.04), figure + arms, spacing)).tight_places().is_empty()
}

test "a skirt that has slid onto the hips still pulls on a lifted leg" {
  var garment = settled(Skirt { waist: 0.8, hip: 1.1, hem: 1.06, pins_per_piece: 0 }.worn())
  expect garment.tight_places().is_empty()
  garment.step(pose(0.0, 55.0), 2.0)
  expect settled(garment).tight_places().any(place => place.capsule == left_leg)
}

type Length = Int where 3 <= it <= 40  // In centimeters.

test "a strap draws no warning, whatever hangs from it" (
  give: Give,
  weight: Weight,
  length: Length,
) {
  (top, long) = (vec3(0.0, 1.8, 0.5), cm(length))
  strap = panel(0.01, 0.01, long, Fabric { ..jersey, give: percent(give) })
  load = panel(0.01, 1.0, 0.8, Fabric { ..wool, weight: 0.25 * F64(weight) })
  pattern = Pattern {
    pieces: [
      Piece { ..strap, placement: Placement { ..upright, at: top } },
      Piece { ..load, placement: Placement { ..upright, at: top - vec3(0.0, long, 0.0) } },
    ],
    seams: [tier_seam(0, 1)],
    pins: [Pin { piece: 0, at: vec2(0.0, 0.0), capsule: torso, to: top }],
  }

  expect settled(Garment(pattern, figure, spacing)).tight_places().is_empty()
}
