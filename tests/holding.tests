// How high the pieces were held makes no difference to a garment that's pinned.

import math { pi }
import vectors { vec2, vec3 }
import ../body/capsule { Capsule }
import ../body/motion { Pose }
import ../drape { Garment }
import ../inputs/pattern { Edge, Pattern, Piece, Pin, Placement }
import ../inputs/samples { panel, side_seam, silk, tier_seam, wool }
import ./studio {
  Skirt, cm, figure, hip_height, hips, is_outside, spacing, torso, tube, waist_height,
}
import ./verdicts { expect_alike, settled, verdict }

fn raised(take pattern: Pattern, lifts: [F64]) -> Pattern {
  for piece, lift in lifts { pattern.pieces[piece].placement.at.y += lift }
  pattern
}

// These are in centimeters. They run from far too small to roomy.
type Waist = Int where 55 <= it <= 80
type Hips = Int where 75 <= it <= 115
type Hem = Int where 55 <= it <= 160
type Lift = Int where -10 <= it <= 10

type PinCount = Int where 1 <= it <= 4

// From the same start it can only settle alike, so this needn't wait for that.
test "a pinned skirt goes on in the very same shape however high its pieces are held" (
  waist: Waist,
  hip: Hips,
  hem: Hem,
  is_wool: Bool,
  pins_per_piece: PinCount,
  is_back_pinned: Bool,
  lifts: [Lift; 2],
) {
  fabric = if is_wool { wool } else { silk }
  skirt = Skirt { waist: cm(waist), hip: cm(hip), hem: cm(hem), fabric, pins_per_piece }

  var pattern = skirt.pattern()
  if not is_back_pinned { pattern.pins.retain(pin => pin.piece == 0) }
  rough = raised(pattern, lifts.map(cm))

  expect Garment(rough, figure, spacing).shape() == Garment(pattern, figure, spacing).shape()
}

// A pinned waistband, and tiers that each hang from the one above. A tier is given by how far
// around it is, its length and the height of its top.
fn tiered_skirt(tiers: [(F64, F64, F64)]) -> Pattern {
  pieces = [tube(0.75, 0.05, waist_height, held_out: 0.19)]
    + tiers.map(((around, length, top)) => tube(around, length, top, held_out: 0.19))

  Pattern {
    pieces,
    seams: List.filled_by(pieces.size, piece => side_seam(piece, piece))
      + List.filled_by(tiers.size, piece => tier_seam(piece, piece + 1)),
    pins: [
      Pin { piece: 0, at: vec2(0.0, 0.0), capsule: torso, to: vec3(0.0, waist_height, 0.11) },
      Pin { piece: 0, at: vec2(0.375, 0.0), capsule: torso, to: vec3(0.0, waist_height, -0.11) },
    ],
    hem: [Edge { piece: tiers.size, from: 1, to: 2 }],
  }
}

test "tiers that hang from a pinned waistband are worn where the seams put them" {
  pattern = tiered_skirt([(0.9, 0.08, 1.0), (0.9, 0.3, 0.92)])
  exact = verdict(pattern)
  expect exact.part == hips
  expect_alike(verdict(raised(pattern, each([0.0, 0.1, 0.1], [0.1, -0.1, 0.1]))), exact)
}

test "a skirt that's drawn sideways on the table is brought to its pins too" {
  var pattern = Skirt { hip: 0.85, hem: 1.1 }.pattern()
  for edit pin in pattern.pins { pin.at = pin.at.perpendicular() }
  for edit piece in pattern.pieces {
    for edit corner in piece.outline { corner.at = corner.at.perpendicular() }
    held = piece.placement
    piece.placement = Placement { ..held, across: -held.up, up: held.across }
  }

  exact = verdict(pattern)
  expect exact.part == hips
  expect_alike(verdict(raised(pattern, [0.1, -0.1])), exact)
}

test "a pin that hitches up the hem doesn't raise the whole skirt" {
  var pattern = Skirt { hip: 0.88, hem: 1.6 }.pattern()
  plain = verdict(pattern)
  pattern.pins.push(Pin { piece: 0, at: vec2(0.0, -0.55), capsule: hips, to: vec3(0.0, 0.75, 0.2) })

  hitched = verdict(pattern)
  expect hitched.part == hips and hitched.lowest < plain.lowest + 0.015
}

test "pins that hitch up the hem don't hide tight hips, even if they outnumber those at the waist" {
  var pattern = Skirt { hip: 0.88, hem: 1.8, pins_per_piece: 1 }.pattern()
  for x in [-0.3, -0.15, 0.15, 0.3] {
    to = vec3(x / 2.0, 0.78, 0.15)
    pattern.pins.push(Pin { piece: 0, at: vec2(x, -0.55), capsule: hips, to })
  }

  expect verdict(pattern).part == hips
}

fn banded_skirt(around: F64) -> Pattern { tiered_skirt([(around, 0.6, 1.0)]) }

const arms_out = Capsule { from: vec3(-0.7, 1.3, 0.0), to: vec3(0.7, 1.3, 0.0), radius: 0.045 }

test "a tier whose only pin hitches up its hem isn't put on over the arms" {
  var pattern = banded_skirt(1.2)
  pattern.pins.push(Pin { piece: 1, at: vec2(0.0, -0.6), capsule: hips, to: vec3(0.0, 0.9, 0.15) })

  garment = settled(Garment(pattern, figure + [arms_out], spacing))
  expect garment.tight_places().is_empty()
  expect garment.hem() is some(hem) and hem.lowest < 0.5
}

// In centimeters. The hem stays below the hips.
type HitchHeight = Int where 58 <= it <= 80

// A skirt that's put on too high is so from the start, so this needn't wait for it to settle.
test "however a skirt's hem is hitched up, it's worn no higher, and tight hips are still reported" (
  is_banded: Bool,
  is_small: Bool,
  pins_per_piece: PinCount,
  hitches: PinCount,
  height: HitchHeight,
) {
  hip = if is_small { 0.88 } else { 1.15 }
  var pattern = if is_banded { banded_skirt(hip) } else { Skirt { hip, pins_per_piece }.pattern() }
  poses = List.filled(figure.size + 1, Pose.identity())
  var plain = Garment(pattern, figure + [arms_out], spacing)
  plain.step(poses, 0.5)

  hem = pattern.hem[0]
  for i in 0..hitches {
    x = 0.08 * F64(i) - 0.12
    at = vec2(x, pattern.pieces[hem.piece].outline[hem.from].at.y)
    pattern.pins.push(Pin {
      piece: hem.piece,
      at,
      capsule: hips,
      to: vec3(x / 2.0, cm(height), 0.12),
    })
  }

  var garment = Garment(pattern, figure + [arms_out], spacing)
  garment.step(poses, 0.5)
  expect is_outside(garment)
  expect top_of(garment) < top_of(plain) + 0.02

  places = garment.tight_places()
  if is_small {
    expect places.any(place => place.lowest < hip_height < place.highest and place.stretch > 0.08)
  } else {
    expect places.is_empty()
  }
}

fn top_of(garment: Garment) -> F64 {
  garment.shape().points.map(point => point.at.y).max() else panic("it has points")
}

test "a pin that holds one spot of a bodice's top edge down doesn't lower the whole bodice" {
  pins = [
    Pin { piece: 0, at: vec2(0.0, -0.2), capsule: torso, to: vec3(0.0, waist_height, 0.11) },
    Pin { piece: 0, at: vec2(0.32, -0.2), capsule: torso, to: vec3(0.0, waist_height, -0.11) },
    Pin { piece: 0, at: vec2(0.0, 0.0), capsule: torso, to: vec3(0.0, 1.15, 0.12) },
  ]

  bodice = tube(0.64, 0.2, 1.25, held_out: 0.19)
  pattern = Pattern { pieces: [bodice], seams: [side_seam(0, 0)], pins }
  expect top_of(Garment(pattern, figure, spacing)) > 1.18
}

test "a skirt without pins is worn where it's held" {
  pattern = Skirt { hip: 0.9, hem: 0.9, pins_per_piece: 0 }.pattern()
  expect (verdict(raised(pattern, [0.05, 0.05])).lowest - verdict(pattern).lowest).is_near(
    0.05,
    0.015,
  )
}

const arm = Capsule { from: vec3(0.0, 1.3, 0.0), to: vec3(0.5, 1.3, 0.0), radius: 0.045 }
const on_arm = Pin { piece: 0, at: vec2(0.0, 0.0), capsule: 0, to: vec3(0.1, 1.345, 0.0) }

const over_arm = Placement {
  at: vec3(0.1, 1.36, 0.0),
  across: vec3(0.0, 0.0, -1.0),
  up: vec3(-1.0, 0.0, 0.0),
}

// Whether a sleeve that's narrower than the arm has closed around it.
fn goes_on_arm(sleeve: Pattern) -> Bool {
  var garment = Garment(sleeve, [arm], 0.025)
  garment.settle(60.0) == :settled and is_outside(garment) and not garment.tight_places().is_empty()
}

test "a rolled sleeve is brought to its pin, even from beside the arm" {
  around = 0.9 * 2.0 * pi * arm.radius
  pieces = [
    Piece { ..panel(around, around, 0.3), placement: Placement { ..over_arm, curl: 1.0 / 0.06 } },
  ]
  sleeve = Pattern { pieces, seams: [side_seam(0, 0)], pins: [on_arm] }
  expect goes_on_arm(raised(sleeve, [each(-0.1, 0.0, 0.1)]))
}

test "the lower half of a sleeve isn't raised through the arm to meet the upper half" {
  half = panel(0.9 * pi * arm.radius, 0.9 * pi * arm.radius, 0.3)
  under_arm = Placement { ..over_arm, at: vec3(0.1, 1.24, 0.0), across: -over_arm.across }
  sleeve = Pattern {
    pieces: [Piece { ..half, placement: over_arm }, Piece { ..half, placement: under_arm }],
    seams: [side_seam(0, 1), side_seam(1, 0)],
    pins: [on_arm],
  }

  expect goes_on_arm(raised(sleeve, [each(0.0, 0.1), each(0.0, -0.1)]))
}
