// How high the pieces were held makes no difference to a garment that's pinned.

import vectors { vec3 }
import ../drape { Garment }
import ../inputs/pattern { Pattern, Piece }
import ../inputs/samples { silk, wool }
import ./studio { Skirt, figure, is_outside, left_leg, spacing }

// What the designer is told. Both legs count as one part.
data Verdict { part: Size?, stretch: F64, lowest: F64, highest: F64 }

fn verdict(pattern: Pattern) -> Verdict {
  var garment = Garment(pattern, figure, spacing)
  expect garment.settle(60.0) == :settled and is_outside(garment)

  hem = garment.hem() else panic("the skirt has a hem")
  places = garment.tight_places()
  Verdict {
    part: places.first()?.capsule.map(capsule => min(capsule, left_leg)),
    stretch: places.first()?.stretch else 0.0,
    lowest: hem.lowest,
    highest: hem.highest,
  }
}

fn expect_alike(rough: Verdict, exact: Verdict) {
  expect rough.part == exact.part
  expect rough.stretch.is_near(exact.stretch, max(0.02, exact.stretch / 4.0))
  expect rough.lowest.is_near(exact.lowest, 0.015) and rough.highest.is_near(exact.highest, 0.015)
}

fn raised(take pattern: Pattern, lifts: [F64]) -> Pattern {
  for piece, lift in lifts { pattern.pieces[piece].placement.at.y += lift }
  pattern
}

// These are in centimeters. They run from far too small to roomy.
type Waist = Int where 55 <= it <= 80
type Hips = Int where 75 <= it <= 115
type Hem = Int where 55 <= it <= 160
type Lift = Int where -10 <= it <= 10

type PinCount = Int where 1 <= it <= 4

test "a pinned skirt gets the same verdict however its pieces are held" (
  waist: Waist,
  hip: Hips,
  hem: Hem,
  is_wool: Bool,
  pins_per_piece: PinCount,
  is_back_pinned: Bool,
  lifts: [Lift; 2],
) {
  set_time_limit(120s)
  fabric = if is_wool { wool } else { silk }
  skirt = Skirt { waist: cm(waist), hip: cm(hip), hem: cm(hem), fabric, pins_per_piece }

  var pattern = skirt.pattern()
  if not is_back_pinned { pattern.pins.retain(pin => pin.piece == 0) }
  expect_alike(verdict(raised(pattern, lifts.map(cm))), verdict(pattern))
}

fn cm(length: Int) -> F64 { 0.01 * F64(length) }
