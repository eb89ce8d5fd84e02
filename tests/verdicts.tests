// Settles garments and reads what the designer is told, for the tests of whole garments.

import ../drape { Garment }
import ../fitting/tightness { TightPlace }
import ../inputs/pattern { Pattern }
import ./studio { figure, is_outside, left_leg, spacing }

// Lets a garment come to rest, and expects it to be settled.
pub fn settled(take garment: Garment) -> Garment {
  expect garment.settle(60.0) == :settled
  garment
}

// Also expects it to be outside the body, by the tests' own geometry.
pub fn settled_outside(take garment: Garment) -> Garment {
  at_rest = settled(garment)
  expect is_outside(at_rest)
  at_rest
}

// Returns 0 if there's no warning.
pub fn worst_stretch(places: [TightPlace]) -> F64 { places.first()?.stretch else 0.0 }

pub data Verdict {
  // These two are the worst place's. Both legs count as one part.
  part: Size?,
  stretch: F64,

  // The top of the highest tight place, or 0 if there's none.
  tight_up_to: F64,

  // The hem's heights.
  lowest: F64,
  highest: F64,
}

// `places` are those of the garment's tight places that count.
pub fn Verdict.new(garment: Garment, places: [TightPlace]) -> Verdict {
  hem = garment.hem() else panic("the garment has a hem")
  Verdict {
    part: places.first()?.capsule.map(capsule => min(capsule, left_leg)),
    stretch: worst_stretch(places),
    tight_up_to: places.max_by(place => place.highest)?.highest else 0.0,
    lowest: hem.lowest,
    highest: hem.highest,
  }
}

pub fn verdict_at_rest(take garment: Garment) -> Verdict {
  at_rest = settled_outside(garment)
  Verdict(at_rest, at_rest.tight_places())
}

// Hangs a pattern on the studio's figure.
pub fn verdict(pattern: Pattern) -> Verdict { verdict_at_rest(Garment(pattern, figure, spacing)) }

// The margins are those of rule 8.
pub fn expect_alike(rough: Verdict, exact: Verdict, hem_within: F64 = 0.015) {
  expect rough.part == exact.part
  expect rough.stretch.is_near(exact.stretch, max(0.02, exact.stretch / 4.0))
  expect rough.lowest.is_near(exact.lowest, hem_within)
  expect rough.highest.is_near(exact.highest, hem_within)
}
