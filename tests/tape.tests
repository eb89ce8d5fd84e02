// Draws both a body and a cut, and compares the library's verdict with a tape measure.

import math { tau }
import vectors { vec3 }
import ../body/capsule { Capsule }
import ../drape { Garment, usual_spacing }
import ../fitting/tightness { TightPlace }
import ../inputs/pattern { Fabric }
import ../inputs/samples { silk, wool }
import ./studio { Skirt, cm, figure, hip_height, percent, spacing, waist_height }
import ./verdicts { settled_outside }

// These are in centimeters. The waist measures from 57 to 101, and the hips from 63 to 154.
type WaistRadius = Int where 9 <= it <= 16
type Step = Int where 1 <= it <= 4
type HipSpread = Int where 0 <= it <= 6
type HipDrop = Int where 18 <= it <= 24

data Build {
  waist: WaistRadius,
  hips_beyond: Step,
  spread: HipSpread,
  drop: HipDrop,
  legs_within: Step,
}

fn Build.capsules(self) -> List<Capsule> {
  (radius, spread, y) = (cm(@waist + @hips_beyond), cm(@spread), waist_height - cm(@drop))
  var body: List<Capsule> = [
    Capsule { ..figure[0], radius: cm(@waist) },
    Capsule { from: vec3(-spread, y, 0.0), to: vec3(spread, y, 0.0), radius },
  ]

  for side in [1.0, -1.0] {
    x = side * (spread + radius / 2.0 - cm(@legs_within))
    body.push(Capsule { from: vec3(x, y - 0.02, 0.0), to: vec3(x, 0.1, 0.0), radius: radius / 2.0 })
  }

  body
}

// Returns the length of a level tape that's pulled taut around the body. By Cauchy's formula,
// that's a full turn times the mean of how far the body reaches in each direction. A capsule is
// taken as a row of balls, so this shares no geometry with the library.
fn girth(body: [Capsule], height: F64) -> F64 {
  var slices = List<(F64, F64, F64)>()
  for capsule in body {
    for i in 0..=50 {
      center = capsule.from.mix(capsule.to, F64(i) / 50.0)
      squared = capsule.radius.powi(2) - (center.y - height).powi(2)
      if squared > 0.0 { slices.push((center.x, center.z, squared.sqrt())) }
    }
  }

  var total = 0.0
  for i in 0..72 {
    (sine, cosine) = ((tau * F64(i) / 72.0).sin(), (tau * F64(i) / 72.0).cos())
    total += slices.map(((x, z, radius)) => x * cosine + z * sine + radius).max() else 0.0
  }

  tau * total / 72.0
}

expect girth(figure, waist_height).is_near(tau * 0.11, 0.001)
expect girth(figure, hip_height).is_near(tau * 0.125 + 0.2, 0.001)
expect girth(figure, 0.5).is_near(tau * 0.06 + 0.32, 0.003)

// Returns how far around the skirt is cut, at a depth below its waist.
fn Skirt.around(self, depth: F64) -> F64 {
  to_hip = waist_height - hip_height
  if depth < to_hip { return @waist + (@hip - @waist) * depth / to_hip }
  @hip + (@hem - @hip) * (depth - to_hip) / (@length - to_hip)
}

// What the skirt lacks at one height, as a fraction of its cut. The cloth that's worn there is
// somewhere between what would hang straight down to it and what would follow the body's slope.
data Reading { height: F64, least_lack: F64, most_lack: F64 }

fn readings(skirt: Skirt, body: [Capsule]) -> List<Reading> {
  var taken = List<Reading>(), depth = 0.0, along = 0.0, above = girth(body, waist_height)
  while along < skirt.length {
    needed = girth(body, waist_height - depth)
    if depth > 0.0 { along += F64(0.01).hypot((needed - above) / tau) }

    (straight, sloped) = (needed / skirt.around(depth) - 1.0, needed / skirt.around(along) - 1.0)
    taken.push(Reading {
      height: waist_height - depth,
      least_lack: min(straight, sloped),
      most_lack: max(straight, sloped),
    })

    (depth, above) = (depth + 0.01, needed)
  }

  taken
}

// A part has room if it's this much larger than the body.
const room = 0.02

// These are in percent: of the body's own measurement, and for the hem, of the skirt's hips.
type WaistCut = Int where 88 <= it <= 115
type HipCut = Int where 85 <= it <= 125
type HemCut = Int where 100 <= it <= 200
type Give = Int where 2 <= it <= 10

type Length = Int where 45 <= it <= 70
type Curl = Int where 0 <= it <= 4

data Cut {
  waist: WaistCut,
  hip: HipCut,
  hem: HemCut,
  length: Length,
  give: Give,
  is_wool: Bool,
  curl: Curl,
}

fn Reading.is_reported_in(self, places: [TightPlace]) -> Bool {
  places.any(place => place.lowest - 0.03 <= @height <= place.highest + 0.03)
    and places[0].stretch > 0.6 * @least_lack
}

// What rule 4 lets a part lack, beyond its other limits, and go unreported at a coarse spacing.
const coarse_allowance = 0.03

// A part that's missed has to be within `allowance` of the limit, and be found at the usual
// spacing.
fn expect_tape_to_agree(build: Build, cut: Cut, side: F64 = spacing, allowance: F64 = 0.0) {
  body = build.capsules()
  hip = girth(body, body[1].from.y) * percent(cut.hip)
  give = percent(cut.give)
  skirt = Skirt {
    waist: girth(body, waist_height) * percent(cut.waist),
    hip,
    hem: hip * percent(cut.hem),
    length: cm(cut.length),
    fabric: Fabric { ..if cut.is_wool { wool } else { silk }, give },
    curl: F64(cut.curl),
    pinned_radius: body[0].radius,
    held_out: body[1].radius + 0.035,
  }

  places = settled_outside(Garment(skirt.pattern(), body, side)).tight_places()
  taken = readings(skirt, body)

  // Rule 4, with its allowance for a flared skirt.
  worst = taken.max_by(reading => reading.least_lack) else panic("the skirt has a length")
  limit = give + if cut.hem > 100 { 0.03 } else { 0.0 }
  if worst.least_lack > limit and not worst.is_reported_in(places) {
    expect worst.least_lack <= limit + allowance

    // Rule 4 lets a shaped top ride up at any spacing.
    may_ride_up = worst.height > body[1].from.y + 0.02 and worst.least_lack < limit + 0.02
    if not may_ride_up {
      finer = settled_outside(Garment(skirt.pattern(), body, usual_spacing))
      expect worst.is_reported_in(finer.tight_places())
    }
  }

  // Rule 5, with its margin for a shaped waist.
  if taken.all(reading => reading.most_lack < give / 2.0) { expect places.is_empty() }

  // Rule 9.
  for place in places {
    expect taken.any(reading => {
      reading.most_lack > -room and place.lowest - 0.03 <= reading.height <= place.highest + 0.03
    })
  }
}

test "on any body, a skirt is tight where a tape says that it's too small, and not where it has room" (
  build: Build,
  cut: Cut,
) {
  expect_tape_to_agree(build, cut, allowance: coarse_allowance)
}

test "a skirt that lacks 11% above the hips and gives 9% is tight there, at the usual spacing" {
  set_time_limit(120s)
  build = Build { waist: 13, hips_beyond: 4, spread: 4, drop: 18, legs_within: 1 }
  cut = Cut { waist: 90, hip: 93, hem: 100, length: 45, give: 9, is_wool: false, curl: 0 }
  expect_tape_to_agree(build, cut, usual_spacing)

  // A spacing of 5 cm only finds its waist.
  expect_tape_to_agree(build, cut, allowance: coarse_allowance)
}

test "a very flared skirt on narrow hips doesn't ride up until it fits, as it's being judged" {
  build = Build { waist: 9, hips_beyond: 1, spread: each(1, 3), drop: 21, legs_within: 1 }
  hip = each(86, 88)
  cut = Cut { waist: 98, hip, hem: 199, length: 61, give: 2, is_wool: false, curl: 0 }
  expect_tape_to_agree(build, cut)
}

test "a skirt that's too small at the waist isn't reported below the hips, where it has room" {
  build = Build { waist: 11, hips_beyond: 2, spread: 0, drop: 18, legs_within: 3 }
  cut = Cut { waist: 89, hip: 103, hem: 100, length: 48, give: 2, is_wool: true, curl: 0 }
  expect_tape_to_agree(build, cut)
}

test "a straight skirt is tight at ball-shaped hips, where it only lacks cloth over 4 cm" {
  build = Build { waist: 9, hips_beyond: 1, spread: 0, drop: 18, legs_within: 1 }
  cut = Cut { waist: 96, hip: 96, hem: 100, length: 45, give: 3, is_wool: false, curl: 0 }
  expect_tape_to_agree(build, cut)
}
