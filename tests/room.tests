// A part that's too small doesn't get a part that has room reported as tight.

import vectors { vec2, vec3 }
import extra/space { Quat }
import ../body/capsule { Capsule }
import ../body/motion { Pose }
import ../drape { Garment, usual_spacing }
import ../fitting/tightness { TightPlace }
import ../inputs/pattern { Pattern, Piece, Pin, Placement }
import ../inputs/samples { panel, side_seam, silk, upright, wool }
import ./studio { Skirt, cm, figure, hips, pose, spacing, torso }
import ./verdicts { settled, settled_outside }

// The figure's legs measure 0.70 around both. These knees stand out from them, and measure 0.76.
const knees = [0.08, -0.08].map(x => {
  Capsule { from: vec3(x, 0.7, 0.0), to: vec3(x, 0.52, 0.0), radius: 0.07 }
})

// These are in centimeters. The waist and the hips always have room, and the hem never has.
type RoomyWaist = Int where 73 <= it <= 80
type RoomyHips = Int where 112 <= it <= 125
type NarrowHem = Int where 58 <= it <= 66
type Length = Int where 48 <= it <= 70

type PinCount = Int where 0 <= it <= 4

test "a skirt that's only too small at the hem is only tight on the legs" (
  waist: RoomyWaist,
  hip: RoomyHips,
  hem: NarrowHem,
  length: Length,
  is_wool: Bool,
  pins_per_piece: PinCount,
  has_knees: Bool,
) {
  skirt = Skirt {
    waist: cm(waist),
    hip: cm(hip),
    hem: cm(hem),
    length: cm(length),
    fabric: if is_wool { wool } else { silk },
    pins_per_piece,
  }

  body: List<Capsule> = if has_knees { figure + knees } else { figure }
  places = settled_outside(Garment(skirt.pattern(), body, spacing)).tight_places()
  expect not places.is_empty() and places.all(place => place.highest < 0.78)
}

test "a narrow hem pulls at the waist while a leg is lifted, and not once it's down and turned" {
  var garment = Skirt { hip: 1.12, hem: 0.62 }.worn()
  garment.step(pose(0.0, 40.0), 1.0)
  expect garment.settle(60.0) == :settled
  expect garment.tight_places().any(place => place.highest > 1.0)

  garment.step(pose(90.0), 1.0)
  expect garment.settle(60.0) == :settled
  places = garment.tight_places()
  expect not places.is_empty() and places.all(place => place.highest < 0.78)
}

test "cloth that's too short for its pins is still tight along its length" {
  var pattern = Skirt {}.pattern()
  pattern.pins.push(Pin {
    piece: 0,
    at: vec2(0.0, -0.55),
    capsule: torso,
    to: vec3(0.0, 0.45, 0.13),
  })

  garment = settled(Garment(pattern, figure, spacing))
  expect garment.tight_places().any(place => place.lowest < 0.5)
}

test "a tight bodice that's pinned at its lower edge isn't pulled down" {
  placement = Placement { ..upright, at: vec3(0.0, 1.25, 0.13), curl: 1.0 / 0.13 }
  pattern = Pattern {
    pieces: [Piece { ..panel(0.64, 0.64, 0.2, silk), placement }],
    seams: [side_seam(0, 0)],
    pins: [Pin { piece: 0, at: vec2(0.0, -0.2), capsule: torso, to: vec3(0.0, 1.05, 0.11) }],
  }

  garment = settled(Garment(pattern, figure, usual_spacing))
  top_edge = garment.shape().points.filter(point => point.spot.y == 0.0)
  expect top_edge.all(point => point.at.y.is_near(1.25, 0.005))
}

test "a narrow hem that starts under the knees doesn't pull on a skirt without pins" {
  skirt = Skirt { waist: 0.73, hip: 1.12, hem: 0.58, length: 0.53, fabric: silk, pins_per_piece: 0 }
  garment = settled(Garment(skirt.pattern(), figure + knees, spacing))

  places = garment.tight_places()
  expect not places.is_empty() and places.all(place => place.highest < 0.78)
}

const head = Capsule { from: vec3(0.0, 1.55, 0.0), to: vec3(0.0, 1.59, 0.0), radius: 0.085 }

// Settles a skirt, and then tilts only the head. Returns the tight places before and after that.
fn around_a_nod(
  skirt: Skirt,
  degrees: F64,
  side: F64 = spacing,
) -> (List<TightPlace>, List<TightPlace>) {
  body = figure + knees + [head]
  var garment = settled(Garment(skirt.pattern(), body, side))
  before = garment.tight_places()

  var poses = List.filled(body.size, Pose.identity())
  turn = Quat.from_rotation_vector(vec3(degrees.to_radians(), 0.0, 0.0))
  poses[body.size - 1] = Pose { turn, at: head.from - turn.rotate(head.from) }
  garment.step(poses, 0.1)
  expect garment.settle(60.0) == :settled
  (before, garment.tight_places())
}

test "a nod of the head doesn't get a roomy waist reported" {
  (_, places) =
    around_a_nod(Skirt { waist: 0.73, hip: 1.12, hem: 0.6, length: 0.6 }, 10.0, usual_spacing)
  expect not places.is_empty() and places.all(place => place.highest < 0.78)
}

type Nod = Int where -60 <= it <= 60
type AnyHips = Int where 85 <= it <= 125
type AnyHem = Int where 58 <= it <= 130

test "a skirt is judged alike however a part of the body that it doesn't touch is tilted" (
  hip: AnyHips,
  hem: AnyHem,
  length: Length,
  nod: Nod,
) {
  skirt = Skirt { hip: cm(hip), hem: cm(hem), length: cm(length) }
  (before, after) = around_a_nod(skirt, F64(nod))

  // Cloth that's woken may creep a little, so a place that's only just tight can come or go.
  for (these, those) in [(before, after), (after, before)] {
    for place in these.filter(place => place.stretch > skirt.fabric.give + 0.005) {
      expect those.any(other => {
        other.stretch.is_near(place.stretch, 0.005)
          and other.highest.is_near(place.highest, 1.5 * spacing)
      })
    }
  }
}

// These are in degrees.
type Lean = Int where 1 <= it <= 10
type Bearing = Int where 0 <= it <= 359

// Like the figure, but none of its capsules is long enough to show which way is up.
const dress_form = [
  Capsule { ..figure[torso], to: vec3(0.0, 1.1, 0.0) },
  figure[hips],
  Capsule { from: vec3(-0.06, 0.7, 0.0), to: vec3(0.06, 0.7, 0.0), radius: 0.085 },
  Capsule { from: vec3(-0.07, 0.56, 0.0), to: vec3(0.07, 0.56, 0.0), radius: 0.08 },
]

test "a skirt that's only too small at the hem is only tight there, however the whole body leans" (
  hem: NarrowHem,
  length: Length,
  is_wool: Bool,
  has_legs: Bool,
  lean: Lean,
  toward: Bearing,
  facing: Bearing,
) {
  fabric = if is_wool { wool } else { silk }
  skirt = Skirt { hip: 1.12, hem: cm(hem), length: cm(length), fabric }
  body: List<Capsule> = if has_legs { figure + knees } else { dress_form }
  var garment = settled(Garment(skirt.pattern(), body, spacing))
  before = garment.tight_places()

  axis = vec3(F64(toward).to_radians().cos(), 0.0, F64(toward).to_radians().sin())
  tilt = Quat.from_rotation_vector(axis * F64(lean).to_radians())
  leaning = Pose { ..Pose.identity(), turn: tilt }.times(pose(F64(facing))[torso])
  garment.step(body.map(_ => leaning), 1.0)
  expect garment.settle(60.0) == :settled

  // The hips are 0.18 down the pattern.
  after = garment.tight_places()
  expect after.all(place => place.spot.y < -0.25)
  worst = [before, after].map(places => places.first()?.stretch else fabric.give)
  expect worst[1].is_near(worst[0], 0.05)
}
