// A whole pair of trousers, whose four pieces meet at the crotch.

import math { pi }
import vectors { vec2, vec3 }
import extra/space { Quat }
import ../body/capsule { Capsule }
import ../body/motion { Pose }
import ../drape { Garment, usual_spacing, level_hem }
import ../inputs/pattern { Corner, Edge, Fabric, Pattern, Piece, Pin, Placement }
import ../inputs/samples { redrawn, seam, silk, upright, wool }
import ./level { leveled, like_pairs }
import ./studio {
  cm, figure, hips, is_outside, left_leg, pose, shown_stretch, spacing, torso, waist_height,
  waist_radius,
}
import ./verdicts { settled, settled_outside }

const length = 0.85
const leg_x = 0.08

// The figure needs 0.99 at the hips, 0.38 around a leg, and a rise of about 0.37.
data Trousers {
  hip: F64 = 1.12,
  ankle: F64 = 0.46,
  rise: F64 = 0.42,
  fabric: Fabric = wool,
  curl: F64 = 0.0,

  // How far each leg is from upright, as its sideways run for each meter of drop.
  splay: F64 = 0.0,
}

// The pieces are the left front, the right front, the left back and the right back. Each has its
// origin at the waist, over its leg.
fn Trousers.pattern(self) -> Pattern {
  (waist, thigh) = (0.76, @hip / 2.0 + 0.06)
  outseam = @hip / 4.0 - leg_x - 0.01 + 0.13 * @splay
  crease = outseam - thigh / 4.0 + (length - @rise) * @splay

  // These run down the center, down the inseam, along the hem and up the side.
  corners = [
    (-leg_x, 0.0),
    (-leg_x, -0.2),
    (outseam - thigh / 2.0, -@rise),
    (crease - @ankle / 4.0, -length),
    (crease + @ankle / 4.0, -length),
    (outseam, -@rise),
    (@hip / 4.0 - leg_x, -0.18),
    (waist / 4.0 - leg_x, 0.0),
  ]

  var pattern = Pattern { pieces: [] }
  for piece, (side, facing) in [(1.0, 1.0), (-1.0, 1.0), (1.0, -1.0), (-1.0, -1.0)] {
    outline = corners.map(((x, y)) => Corner { at: vec2(x * side * facing, y) })
    at = vec3(leg_x * side, waist_height, 0.14 * facing)
    placement = Placement { ..upright, at, across: vec3(facing, 0.0, 0.0), curl: @curl }
    pattern.pieces.push(Piece { outline, fabric: @fabric, placement })
    pattern.hem.push(Edge { piece, from: 3, to: 4 })

    for part in [0.0, 0.5, 1.0] {
      way = vec3(side * (part * pi / 2.0).sin(), 0.0, facing * (part * pi / 2.0).cos())
      to = vec3(0.0, waist_height, 0.0) + way * waist_radius
      spot = outline[0].at.mix(outline[7].at, part)
      pattern.pins.push(Pin { piece, at: spot, capsule: torso, to })
    }
  }

  for from in [0, 1, 2, 4, 5, 6] {
    // The center seam joins a left to a right, and the others join a front to a back.
    pairs = if from < 2 { [(0, 1), (2, 3)] } else { [(0, 2), (1, 3)] }
    for (a, b) in pairs {
      pattern.seams.push(seam((a, from, from + 1), (b, from, from + 1)))
    }
  }

  pattern
}

fn Trousers.worn(self) -> Garment {
  legs = figure[left_leg..].map(leg => {
    Capsule { ..leg, to: leg.to + vec3(0.75 * @splay * leg.to.x.sign(), 0.0, 0.0) }
  })

  Garment(@pattern(), figure[..left_leg] + legs, usual_spacing)
}

// Whether the hem of a front and a back passes on both sides of their own leg, and not the other.
fn has_a_leg_each(garment: Garment) -> Bool {
  hem = garment.hem() else panic("the trousers have a hem")
  [0, 1].all(side => {
    across = hem.points.filter(point => point.piece % 2 == side).map(point => point.at.x)
    (own, other) = (garment.body()[left_leg + side], garment.body()[left_leg + 1 - side])
    is_around = [own, other].map(leg => {
      across.any(x => x < leg.to.x - 0.01) and across.any(x => x > leg.to.x + 0.01)
    })

    is_around[0] and not is_around[1]
  })
}

test "trousers that have room go on a leg at a time, hang at their length and draw no warning" {
  set_time_limit(120s)
  (fabric, curl, splay) =
    each((wool, 0.0, 0.0), (silk, 0.0, 0.14), (silk, 4.0, 0.0), (wool, 10.0, 0.14))
  garment = settled_outside(Trousers { fabric, curl, splay }.worn())
  expect has_a_leg_each(garment) and garment.tight_places().is_empty()
  expect garment.hem() is some(hem) and 0.2 <= hem.lowest and hem.highest <= 0.26
}

test "trousers that are too small at the hips are tight there, and not down the legs" {
  set_time_limit(120s)
  (fabric, curl) = each((wool, 0.0), (silk, 8.0))

  // They lack 12%.
  places = settled_outside(Trousers { hip: 0.88, fabric, curl }.worn()).tight_places()
  expect places[0].capsule == hips and 0.09 < places[0].stretch < 0.18
  expect places.all(place => place.lowest > 0.6)
}

test "trousers that are too narrow at the ankles are tight on both, and nowhere else" {
  set_time_limit(120s)
  (fabric, curl) = each((wool, 0.0), (silk, 8.0))

  // They lack 11%.
  garment = settled_outside(Trousers { ankle: 0.34, fabric, curl }.worn())
  places = garment.tight_places()
  expect has_a_leg_each(garment) and 0.09 < places[0].stretch < 0.16
  expect [left_leg, left_leg + 1].all(leg => places.any(place => place.capsule == leg))
  expect places.all(place => place.highest < 0.4)
}

test "trousers that are too short in the rise are tight at the crotch" {
  set_time_limit(120s)
  places = settled_outside(Trousers { rise: 0.34, fabric: each(wool, silk) }.worn()).tight_places()
  expect places[0].capsule == hips and places[0].at.y < 0.82 and places[0].at.x.abs() < 0.06
}

test "a trouser leg goes up with its leg, and the other stays down" {
  set_time_limit(120s)
  var garment = settled_outside(Trousers { fabric: each(wool, silk) }.worn())
  garment.step(pose(0.0, 40.0), 1.0)
  expect garment.settle(60.0) == :settled and is_outside(garment)

  hem = garment.hem() else panic("the trousers have a hem")
  expect hem.points.all(point => (point.at.z > 0.2) == (point.piece % 2 == 0))
}

test "trousers go on in the very same shape however high their pieces are held" {
  set_time_limit(120s)
  exact = Trousers { hip: 0.88, curl: each(0.0, 8.0) }.pattern()
  lifts = each([0.1, 0.1, -0.1, -0.1], [-0.1, 0.1, 0.1, -0.1])

  var rough = copy exact
  for piece, lift in lifts { rough.pieces[piece].placement.at.y += lift }
  expect Garment(rough, figure, usual_spacing).shape()
    == Garment(exact, figure, usual_spacing).shape()
}

// Returns the figure with thicker legs, which are `gap` apart.
fn with_legs_apart(gap: F64) -> List<Capsule> {
  figure[..left_leg] + figure[left_leg..].map(leg => Capsule { ..leg, radius: leg_x - gap / 2.0 })
}

test "an inseam closes between legs that are close together" {
  set_time_limit(120s)
  pattern = Trousers { ankle: 0.54 }.pattern()
  garment = settled_outside(Garment(pattern, with_legs_apart(each(0.02, 0.005)), usual_spacing))
  expect shown_stretch(garment) < 0.05 and garment.tight_places().is_empty()
  expect garment.hem() is some(hem) and 0.2 <= hem.lowest and hem.highest <= 0.26
}

type Gap = Int where 20 <= it <= 60    // In millimeters.
type Ankle = Int where 52 <= it <= 62  // In centimeters.
type Curl = Int where 0 <= it <= 10

// Cloth is caught from the start, so this needn't wait for the folds to settle.
test "trousers that have room are shown at the size that they were cut, however close the legs are" (
  gap: Gap,
  ankle: Ankle,
  curl: Curl,
  is_wool: Bool,
) {
  fabric = if is_wool { wool } else { silk }
  trousers = Trousers { ankle: cm(ankle), fabric, curl: F64(curl) }
  var garment = Garment(trousers.pattern(), with_legs_apart(0.001 * F64(gap)), spacing)
  garment.step(pose(), 0.5)
  expect is_outside(garment) and has_a_leg_each(garment) and garment.tight_places().is_empty()

  // At this spacing, floating off the body beside a pin takes up to a tenth.
  expect shown_stretch(garment) < 0.15
  expect garment.hem() is some(hem) and 0.2 <= hem.lowest and hem.highest <= 0.27
}

// The viewer's mannequin, up to its waist. Thighs of radius 0.08 just meet at the knee.
fn with_thighs(radius: F64) -> List<Capsule> {
  var body: List<Capsule> = [Capsule { ..figure[torso], to: vec3(0.0, 1.2, 0.0) }, figure[hips]]
  for side in [1.0, -1.0] {
    x = leg_x * side
    body.push(Capsule { from: vec3(0.085 * side, 0.84, 0.0), to: vec3(x, 0.52, 0.0), radius })
    body.push(Capsule { from: vec3(x, 0.5, 0.0), to: vec3(x, 0.05, 0.0), radius: 0.05 })
  }

  body
}

const roomy = Trousers { hip: 1.2, ankle: 0.54, fabric: Fabric { ..wool, bending_length: 0.035 } }

fn is_worn_properly(garment: Garment) -> Bool {
  garment.state() == :settled
    and is_outside(garment)
    and shown_stretch(garment) <= 0.15
    and garment.tight_places().is_empty()
    and garment.hem() is some(hem)
    and 0.2 <= hem.lowest
    and hem.highest <= 0.27
}

test "trousers on thighs that meet, or nearly do, are worn properly or are snagged" {
  set_time_limit(120s)
  (radius, side) =
    each((0.08, usual_spacing), (0.0795, usual_spacing), (0.079, usual_spacing), (0.0775, spacing))

  var garment = Garment(roomy.pattern(), with_thighs(radius), side)
  expect garment.settle(60.0) == :snagged or is_worn_properly(garment)
}

test "trousers on thighs that are 5 mm apart are worn properly" {
  set_time_limit(120s)
  garment = settled(Garment(roomy.pattern(), with_thighs(0.0775), usual_spacing))
  expect is_worn_properly(garment)
}

test "trousers are worn properly, with the same hem, if they're drawn across the table" {
  set_time_limit(120s)
  hems = [0.0, 0.6].map(x => {
    pattern = redrawn(Trousers { ..roomy, curl: 12.0 }.pattern(), List.filled(4, vec2(x, 0.0)))
    garment = settled(Garment(pattern, with_thighs(0.07), usual_spacing))
    expect is_worn_properly(garment)
    garment.hem() else panic("the trousers have a hem")
  })

  expect hems[1].lowest.is_near(hems[0].lowest, 0.015)
  expect hems[1].highest.is_near(hems[0].highest, 0.015)
}

test "legs that are too wide to be held flat keep enough of their curl to go on" {
  trousers = Trousers { ..roomy, hip: 1.4, ankle: 1.0, curl: each(8.0, 12.0) }
  pattern = redrawn(trousers.pattern(), List.filled(4, vec2(each(0.0, -0.3), 0.0)))
  garment = settled(Garment(pattern, with_thighs(0.07), spacing))
  expect garment.tight_places().is_empty()
}

test "trousers that have room draw no warning after a leg is lifted in a step backward" {
  set_time_limit(120s)
  body = with_thighs(0.07)
  var garment = settled(Garment(roomy.pattern(), body, usual_spacing))

  // The thigh swings about the hip, and the shin hangs from it.
  (hip, knee) = (body[left_leg].from, body[left_leg].to)
  turn = Quat.from_rotation_vector(vec3(-0.6, 0.0, 0.0))
  var poses = body.map(_ => Pose.identity())
  poses[left_leg] = Pose { turn, at: hip - turn.rotate(hip) }
  poses[left_leg + 1].at = poses[left_leg].transform_point(knee) - knee

  back = Pose { ..Pose.identity(), at: vec3(0.0, 0.0, each(-1.0, -2.0)) }
  garment.step(poses.map(limb => back.times(limb)), 3.0)
  expect garment.settle(60.0) == :settled and garment.tight_places().is_empty()
}

type NarrowGap = Int where -2 <= it <= 20  // In millimeters.

test "trousers that have room are only called settled at the size that they were cut, on any legs" (
  gap: NarrowGap,
  is_wide: Bool,
  is_wool: Bool,
) {
  trousers = Trousers {
    ankle: if is_wide { 0.62 } else { 0.52 },
    fabric: if is_wool { wool } else { silk },
  }

  var garment = Garment(trousers.pattern(), with_legs_apart(0.001 * F64(gap)), spacing)
  if garment.settle(10.0) == :settled {
    expect is_outside(garment) and has_a_leg_each(garment) and shown_stretch(garment) <= 0.15
  }
}

test "trousers that are only too small, or only heavy, aren't snagged on legs that are close" {
  set_time_limit(120s)
  heavy_knit = Fabric { ..wool, weight: 5.0, give: 1.0 }
  trousers = each(Trousers { ..roomy, ankle: 0.44 }, Trousers { ..roomy, fabric: heavy_knit })
  garment = settled(Garment(trousers.pattern(), with_legs_apart(0.005), usual_spacing))
  expect shown_stretch(garment) > 0.15
}

test "trousers are lengthened on both legs, unless they snag" {
  set_time_limit(120s)
  told = leveled(roomy.pattern(), 0.1, body: with_thighs(0.07))
  expect told.tight_places.is_empty() and told.pattern.seams.size == 12
  expect level_hem(roomy.pattern(), with_thighs(0.08), spacing, 0.1) fails :snags(false)

  // They go on as they are, but not once they reach the feet.
  expect level_hem(roomy.pattern(), with_thighs(0.07), spacing, 0.05) fails :snags(true)
}

test "trousers that are cut above the crotch lose their inseams" {
  set_time_limit(120s)
  expect leveled(roomy.pattern(), 0.7, body: with_thighs(0.07)).pattern.seams.size == 8
}

test "trousers are cut from two templates, which are mirror images" {
  set_time_limit(120s)
  told = leveled(roomy.pattern(), 0.1, within: 0.015, body: with_thighs(0.07), keeps_alike: true)
  expect like_pairs(told.pattern) == Set.of([(0, 3), (1, 2)])
}
