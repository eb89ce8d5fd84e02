// A shirt with its sleeves sewn on, so that one part goes around the body and both arms.

import vectors { vec2, vec3 }
import extra/space { Quat }
import ../body/capsule { Capsule }
import ../body/motion { Pose }
import ../drape { Garment, usual_spacing }
import ../inputs/pattern { Corner, Edge, Fabric, Pattern, Piece, Pin, Placement }
import ../inputs/samples { seam, silk, upright, wool }
import ../inputs/units { Point }
import ./studio { arm_radius, figure, is_outside, torso }
import ./verdicts { settled_outside, worst_stretch }

const chest = 1
const shoulders = 2
const first_arm = 4
const first_sleeve = 2
const sides = [1.0, -1.0]
const sleeve_length = 0.45

// The body needs 0.87 at the chest and 0.28 around an arm. The arms are `slope` degrees below
// level.
data Shirt {
  slope: F64,
  chest: F64 = 1.0,
  cuff: F64 = 0.33,
  fabric: Fabric = wool,
  curl: F64 = 0.0,
  is_pinned: Bool = true,
}

fn joint(side: F64) -> Point { vec3(0.17 * side, 1.38, 0.0) }

// Returns a unit vector that's `slope` degrees below level.
fn heading(side: F64, slope: F64) -> Point {
  vec3(side * slope.to_radians().cos(), -slope.to_radians().sin(), 0.0)
}

fn Shirt.body(self) -> List<Capsule> {
  var body: List<Capsule> = [
    figure[torso],
    Capsule { from: vec3(-0.03, 1.27, 0.0), to: vec3(0.03, 1.27, 0.0), radius: 0.12 },
    Capsule { from: joint(-1.0), to: joint(1.0), radius: 0.05 },
    Capsule { from: vec3(0.0, 1.35, 0.0), to: vec3(0.0, 1.55, 0.0), radius: 0.045 },
  ]

  for side in sides {
    to = joint(side) + heading(side, @slope) * 0.55
    body.push(Capsule { from: joint(side), to, radius: arm_radius })
  }

  body
}

// The pieces are the front, the back and two sleeves. If it's pinned, that's beside the neck.
fn Shirt.pattern(self) -> Pattern {
  var pattern = Pattern { pieces: [] }

  // Corners 0 to 3 are the neck, the shoulder, the armpit and the hem. Corner i mirrors 7 - i.
  left = [(-0.08, 0.0), (-0.2, 0.0), (-@chest / 4.0, -0.2), (-@chest / 4.0, -0.5)]
  panel = outline_of(left + left.reversed().map(((x, y)) => (-x, y)) + [(0.0, -0.07)])
  for piece, facing in sides {
    at = vec3(0.0, 1.45, 0.15 * facing)
    placement = Placement { ..upright, at, across: vec3(facing, 0.0, 0.0), curl: @curl }
    pattern.pieces.push(Piece { outline: panel, fabric: @fabric, placement })
    pattern.hem.push(Edge { piece, from: 3, to: 4 })
    pattern.seams += [
      seam((piece, 7, 6), (1 - piece, 0, 1)),
      seam((piece, 5, 4), (1 - piece, 2, 3)),
    ]
    if @is_pinned {
      to = vec3(0.08 * facing, 1.43, 0.0)
      pattern.pins.push(Pin { piece, at: vec2(0.08, 0.0), capsule: shoulders, to })
    }
  }

  // A lower arm needs a higher cap.
  cap = 0.02 + @slope / 600.0
  (low, half) = (-sleeve_length, @cuff / 2.0)
  sleeve = outline_of([(0.0, 0.0), (-0.22, -cap), (-half, low), (half, low), (0.22, -cap)])
  for i, side in sides {
    (along, over) = (heading(side, @slope), heading(side, @slope - 90.0))
    at = joint(side) + along * 0.05 + over * 0.06
    placement = Placement { at, across: vec3(0.0, 0.0, -side), up: -along, curl: 1.0 / 0.075 }
    pattern.pieces.push(Piece { outline: sleeve, fabric: @fabric, placement })

    piece = first_sleeve + i
    pattern.seams += [
      seam((piece, 1, 2), (piece, 4, 3)),
      seam((piece, 0, 1), (i, 6, 5)),
      seam((piece, 0, 4), (1 - i, 1, 2)),
    ]
  }

  pattern
}

fn outline_of(corners: [(F64, F64)]) -> List<Corner> {
  corners.map(((x, y)) => Corner { at: vec2(x, y) })
}

fn Shirt.worn(self) -> Garment { Garment(@pattern(), @body(), usual_spacing) }

// Whether each cuff is on its own arm, and the sleeve's length from the top of its cap, less the
// little that its folds take up.
fn Shirt.has_sleeves_down(self, garment: Garment) -> Bool {
  [0, 1].all(i => {
    sleeve = garment.shape().points.filter(point => point.piece == first_sleeve + i)
    top = sleeve.min_by(point => point.spot.length()) else panic("it has a sleeve")
    cuff = sleeve.filter(point => point.spot.y.is_near(-sleeve_length, 1e-6))
    not cuff.is_empty() and cuff.all(point => {
      reach = (point.at - top.at).dot(heading(sides[i], @slope))
      @body()[first_arm + i].clearance(point.at) < 0.04 and 0.42 <= reach <= 0.46
    })
  })
}

test "a shirt that has room hangs from the shoulders and draws no warning, at any slope of the arms" {
  set_time_limit(120s)
  shirt = each(
    Shirt { slope: 0.0 },
    Shirt { slope: 20.0, fabric: silk, is_pinned: false },
    Shirt { slope: 45.0, is_pinned: false },
    Shirt { slope: 45.0, fabric: silk },
    Shirt { slope: 65.0, curl: 4.0 },
  )

  garment = settled_outside(shirt.worn())
  expect shirt.has_sleeves_down(garment) and garment.tight_places().is_empty()
  expect garment.hem() is some(hem) and 0.95 <= hem.lowest and hem.highest <= 1.02
}

test "a shirt with narrow cuffs is tight on both arms, and nowhere else" {
  set_time_limit(120s)

  // They lack 13%, and the peak at a tapered edge is up to half as much again.
  shirt = Shirt { slope: each(0.0, 20.0, 45.0), cuff: 0.25 }
  garment = settled_outside(shirt.worn())
  places = garment.tight_places()
  expect shirt.has_sleeves_down(garment) and 0.12 < places[0].stretch < 0.2
  expect [first_arm, first_arm + 1].all(arm => places.any(place => place.capsule == arm))
  expect places.all(place => place.piece >= first_sleeve and place.spot.y < -0.3)
}

test "a shirt that's too small at the chest is tight there, and not in its sleeves" {
  set_time_limit(120s)

  // It lacks 12%.
  places = settled_outside(Shirt { slope: each(0.0, 45.0), chest: 0.78 }.worn()).tight_places()
  expect places[0].capsule == chest and 0.1 < places[0].stretch < 0.18
  expect places.all(place => place.piece < first_sleeve)
}

test "a pinned shirt goes on in the very same shape however high its pieces are held" {
  set_time_limit(120s)
  shirt = each(Shirt { slope: 20.0 }, Shirt { slope: 45.0 }, Shirt { slope: 65.0, curl: 4.0 })
  lifts = each([0.1, -0.1, 0.1, -0.1], [-0.05, 0.05, -0.05, 0.05])
  (exact, body) = (shirt.pattern(), shirt.body())

  var rough = copy exact
  for piece, lift in lifts { rough.pieces[piece].placement.at.y += lift }
  expect Garment(rough, body, usual_spacing).shape() == Garment(exact, body, usual_spacing).shape()
}

// The armholes would take the tops of the sleeves into the arms, so where they start depends on
// where they're held. The verdict mustn't.
test "sleeves go on level arms, and are judged alike, when they're held high or low" {
  set_time_limit(120s)
  shirt = Shirt { slope: 0.0, cuff: each(0.33, 0.25) }
  var rough = shirt.pattern()
  rough.pieces[first_sleeve].placement.at.y += 0.1
  rough.pieces[first_sleeve + 1].placement.at.y -= 0.1

  garment = settled_outside(Garment(rough, shirt.body(), usual_spacing))
  expect shirt.has_sleeves_down(garment)

  exact = settled_outside(shirt.worn())
  expect garment.hem() is some(hem)
    and exact.hem() is some(wanted)
    and hem.lowest.is_near(wanted.lowest, 0.015)
    and hem.highest.is_near(wanted.highest, 0.015)

  both_places = [garment.tight_places(), exact.tight_places()]
  for piece in 0..rough.pieces.size {
    worst = both_places.map(places => worst_stretch(places.filter(place => place.piece == piece)))
    expect worst[0].is_near(worst[1], 0.02)
  }
}

test "a shirt turns with the body, keeps its sleeves on and draws no warning" {
  set_time_limit(120s)
  shirt = each(Shirt { slope: 45.0 }, Shirt { slope: 20.0, fabric: silk, is_pinned: false })
  var garment = settled_outside(shirt.worn())
  turn = Quat.from_rotation_vector(vec3(0.0, F64(90).to_radians(), 0.0))
  garment.step(shirt.body().map(_ => Pose { turn, at: Point.zero() }), 1.0)
  expect garment.settle(60.0) == :settled and is_outside(garment)
  expect garment.tight_places().is_empty()

  arms = copy garment.body()[first_arm..]
  for point in garment.shape().points {
    if point.piece >= first_sleeve and point.spot.y < -0.4 {
      expect arms[point.piece - first_sleeve].clearance(point.at) < 0.05
    }
  }
}

test "a shirt keeps its sleeve on and its hem down when an arm is lifted, and draws no warning" {
  set_time_limit(120s)
  shirt = Shirt { slope: 45.0 }
  var garment = settled_outside(shirt.worn())

  lift = Quat.from_rotation_vector(vec3(0.0, 0.0, shirt.slope.to_radians()))
  var poses = shirt.body().map(_ => Pose.identity())
  poses[first_arm] = Pose { turn: lift, at: joint(1.0) - lift.rotate(joint(1.0)) }
  garment.step(poses, 2.0)
  expect garment.settle(60.0) == :settled and is_outside(garment)
  expect garment.tight_places().is_empty()
  expect garment.hem() is some(hem) and 0.95 <= hem.lowest and hem.highest <= 1.02

  arm = garment.body()[first_arm]
  expect arm.to.y.is_near(arm.from.y, 1e-9)

  cuff = garment.shape().points.filter(point => {
    point.piece == first_sleeve and point.spot.y.is_near(-sleeve_length, 1e-6)
  })

  expect not cuff.is_empty() and cuff.all(point => arm.clearance(point.at) < 0.04)
}

test "a shirt stays on when the body is turned to show its back, in one step" {
  set_time_limit(120s)
  shirt = Shirt { slope: 20.0 }
  var garment = Garment(shirt.pattern(), shirt.body(), usual_spacing)

  // One arm swings back as it turns, and so goes more than halfway around.
  turn = Quat.from_rotation_vector(vec3(0.0, F64(175).to_radians(), 0.0))
  swing = Quat.from_rotation_vector(vec3(0.0, F64(20).to_radians(), 0.0))
  var poses = shirt.body().map(_ => Pose { turn, at: Point.zero() })
  poses[first_arm] =
    poses[torso].times(Pose { turn: swing, at: joint(1.0) - swing.rotate(joint(1.0)) })

  garment.step(poses, 1.5)
  expect garment.settle(60.0) == :settled and is_outside(garment)
  expect garment.tight_places().is_empty()
}
