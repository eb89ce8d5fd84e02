// A skirt goes on between the body and arms that hang beside it.

import vectors { vec3 }
import extra/space { Quat }
import ../body/capsule { Capsule }
import ../body/motion { Pose }
import ../drape { Garment }
import ../inputs/pattern { Pattern }
import ../inputs/samples { silk, wool }
import ../inputs/units { Point }
import ./studio { Arm, Skirt, Sleeve, cm, figure, pose, shoulder, shown_stretch, spacing }
import ./verdicts { settled, settled_outside }

// These are in degrees.
type Slope = Int where 40 <= it <= 86
type Bend = Int where 0 <= it <= 90

// An arm is `slope` below level. If it's jointed, it has a forearm that's bent forward, and a hand.
data Arms { slope: Slope, is_jointed: Bool, bend: Bend }

const sides = [1.0, -1.0]

fn joint(side: F64) -> Point { vec3(0.2 * side, 1.38, 0.0) }

// Returns one arm, as it is when it's held out level.
fn Arms.level(self, side: F64) -> List<Capsule> {
  if not @is_jointed {
    return [
      Capsule { from: joint(side), to: joint(side) + vec3(0.68 * side, 0.0, 0.0), radius: 0.04 },
    ]
  }

  elbow = joint(side) + vec3(0.28 * side, 0.0, 0.0)
  way = vec3(side * F64(@bend).to_radians().cos(), 0.0, F64(@bend).to_radians().sin())
  [
    Capsule { from: joint(side), to: elbow, radius: 0.04 },
    Capsule { from: elbow, to: elbow + way * 0.25, radius: 0.035 },
    Capsule { from: elbow + way * 0.27, to: elbow + way * 0.4, radius: 0.03 },
  ]
}

// Gives the arms level, and then lowers them by a pose.
fn Arms.lowered_on(self, pattern: Pattern) -> Garment {
  var body: List<Capsule> = figure, poses = pose()
  for side in sides {
    turn = Quat.from_rotation_vector(vec3(0.0, 0.0, -side * F64(@slope).to_radians()))
    for capsule in @level(side) {
      body.push(capsule)
      poses.push(Pose { turn, at: joint(side) - turn.rotate(joint(side)) })
    }
  }

  var garment = Garment(pattern, body, spacing)
  garment.step(body.map(_ => Pose.identity()), 1.0)
  garment.step(poses, 1.0)
  expect garment.settle(60.0) == :settled
  garment
}

// These are in centimeters. The hips are either too small or roomy.
type Hem = Int where 150 <= it <= 300
type Lift = Int where -10 <= it <= 10

test "a skirt on hanging arms is as it would be if they were given level, and then lowered" (
  arms: Arms,
  is_small: Bool,
  hem: Hem,
  is_wool: Bool,
  lift: Lift,
) {
  fabric = if is_wool { wool } else { silk }
  var pattern = Skirt { hip: if is_small { 0.85 } else { 1.3 }, hem: cm(hem), fabric }.pattern()
  lowered = arms.lowered_on(pattern)

  for edit piece in pattern.pieces { piece.placement.at.y += cm(lift) }
  garment = settled_outside(Garment(pattern, lowered.body(), spacing))

  // A wide hem may fall in other folds, which moves its corners by up to 2 cm.
  expect garment.hem() is some(shown)
    and lowered.hem() is some(wanted)
    and shown.lowest.is_near(wanted.lowest, 0.03)
    and shown.highest.is_near(wanted.highest, 0.03)

  places = garment.tight_places()
  if is_small {
    expect places[0].capsule == lowered.tight_places()[0].capsule

    // Cloth that touches a posed limb is judged without gliding, which moves its peak a little. So
    // the figure is compared with that on a mannequin with no arms.
    armless = settled(Garment(pattern, figure, spacing))
    expect places[0].stretch.is_near(armless.tight_places()[0].stretch, 0.02)
  } else {
    expect places.is_empty() and shown_stretch(garment) < 0.15
  }
}

test "a skirt goes on under an arm while a sleeve goes on that arm, with or without pins" {
  sleeve = Sleeve { arm: Arm { slope: 90.0 }, around: 0.3 }
  skirt = Skirt { hip: 1.6, hem: 2.4, pins_per_piece: each(4, 0) }
  pattern = sleeve.added_to(skirt.pattern(), figure.size)

  body: List<Capsule> = figure + [sleeve.arm.capsule()]
  garment = settled_outside(Garment(pattern, body, spacing))
  expect garment.tight_places().is_empty()

  // The skirt passes inside the arm, and the sleeve goes all the way around it.
  points = garment.shape().points
  beside_arm = points.filter(point => point.at.y > 0.85 and point.at.z.abs() < 0.03)
  expect beside_arm.all(point => point.piece == 2 or point.at.x < shoulder.x)

  cuff = points.filter(point => point.piece == 2 and point.spot.y < -0.39)
  expect cuff.all(point => sleeve.arm.capsule().clearance(point.at) < 0.02)
  expect cuff.any(point => point.at.x < shoulder.x) and cuff.any(point => point.at.x > shoulder.x)
}
