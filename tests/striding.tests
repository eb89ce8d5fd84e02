// A limb's move gets the same answer whether or not the whole body shifts or turns in that step.

import vectors { vec3 }
import ../body/motion { Pose }
import ../inputs/units { Point }
import ./studio { Skirt, pose }
import ./verdicts { Verdict, expect_alike, settled, verdict_at_rest }

// The whole body turns by `turn` degrees and goes to `to`, as a leg is lifted by `lift` degrees.
data Stride { lift: F64, turn: F64 = 0.0, to: Point = Point.zero() }

fn Stride.verdict(self, hem: F64, seconds: F64, steps: Int = 1) -> Verdict {
  var garment = settled(Skirt { hip: 1.1, hem }.worn())
  for step in 1..=steps {
    part = F64(step) / F64(steps)
    poses = pose(@turn * part, @lift * part).map(limb => Pose { ..limb, at: limb.at + @to * part })
    garment.step(poses, seconds / F64(steps))
  }

  verdict_at_rest(garment)
}

// body/motion.tests draws many more moves, but has no cloth. These are slow, so that it hardly
// swings.
test "a skirt gets the same answer from a lifted leg, wherever the body goes in that step" {
  set_time_limit(120s)
  (hem, lift) = each((0.95, 55.0), (0.95, -60.0), (1.8, 60.0))
  (turn, x, z) = each((0.0, 0.5, -1.5), (170.0, 0.0, 0.0), (-90.0, -1.0, 1.0))
  stride = Stride { lift, turn, to: vec3(x, 0.0, z) }
  expect_alike(stride.verdict(hem, 10.0), Stride { lift }.verdict(hem, 10.0), hem_within: 0.025)
}

test "a brisk stride gets the same answer in one step as in frames" {
  set_time_limit(120s)
  stride = each(Stride { lift: 55.0, turn: 170.0 }, Stride { lift: 55.0, to: vec3(0.5, 0.0, -1.5) })
  expect_alike(stride.verdict(0.95, 3.0), stride.verdict(0.95, 3.0, steps: 180), hem_within: 0.025)
}
