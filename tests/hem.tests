import ../drape { Garment }
import ../inputs/pattern { Pattern }
import ./studio { Skirt, figure, pose, spacing, waist_height }
import ./verdicts { settled }

test "the hem is the skirt's length below the waist, less what the hips take up" {
  length = each(0.4, 0.8)
  garment = settled(Skirt { length }.worn())
  hem = garment.hem() else panic("the skirt has a hem")
  expect waist_height - length - 0.01 < hem.lowest <= hem.highest < waist_height - length + 0.04

  shown = garment.shape().points.filter(point => point.spot.y == -length)
  expect shown.size == hem.points.size and shown.all(point => hem.points.has(point))
  expect shown.min_by(point => point.at.y)?.at.y == hem.lowest
  expect shown.max_by(point => point.at.y)?.at.y == hem.highest
}

test "a lifted leg raises the hem in front" {
  var garment = settled(Skirt { hem: 2.0 }.worn())
  before = garment.hem() else panic("the skirt has a hem")

  garment.step(pose(0.0, 60.0), 1.0)
  expect garment.settle(60.0) == :settled
  after = garment.hem() else panic("the skirt has a hem")
  expect after.highest > before.highest + 0.1
  expect after.points.max_by(point => point.at.y) is some(top) and top.at.z > 0.1
}

test "a hem that's too long lies on the floor" {
  garment = settled(Skirt { length: 1.3, hem: 2.0 }.worn())
  expect garment.hem() is some(hem) and 0.0 <= hem.lowest < 0.001
}

expect Garment(Pattern { ..Skirt {}.pattern(), hem: [] }, figure, spacing).hem() is none
