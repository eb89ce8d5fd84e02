// Finds the limbs that are in a garment's way, and a pose that holds them out while it's put on. A
// full skirt starts out across arms that hang beside it, and could never get off them.
//
// The body is cut off level with the top of the cloth, which leaves groups of capsules that touch.
// The garment is worn on one of them. Any other that comes down from above the cut, as an arm does
// past a waistband, belongs outside the cloth. A cape is higher than the arms, so it covers them.

import graph { UnionFind }
import math { pi }
import extra/space { Quat }
import ../body/capsule { Capsule }
import ../body/motion { Pose }
import ../inputs/units { Point, up }
import ./stage { Stage }

// How to move each capsule of the limbs that are held out.
pub type Lift = Map<Size, Pose>

// Returns, for each part whose cloth is across such limbs, how to move their capsules out of its
// way. `positions` has where each node starts out.
pub fn lifts_by_part(stage: Stage, positions: [Point], body: [Capsule]) -> Map<Size, Lift> {
  var by_part = Map<Size, Lift>()
  for part, patches in stage.weave.patches.group_by(patch => stage.weave.parts[patch.nodes[0]]) {
    triangles = patches.map(patch => patch.nodes.map(node => positions[node]))
    corners = triangles.flat_map(triangle => triangle)
    pins = stage.mannequin.anchors.keys().filter(node => stage.weave.parts[node] == part)
    middle = mean(if pins.is_empty() { corners } else { pins.map(node => positions[node]) })
    top = corners.map(corner => corner.y).max() else panic("a part has a triangle")

    for limb in limbs_outside(body, top, middle) {
      capsules = limb.map(index => body[index])
      if not capsules.any(capsule => is_across(triangles, capsule)) { continue }

      lift = swung_out(capsules, middle)
      for index in limb { by_part.get_or_insert(part, Map())[index] = lift }
    }
  }

  by_part
}

fn mean(points: [Point]) -> Point {
  var sum = Point.zero()
  for point in points { sum += point }
  sum / F64(points.size)
}

// Returns the capsules of each group that comes down past the height `top`, but for the one that's
// nearest to `middle`.
fn limbs_outside(body: [Capsule], top: F64, middle: Point) -> List<List<Size>> {
  var stumps = Map<Size, Capsule>()
  for index, capsule in body {
    if cut_off(capsule, top) is some(stump) { stumps[index] = stump }
  }

  var touching = UnionFind()
  for a, first in stumps {
    for b, second in stumps {
      if first.gap_to(second) <= 0.0 { _ = touching.union(a, b) }
    }
  }

  (indexes, labels) = (stumps.keys(), touching.labels(body.size))
  worn_on = indexes.min_by(index => body[index].clearance(middle)) else return []
  indexes.group_by(index => labels[index]).values().filter(group => {
    not group.has(worn_on) and group.any(index => max(body[index].from.y, body[index].to.y) > top)
  })
}

// Returns as much of a capsule as reaches down to a height.
fn cut_off(capsule: Capsule, height: F64) -> Capsule? {
  (from, to) = (capsule.from, capsule.to)
  (low, high) = if from.y < to.y { (from, to) } else { (to, from) }
  limit = height + capsule.radius
  if low.y > limit { return none }
  if high.y <= limit { return capsule }
  Capsule { ..capsule, from: low, to: low.mix(high, (limit - low.y) / (high.y - low.y)) }
}

// Cloth that only grazes a capsule is pushed out on the side that it's on.
fn is_across(triangles: [List<Point>], capsule: Capsule) -> Bool {
  triangles.any(corners => {
    capsule.triangle_clearance(corners[0], corners[1], corners[2]) < -capsule.radius / 2.0
  })
}

// Returns a quarter turn about a limb's highest end, which takes its lowest away from `middle`.
fn swung_out(limb: [Capsule], middle: Point) -> Pose {
  ends = limb.flat_map(capsule => [capsule.from, capsule.to]).sorted_by(end => end.y)
  (hand, shoulder) = (ends[0], ends[ends.size - 1])
  turn = Quat.from_rotation_vector((hand - middle).cross(up).normalize_or_zero() * (pi / 2.0))
  Pose { turn, at: shoulder - turn.rotate(shoulder) }
}
