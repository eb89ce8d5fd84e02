// Judges a garment where it was placed or pinned, and not where its weight has dragged it.
//
// Easing only lets cloth back by about a centimeter. A waistband that has slid onto the hips, or a
// strap that has stretched, is further off than that. So a part that has been dragged is judged on
// a copy that never had any weight, which starts as it was put on and is taken to the body's pose.
// That copy rides up a lifted leg too easily, so a limb's pull is still judged on the cloth itself.

import graph { UnionFind }
import ../body/motion { Pose, body_move }
import ../cloth/cloth { Air, Cloth }
import ../cloth/dressing { Dressing }
import ../cloth/stage { Stage }
import ../cloth/weave { Weave }
import ../inputs/units { Point, up }
import ./easing { eased_positions, is_held_by }

// Cloth or a limb has to be this many meters out of place to count as having moved.
const least_move = 0.01

// Cloth that bears a load has used this much of its give, though it may only be tight beside a pin.
const loaded = 0.5

// The copy's limbs move at this many meters per second, and it gets this many seconds more.
const posing_speed = 0.5
const posing_time = 0.5
const posing_air = Air { gravity: 0.0, extra_drag: 10.0 }

// Cloth that has been dragged, and the copy that it's judged on. `weightless` has a position for
// every node, and `belongs_at` has just the nodes that were dragged.
pub data Dragged { weightless: List<Point>, belongs_at: Map<Size, Point> }

// Looks at the parts that were put on in `dressing`, and returns none if their weight makes no
// difference to their fit. `eased` is from `eased_positions`.
pub fn Dragged.find(
  dressing: Dressing,
  stage: Stage,
  cloth: Cloth,
  eased: [Point],
  poses: [Pose],
  gives: [F64],
) -> Dragged? {
  claim if result is some(dragged) { stage.mannequin.holds(dragged.weightless, poses) }
  claim if stage.weave.is_within(gives, eased)
      and stage.weave.is_within(gives, dressing.positions) {
    result is none
  }

  movers = movers_of(dressing, stage, cloth, eased, poses, gives)
  gauge = Gauge { weave: stage.weave, gives, movers }
  strained = gauge.parts_tight_from_weight(eased)

  // The copy is slow to make, so the cloth as it was put on is tried first.
  if strained.is_empty() and gauge.parts_that_slid_off(dressing.positions).is_empty() {
    return none
  }

  weightless = eased_positions(stage, posed_copy(stage, dressing, poses), poses, gives)
  parts = Set.of(strained + gauge.parts_that_slid_off(weightless))

  var belongs_at = Map<Size, Point>()
  for node, part in stage.weave.parts {
    if not parts.has(part) or movers[node] == :limb { continue }

    // Smoothing may have taken it a little lower than it was placed.
    smoothed_by = max(0.0, dressing.placed[node].y - dressing.positions[node].y)
    belongs_at[node] = weightless[node] + up * smoothed_by
  }

  Dragged { weightless, belongs_at }
}

// What has moved a node from where it was put on: a limb's pull, or else the cloth's weight.
type Mover = limb | weight | nothing

fn movers_of(
  dressing: Dressing,
  stage: Stage,
  cloth: Cloth,
  eased: [Point],
  poses: [Pose],
  gives: [F64],
) -> List<Mover> {
  drifts = drifts_from(dressing, stage, cloth, poses)
  is_pulled = pulled_nodes(stage, cloth, eased, drifts, poses, gives)
  List.filled_by(eased.size, node => {
    if is_pulled[node] { :limb } else if drifts[node] == :dropped { :weight } else { :nothing }
  })
}

// Tells which parts have been dragged. `gives` is by triangle, and `movers` by node.
type Gauge { weave: read Weave, gives: [F64], movers: [Mover] }

// Returns the parts that are tight where no limb pulls them, and whose fallen cloth bears a load.
fn Gauge.parts_tight_from_weight(self, eased: [Point]) -> List<Size> {
  tight = @parts_past(1.0, eased, moved_by: [:weight, :nothing])
  bearing_weight = @parts_past(loaded, eased, moved_by: [:weight])
  bearing_weight.filter(part => tight.has(part))
}

// Returns the parts whose weight has taken them off a place where they're tight. `undragged` is the
// cloth without that weight.
fn Gauge.parts_that_slid_off(self, undragged: [Point]) -> List<Size> {
  @parts_past(1.0, undragged, moved_by: [:weight])
}

// Returns the parts in which a triangle has used more than `share` of its give, and has a corner
// with one of these movers.
fn Gauge.parts_past(self, share: F64, positions: [Point], moved_by: [Mover]) -> List<Size> {
  claim if share == 1.0 and @weave.is_within(@gives, positions) { result.is_empty() }

  var parts = List<Size>()
  for index, patch in @weave.patches {
    if patch.stretch(positions) / @gives[index] > share
        and patch.nodes.any(node => moved_by.has(@movers[node])) {
      _ = parts.push_unique(@weave.parts[patch.nodes[0]])
    }
  }

  parts
}

// Which way a node has gone on the body, since it was put on.
type Drift = dropped | stayed | raised

// To have dropped, a node has to be lower than it was placed too, and lower than the capsule that
// it was nearest to has taken it. The nodes of other parts count as having stayed.
fn drifts_from(dressing: Dressing, stage: Stage, cloth: Cloth, poses: [Pose]) -> List<Drift> {
  body = stage.mannequin.posed(dressing.poses)
  carry = body_move(stage.mannequin.capsules, dressing.poses, poses)
  List.filled_by(dressing.positions.size, node => {
    if not dressing.parts.has(stage.weave.parts[node]) { return :stayed }

    (was, height) = (dressing.positions[node], cloth.positions[node].y)
    if height > carry.transform_point(was).y + least_move { return :raised }

    low = Point { ..was, y: min(was.y, dressing.placed[node].y) }
    nearest = body.find_min_by(capsule => capsule.clearance(was))
    swing = nearest.map(i => poses[i].times(dressing.poses[i].inverse())) else carry
    lowest = min(carry.transform_point(low).y, swing.transform_point(low).y)
    if height < lowest - least_move { :dropped } else { :stayed }
  })
}

// Returns whether each node is pulled by a limb. That's so of a region of loaded cloth that's held
// by two capsules which have moved apart, if some of it has been raised. A waistband that has slid
// down onto a lifted thigh hasn't.
fn pulled_nodes(
  stage: Stage,
  cloth: Cloth,
  eased: [Point],
  drifts: [Drift],
  poses: [Pose],
  gives: [F64],
) -> List<Bool> {
  var joined = UnionFind()
  for index, patch in stage.weave.patches {
    if patch.stretch(eased) > loaded * gives[index] {
      _ = joined.union(patch.nodes[0], patch.nodes[1])
      _ = joined.union(patch.nodes[0], patch.nodes[2])
    }
  }

  (regions, body) = (joined.labels(eased.size), stage.mannequin.posed(poses))
  var first_holders = Map<Size, Pose>(), parted = Set<Size>(), raised = Set<Size>()
  for node, position in cloth.positions {
    if drifts[node] == :raised { _ = raised.add(regions[node]) }

    for index, capsule in body {
      if not is_held_by(stage, cloth, node, index, capsule) { continue }

      other = first_holders.get_or_insert(regions[node], poses[index])
      with_other = other.times(poses[index].inverse()).transform_point(position)
      if (with_other - position).length() > least_move { _ = parted.add(regions[node]) }
    }
  }

  regions.map(region => parted.has(region) and raised.has(region))
}

// Returns the cloth as it was put on, once the body has carried it and the limbs have moved it.
fn posed_copy(stage: Stage, dressing: Dressing, poses: [Pose]) -> Cloth {
  claim stage.mannequin.holds(result.positions, poses)

  carry = body_move(stage.mannequin.capsules, dressing.poses, poses)
  var cloth = Cloth(dressing.positions.map(position => carry.transform_point(position)))
  from = dressing.poses.map(pose => carry.times(pose))
  seconds = stage.travel(from, poses) / posing_speed + posing_time
  stage.advance(edit cloth, from, poses, seconds, posing_air)
  cloth
}
