// Judges a garment where it was placed or pinned, and not where its weight has dragged it.
//
// Easing only lets cloth back by about a centimeter. A waistband that has slid onto the hips, or a
// strap that has stretched, is further off than that. So a part that has been dragged is judged on
// a copy that never had any weight, which starts as it was put on and is taken to the body's pose.
// That copy rides up a lifted leg too easily, so a limb's pull is still judged on the cloth itself.

import graph { UnionFind }
import ../body/motion { Pose, body_move }
import ../cloth/cloth { Air, Cloth }
import ../cloth/dressing { PutOn }
import ../cloth/stage { Stage }
import ../cloth/weave { Weave }
import ../inputs/units { Point, up }
import ./easing { eased_positions, is_held_by }

// Cloth or a limb has to be this many meters out of place to count as having moved.
const least_move = 0.01

// Cloth that bears a load has used this much of its give, though it may only be tight beside a pin.
const loaded = 0.5

// The copy's limbs move at this many meters per second, and it gets this many seconds more.
const posing_speed = 0.5
const posing_time = 0.5
const posing_air = Air { gravity: 0.0, extra_drag: 10.0 }

// These are by node. `worn` is where it's shown, or if it's dragged, where it belongs. `weightless`
// only counts for the nodes that are dragged.
pub data Fit {
  worn: List<Point>,
  eased: List<Point>,
  weightless: List<Point>,
  is_dragged: List<Bool>,
}

// `gives` has one for each triangle.
pub fn Fit.find(stage: Stage, cloth: Cloth, put_on: [PutOn], poses: [Pose], gives: [F64]) -> Fit {
  claim if stage.mannequin.holds(cloth.positions, poses) {
    stage.mannequin.holds(result.eased, poses) and stage.mannequin.holds(result.weightless, poses)
  }

  claim if stage.weave.is_within(gives, cloth.positions)
      and every start in put_on { stage.weave.is_within(gives, start.positions) } {
    identical(result.eased, cloth.positions) and identical(result.weightless, cloth.positions)
  }

  (weave, eased) = (stage.weave, eased_positions(stage, cloth, poses, gives))
  var fit = Fit {
    worn: cloth.positions,
    eased,
    weightless: eased,
    is_dragged: eased.map(_ => false),
  }

  for start in put_on {
    drifts = drifts_from(start, stage, cloth, poses)
    is_pulled = pulled_nodes(stage, cloth, eased, drifts, poses, gives)
    hangs = List.filled_by(eased.size, node => drifts[node] == :dropped and not is_pulled[node])
    tight = parts_past(weave, eased, gives, 1.0, is_pulled.map(pulled => not pulled))

    // A part may be tight from bearing its weight, or may have slid off a place where it's tight.
    strained = parts_past(weave, eased, gives, loaded, hangs).filter(part => tight.has(part))
    if strained.is_empty() and parts_past(weave, start.positions, gives, 1.0, hangs).is_empty() {
      continue
    }

    weightless = eased_positions(stage, posed_copy(stage, start, poses), poses, gives)
    dragged = Set.of(strained + parts_past(weave, weightless, gives, 1.0, hangs))
    for node, part in weave.parts {
      if not dragged.has(part) { continue }

      fit.weightless[node] = weightless[node]
      if is_pulled[node] { continue }

      // Smoothing may have taken it a little lower than it was placed.
      smoothed_by = max(0.0, start.placed[node].y - start.positions[node].y)
      fit.worn[node] = weightless[node] + up * smoothed_by
      fit.is_dragged[node] = true
    }
  }

  fit
}

// Returns how much each triangle is stretched where it's judged.
pub fn Fit.stretches(self, weave: Weave) -> List<F64> {
  claim result.size == weave.patches.size
  claim every index, patch in weave.patches {
    identical(result[index], patch.stretch(@eased))
      or identical(result[index], patch.stretch(@weightless))
  }

  weave.patches.map(patch => {
    is_dragged = patch.nodes.any(node => @is_dragged[node])
    if is_dragged { patch.stretch(@weightless) } else { patch.stretch(@eased) }
  })
}

// Returns the parts in which a triangle with a chosen node has used more than `share` of its give.
fn parts_past(
  weave: Weave,
  positions: [Point],
  gives: [F64],
  share: F64,
  is_chosen: [Bool],
) -> List<Size> {
  claim if share == 1.0 and weave.is_within(gives, positions) { result.is_empty() }

  var parts = List<Size>()
  for index, patch in weave.patches {
    if patch.stretch(positions) / gives[index] > share
        and patch.nodes.any(node => is_chosen[node]) {
      _ = parts.push_unique(weave.parts[patch.nodes[0]])
    }
  }

  parts
}

// Which way a node has gone on the body, since it was put on.
type Drift = dropped | stayed | raised

// To have dropped, a node has to be lower than it was placed too, and lower than the capsule that
// it was nearest to has taken it. The nodes of other parts count as having stayed.
fn drifts_from(start: PutOn, stage: Stage, cloth: Cloth, poses: [Pose]) -> List<Drift> {
  body = stage.mannequin.posed(start.poses)
  carry = body_move(stage.mannequin.capsules, start.poses, poses)
  List.filled_by(start.positions.size, node => {
    if not start.parts.has(stage.weave.parts[node]) { return :stayed }

    (was, height) = (start.positions[node], cloth.positions[node].y)
    if height > carry.transform_point(was).y + least_move { return :raised }

    low = Point { ..was, y: min(was.y, start.placed[node].y) }
    nearest = body.find_min_by(capsule => capsule.clearance(was))
    swing = nearest.map(i => poses[i].times(start.poses[i].inverse())) else carry
    lowest = min(carry.transform_point(low).y, swing.transform_point(low).y)
    if height < lowest - least_move { :dropped } else { :stayed }
  })
}

// Returns whether each node is pulled by a limb. That's so of a region of loaded cloth that's held
// by two capsules which have moved apart, if some of it has been raised. A waistband that has slid
// down onto a lifted thigh hasn't.
fn pulled_nodes(
  stage: Stage,
  cloth: Cloth,
  eased: [Point],
  drifts: [Drift],
  poses: [Pose],
  gives: [F64],
) -> List<Bool> {
  var joined = UnionFind()
  for index, patch in stage.weave.patches {
    if patch.stretch(eased) > loaded * gives[index] {
      _ = joined.union(patch.nodes[0], patch.nodes[1])
      _ = joined.union(patch.nodes[0], patch.nodes[2])
    }
  }

  (regions, body) = (joined.labels(eased.size), stage.mannequin.posed(poses))
  var first_holders = Map<Size, Pose>(), parted = Set<Size>(), raised = Set<Size>()
  for node, position in cloth.positions {
    if drifts[node] == :raised { _ = raised.add(regions[node]) }

    for index, capsule in body {
      if not is_held_by(stage, cloth, node, index, capsule) { continue }

      other = first_holders.get_or_insert(regions[node], poses[index])
      with_other = other.times(poses[index].inverse()).transform_point(position)
      if (with_other - position).length() > least_move { _ = parted.add(regions[node]) }
    }
  }

  regions.map(region => parted.has(region) and raised.has(region))
}

// Returns the cloth as it was put on, once the body has carried it and the limbs have moved it.
fn posed_copy(stage: Stage, start: PutOn, poses: [Pose]) -> Cloth {
  claim stage.mannequin.holds(result.positions, poses)

  carry = body_move(stage.mannequin.capsules, start.poses, poses)
  var cloth = Cloth(start.positions.map(position => carry.transform_point(position)))
  from = start.poses.map(pose => carry.times(pose))
  seconds = stage.travel(from, poses) / posing_speed + posing_time
  stage.advance(edit cloth, from, poses, seconds, posing_air)
  cloth
}
