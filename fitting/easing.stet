// Lets go of the stretch that neither the body nor the pins force on the cloth.
//
// Cloth also stretches under its own weight, when it's swung, and where gathers push on it. None of
// that is a fault of the cut. So a limp, weightless copy is eased, in two stages. It first relaxes,
// and what's still tight then glides along the body.

import ../body/capsule { Capsule }
import ../body/motion { Pose }
import ../cloth/cloth { Air, Cloth }
import ../cloth/contact { Standoff }
import ../cloth/gliding { Gliding }
import ../cloth/grip { Grip }
import ../cloth/lengthwise { Lengthwise }
import ../cloth/stage { Stage }
import ../inputs/units { Point, finest_detail, up }

// The copy is moved on by this many seconds at a time.
const moment = 0.15

const relaxing_air = Air { gravity: 0.0, extra_drag: 10.0, speed_limit: 1.0 }

// In its first moment it can slide about a centimeter over the body. That frees what its weight had
// wedged there, but doesn't let a skirt that's too small escape by riding up.
const first_grip = Grip { friction: 0.0, max_slip: 0.07 }

// After that, cloth that can glide doesn't slip. Each further centimeter could halve the stretch of
// a flared skirt, and so earn it another moment, until it fitted.
const no_slip = Grip { friction: 0.0, max_slip: 0.0 }

// A speed limit would all but stop very taut cloth from gliding, so it's slowed by drag instead.
const gliding_air = Air { gravity: 0.0, extra_drag: 100.0 }

// `gives` has one for each triangle. The easing stops once nothing is tight, so some stretch that's
// within the give may be left.
pub fn eased_positions(stage: Stage, cloth: Cloth, poses: [Pose], gives: [F64]) -> List<Point> {
  claim if stage.mannequin.holds(cloth.positions, poses) { stage.mannequin.holds(result, poses) }
  claim if stage.weave.is_within(gives, cloth.positions) { identical(result, cloth.positions) }

  is_tight = stage.weave.most_give_used(cloth.positions, gives).any(used => used > 1.0)
  if not is_tight { return cloth.positions }

  easing = Easing(stage, cloth, poses)
  var eased = Cloth(cloth.positions)
  easing.relax(edit eased, gives)
  easing.glide(edit eased, gives)
  eased.positions
}

// What both stages work from. `limp` is the stage for the first moment, and `upwards` is from
// `standing_upwards`.
type Easing { limp: Stage, poses: List<Pose>, upwards: List<Point?> }

fn Easing.new(stage: Stage, cloth: Cloth, poses: [Pose]) -> Easing {
  (weave, upwards) = (stage.weave.limp(first_grip), standing_upwards(stage, cloth, poses))
  ways = Lengthwise.find(weave, cloth.positions, stage.mannequin.posed(poses), upwards).ways
  limp = Stage { weave, mannequin: stage.mannequin, standoff: Standoff.true_length(ways) }
  Easing { limp, poses, upwards }
}

// A great weight takes a few moments, but loses most of its stretch in each. A bad cut doesn't. So
// a tight part gets another moment for as long as the last one halved its stretch.
fn Easing.relax(self, edit cloth: Cloth, gives: [F64]) {
  var before = List.filled(cloth.positions.size, F64.infinity()), has_slipped = false
  loop {
    used = @limp.weave.most_give_used(cloth.positions, gives)
    needs_more = List.filled_by(used.size, node => 1.0 < used[node] < before[node] / 2.0)
    if not needs_more.has(true) { return }

    stage = if has_slipped { @without_slipping(cloth) } else { @limp }
    give_moment(edit cloth, needs_more, stage, @poses, relaxing_air)
    (before, has_slipped) = (used, true)
  }
}

// Returns a stage on which the cloth that can glide doesn't slip.
fn Easing.without_slipping(self, cloth: Cloth) -> Stage {
  ways = @lengthwise_ways(cloth)
  can_glide = List.filled_by(ways.size, node => @is_standing(node) and ways[node] is not none)
  Stage { ..@limp, weave: @limp.weave.gripping(can_glide, no_slip) }
}

// Cloth that's too small may be pulling on some that has room, as when it has slipped under the
// knees. Gliding lets that go. But on a limb that's lifted, such a pull is one to report.
fn Easing.glide(self, edit cloth: Cloth, gives: [F64]) {
  used = @limp.weave.most_give_used(cloth.positions, gives)
  needs_glide = List.filled_by(used.size, node => used[node] > 1.0 and @is_standing(node))
  if not needs_glide.has(true) { return }

  gliding = Gliding(@lengthwise_ways(cloth), @limp.weave, @limp.mannequin, :both)
  stage = Stage { ..@limp, weave: @limp.weave.limp(no_slip), gliding }
  cloth.stop()
  give_moment(edit cloth, needs_glide, stage, @poses, gliding_air)
}

fn Easing.is_standing(self, node: Size) -> Bool { @upwards[node] is not none }

fn Easing.lengthwise_ways(self, cloth: Cloth) -> List<Point?> {
  Lengthwise.find(@limp.weave, cloth.positions, @limp.mannequin.posed(@poses), @upwards).ways
}

// Moves just the nodes that need it. Any other part is put back, so that it's judged as it would be
// alone.
fn give_moment(edit cloth: Cloth, needs_it: [Bool], stage: Stage, poses: [Pose], air: Air) {
  claim if stage.mannequin.holds(old cloth.positions, poses) {
    stage.mannequin.holds(cloth.positions, poses)
  }

  start = copy cloth.positions
  stage.advance(edit cloth, poses, poses, moment, air)
  for node, position in start {
    if not needs_it[node] { cloth.put(node, position, Point.zero()) }
  }
}

// A part is *standing* if the capsules that it touches or is pinned to all lean alike, however
// each is turned about its own upward. Returns that upward for each node, or none if its part
// isn't standing.
fn standing_upwards(stage: Stage, cloth: Cloth, poses: [Pose]) -> List<Point?> {
  parts = stage.weave.parts
  var upwards = List.filled(parts.size, List<Point>())
  for index, capsule in stage.mannequin.posed(poses) {
    upward = poses[index].turn.rotate(up)
    for node, part in parts {
      if is_held_by(stage, cloth, node, index, capsule) { upwards[part].push_unique(upward) }
    }
  }

  parts.map(part => shared_way(upwards[part]))
}

// Whether a node touches a capsule, or is pinned to it. `posed` is where that capsule is now.
pub fn is_held_by(stage: Stage, cloth: Cloth, node: Size, capsule: Size, posed: Capsule) -> Bool {
  posed.clearance(cloth.positions[node]) < cloth.squared_standoffs[node].sqrt() + finest_detail
    or stage.mannequin.anchors.get(node)?.capsule == capsule
}

// Returns the first of some unit vectors, if the rest are within a degree or so of it.
fn shared_way(ways: [Point]) -> Point? {
  first = ways.first() else up
  if ways.all(way => way.dot(first) > 0.9998) { first } else { none }
}
