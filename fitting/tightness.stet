// Finds the places where a garment is too tight.
//
// Stretch is measured against the flat pattern. Seams can't open and cloth can't sink into the
// body, so whatever the pattern lacks has to show up as stretch.

import graph { UnionFind }
import ../body/capsule { Capsule }
import ../body/motion { Pose }
import ../cloth/cloth { Air, Cloth }
import ../cloth/contact { Standoff }
import ../cloth/gliding { Gliding }
import ../cloth/grip { Grip }
import ../cloth/lengthwise { Lengthwise }
import ../cloth/stage { Stage }
import ../cutting/mesh { Mesh }
import ../inputs/units { Flat, Point, finest_detail, up }

// A connected part of one piece that's stretched further than its fabric gives.
pub data TightPlace {
  piece: Size,

  // The most that it's stretched, as a fraction of the length that was cut.
  stretch: F64,

  // Where that is, on the flat piece and in the room, and the capsule that's nearest, if the
  // mannequin has any. For cloth that its weight has dragged, that's the nearest to where it was
  // worn.
  spot: Flat,
  at: Point,
  capsule: Size?,

  // How far it reaches, as heights above the floor.
  lowest: F64,
  highest: F64,

  // All of it, as positions in the shape's `triangles`.
  triangles: List<Size>,
}

// Cloth also stretches under its own weight, when it's swung, and where gathers push on it. None of
// that is a fault of the cut. So the fit is judged on a limp, weightless copy, which is given a
// moment to let such stretch go.
const easing_air = Air { gravity: 0.0, extra_drag: 10.0, speed_limit: 1.0 }
const easing_time = 0.15

// In its first moment it can slide about a centimeter over the body. That frees what its weight had
// wedged there, but doesn't let a skirt that's too small escape by riding up.
const easing_grip = Grip { friction: 0.0, max_slip: 0.07 }

// After that, cloth that can glide doesn't slip. Each further centimeter could halve the stretch of
// a flared skirt, and so earn it another moment, until it fitted.
const no_slip = Grip { friction: 0.0, max_slip: 0.0 }

// A speed limit would all but stop very taut cloth from gliding, so it's slowed by drag instead.
const gliding_air = Air { gravity: 0.0, extra_drag: 100.0 }

// Returns where the cloth would be without the stretch that neither the body nor the pins force on
// it. The easing stops once nothing is tight, so some stretch that's within the give may be left.
pub fn eased_positions(stage: Stage, cloth: Cloth, poses: [Pose], gives: [F64]) -> List<Point> {
  claim if stage.mannequin.holds(cloth.positions, poses) { stage.mannequin.holds(result, poses) }
  claim if stage.weave.is_within(gives, cloth.positions) { identical(result, cloth.positions) }

  weave = stage.weave.limp(easing_grip)
  prove if stage.weave.is_within(gives, cloth.positions) { weave.is_within(gives, cloth.positions) }
  body = stage.mannequin.posed(poses)
  upwards = standing_upwards(stage, cloth, poses)
  is_standing = upwards.map(upward => upward is not none)
  standoff = Standoff.true_length(Lengthwise.find(weave, cloth.positions, body, upwards).ways)
  var trial = Stage { weave, mannequin: stage.mannequin, standoff }
  var eased = Cloth(cloth.positions), before = List.filled(cloth.positions.size, F64.infinity())
  var worst = weave.most_give_used(eased.positions, gives)

  // A great weight takes a few moments, but loses most of its stretch in each. A bad cut doesn't.
  loop {
    invariant if stage.weave.is_within(gives, cloth.positions) {
      identical(eased.positions, cloth.positions) and every used in worst { used <= 1.0 }
    }

    needs_more = List.filled_by(worst.size, node => 1.0 < worst[node] < before[node] / 2.0)
    if not needs_more.has(true) { break }

    ease(edit eased, needs_more, trial, poses, easing_air)
    (before, worst) = (worst, weave.most_give_used(eased.positions, gives))
    ways = Lengthwise.find(weave, eased.positions, body, upwards).ways
    can_glide = List.filled_by(ways.size, node => is_standing[node] and ways[node] is not none)
    trial.weave = weave.gripping(can_glide, no_slip)
  }

  // Cloth that's too small may be pulling on some that has room, as when it has slipped under the
  // knees. Gliding lets that go. But on a limb that's lifted, such a pull is one to report.
  needs_glide = List.filled_by(worst.size, node => worst[node] > 1.0 and is_standing[node])
  if needs_glide.has(true) {
    trial.weave = weave.limp(no_slip)
    lengthwise = Lengthwise.find(weave, eased.positions, body, upwards)
    trial.gliding = Gliding(lengthwise.ways, weave, stage.mannequin, :both)
    eased.stop()
    ease(edit eased, needs_glide, trial, poses, gliding_air)
  }

  eased.positions
}

// Gives a moment to just the nodes that need it. Any other part is put back, so that it's judged
// as it would be alone.
fn ease(edit cloth: Cloth, needs_it: [Bool], trial: Stage, poses: [Pose], air: Air) {
  claim if trial.mannequin.holds(old cloth.positions, poses) {
    trial.mannequin.holds(cloth.positions, poses)
  }

  start = copy cloth.positions
  trial.advance(edit cloth, poses, poses, easing_time, air)
  for node, position in start {
    if not needs_it[node] { cloth.put(node, position, Point.zero()) }
  }
}

// A part is *standing* if the capsules that it touches or is pinned to all lean alike, however
// each is turned about its own upward. Returns that upward for each node, or none if its part
// isn't standing.
fn standing_upwards(stage: Stage, cloth: Cloth, poses: [Pose]) -> List<Point?> {
  parts = stage.weave.parts
  var upwards = List.filled(parts.size, List<Point>())
  for index, capsule in stage.mannequin.posed(poses) {
    upward = poses[index].turn.rotate(up)
    for node, part in parts {
      if is_held_by(stage, cloth, node, index, capsule) { upwards[part].push_unique(upward) }
    }
  }

  parts.map(part => shared_way(upwards[part]))
}

// Whether a node touches a capsule, or is pinned to it. `posed` is where that capsule is now.
pub fn is_held_by(stage: Stage, cloth: Cloth, node: Size, capsule: Size, posed: Capsule) -> Bool {
  posed.clearance(cloth.positions[node]) < cloth.squared_standoffs[node].sqrt() + finest_detail
    or stage.mannequin.anchors.get(node)?.capsule == capsule
}

// Returns the first of some unit vectors, if the rest are within a degree or so of it.
fn shared_way(ways: [Point]) -> Point? {
  first = ways.first() else up
  if ways.all(way => way.dot(first) > 0.9998) { first } else { none }
}

// Whether each place has the stretch and the piece of its worst triangle, and the worst is first.
pub spec fn are_ranked(places: [TightPlace], mesh: Mesh, stretches: [F64]) -> Bool {
  (every i in 1..places.size { places[i - 1].stretch >= places[i].stretch })
    and every place in places {
      (every index in place.triangles {
        stretches.get(index) is some(stretch) and stretch <= place.stretch
      })
        and any index in place.triangles {
          stretches.get(index) == place.stretch
            and mesh.triangles.get(index) is some(triangle)
            and mesh.vertices.get(triangle[0])?.piece == place.piece
        }
    }
}

// `gives` and `stretches` have one for each triangle. The cloth is shown at `positions`, and its
// capsules are those that are nearest to `worn`. The worst comes first.
pub fn tight_places(
  mesh: Mesh,
  gives: [F64],
  stretches: [F64],
  positions: [Point],
  worn: [Point],
  body: [Capsule],
) -> List<TightPlace> {
  require gives.size == mesh.triangles.size, stretches.size == mesh.triangles.size

  // No triangle that's stretched past its give goes unreported, and no other is reported.
  claim every index in 0..mesh.triangles.size {
    (stretches[index] > gives[index]) == result.any(place => place.triangles.has(index))
  }

  claim are_ranked(result, mesh, stretches)
  claim if every index, stretch in stretches { stretch <= gives[index] } { result.is_empty() }

  var places = tight_groups(mesh, gives, stretches)
    .map(triangles => describe(triangles, mesh, stretches, positions, worn, body))

  places.sort_by(place => -place.stretch)
  places
}

// Returns the triangles that are tight, in groups that touch.
fn tight_groups(mesh: Mesh, gives: [F64], stretches: [F64]) -> List<List<Size>> {
  require gives.size == mesh.triangles.size, stretches.size == mesh.triangles.size

  claim every index in 0..mesh.triangles.size {
    (stretches[index] > gives[index]) == result.any(group => group.has(index))
  }

  tight = List
    .filled_by(mesh.triangles.size, index => Size(index))
    .filter(index => stretches[index] > gives[index])

  var touching = UnionFind()
  for index in tight {
    triangle = mesh.triangles[index]
    _ = touching.union(triangle[0], triangle[1])
    _ = touching.union(triangle[0], triangle[2])
  }

  labels = touching.labels(mesh.vertices.size)
  tight.group_by(index => labels[mesh.triangles[index][0]]).values()
}

fn describe(
  triangles: [Size],
  mesh: Mesh,
  stretches: [F64],
  positions: [Point],
  worn: [Point],
  body: [Capsule],
) -> TightPlace {
  claim result.triangles == triangles
  claim if triangles.all(index => not stretches[index].is_nan()) {
    every index in triangles { stretches[index] <= result.stretch }
  }

  worst = triangles.max_by(index => stretches[index]) else panic("no group is empty")
  (spots, nodes) = (mesh.spots_of(mesh.triangles[worst]), mesh.nodes_of(mesh.triangles[worst]))
  at = (positions[nodes[0]] + positions[nodes[1]] + positions[nodes[2]]) / 3.0
  worn_at = (worn[nodes[0]] + worn[nodes[1]] + worn[nodes[2]]) / 3.0

  var lowest = F64.infinity(), highest = -F64.infinity()
  for index in triangles {
    for node in mesh.nodes_of(mesh.triangles[index]) {
      (lowest, highest) = (min(lowest, positions[node].y), max(highest, positions[node].y))
    }
  }

  TightPlace {
    piece: mesh.piece_of(mesh.triangles[worst]),
    stretch: stretches[worst],
    spot: (spots[0] + spots[1] + spots[2]) / 3.0,
    at,
    capsule: body.find_min_by(capsule => capsule.clearance(worn_at)),
    lowest,
    highest,
    triangles,
  }
}
