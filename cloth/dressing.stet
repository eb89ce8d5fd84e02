// Puts a garment on. It starts out sewn and pinned, with the cloth beside each seam and pin
// stretched across whatever gap the placements left, and is then let shrink slowly onto the body.
// So even a garment that's far too small closes around the outside. Before that, its pieces are
// unrolled if they overlap, and brought to the height of its pins. Any close-fitting part is
// smoothed down last. A limb that's in the way is held out for all of that, and is then lowered.

import ../body/capsule { Capsule }
import ../body/motion { Pose }
import ../cutting/mesh { Mesh }
import ../inputs/pattern { Pattern, Placement }
import ../inputs/units { Point }
import ./cloth { Air, Cloth }
import ./heights { brought_to_pins }
import ./lifting { lifts_by_part }
import ./sewing { sew }
import ./smoothing { close_fitting_nodes, smooth_down }
import ./stage { Stage }
import ./toppling { topple }
import ./unrolling { unrolled }

// Without weight, a piece stays on its own side of the body until it's been drawn in.
const dressing_air = Air { gravity: 0.0, extra_drag: 40.0, speed_limit: 1.5 }

// The seconds that it's given for each meter that a node starts from its piece.
const time_per_meter = 2.0

// The seconds in which limbs that were held out are lowered. The cloth falls ahead of them.
const lowering_time = 1.0

// Where some parts were placed, where they were once they'd been put on and before their weight had
// moved them, and how the mannequin was posed for that. The other parts' nodes don't count.
pub data Dressing {
  parts: Set<Size>,
  placed: List<Point>,
  positions: List<Point>,
  poses: List<Pose>,
}

// Returns the cloth, and how each of its parts was put on. `gives` has one for each triangle.
pub fn dress(
  stage: Stage,
  mesh: Mesh,
  pattern: Pattern,
  gives: [F64],
  poses: [Pose],
) -> (Cloth, List<Dressing>) {
  claim stage.mannequin.holds(result.0.positions, poses)

  (held, body) = (unrolled(pattern), stage.mannequin.posed(poses))
  start = Start.find(stage, mesh, held, body, poses)
  lifts = lifts_by_part(stage, start.positions, body)

  var cloth = Cloth(start.positions), dressings = List<Dressing>()
  unhindered = Set.of(stage.weave.parts.filter(part => not lifts.has(part)))
  if not unhindered.is_empty() {
    cloth = start.put_on(stage, mesh, gives, poses)
    dressings.push(Dressing {
      parts: unhindered,
      placed: start.positions,
      positions: cloth.positions,
      poses,
    })
  }

  // Each part is put on by itself, since a limb that's in one's way may be wearing another.
  for part, lift in lifts {
    lifted = List.filled_by(poses.size, i => lift.get(i)?.times(poses[i]) else poses[i])
    others = List.filled_by(body.size, i => Size(i)).filter(i => not lift.has(i)).map(i => body[i])
    clear = Start.find(stage, mesh, held, others, lifted)
    var under = clear.put_on(stage, mesh, gives, lifted)
    dressings.push(Dressing {
      parts: Set.of([part]),
      placed: clear.positions,
      positions: under.positions,
      poses: lifted,
    })

    stage.advance(edit under, lifted, poses, lowering_time, Air {})
    for node, position in under.positions {
      if stage.weave.parts[node] == part { cloth.put(node, position, Point.zero()) }
    }
  }

  (cloth, dressings)
}

// Where the nodes start out, and the furthest that one is from where its piece is held.
type Start { positions: List<Point>, widest_gap: F64 }

// The pieces and the seams stop short of the capsules in `body`.
fn Start.find(
  stage: Stage,
  mesh: Mesh,
  held: [Placement],
  body: [Capsule],
  poses: [Pose],
) -> Start {
  claim stage.mannequin.holds(result.positions, poses)

  placements = brought_to_pins(held, mesh, stage.mannequin, stage.weave.parts, body)
  placed = mesh.vertices.map(vertex => placements[vertex.piece].place(vertex.spot))
  var positions = sew(mesh, placements, placed, body)
  for node, anchor in stage.mannequin.anchors { positions[node] = anchor.posed(poses) }

  var widest_gap = 0.0
  for i, vertex in mesh.vertices {
    widest_gap = max(widest_gap, (positions[vertex.node] - placed[i]).length())
  }

  Start { positions, widest_gap }
}

fn Start.put_on(self, stage: Stage, mesh: Mesh, gives: [F64], poses: [Pose]) -> Cloth {
  claim stage.mannequin.holds(result.positions, poses)

  var cloth = Cloth(@positions)
  drawing_in = Stage { ..stage, standoff: :dressing }
  drawing_in.advance(edit cloth, poses, poses, time_per_meter * @widest_gap + 0.1, dressing_air)
  is_close_fitting = close_fitting_nodes(stage, cloth, gives)
  if is_close_fitting.has(true) {
    smooth_down(edit cloth, stage, is_close_fitting, poses)
  } else {
    stage.advance(edit cloth, poses, poses, 0.1, dressing_air)
  }

  cloth.stop()
  topple(edit cloth, mesh)
  cloth
}
