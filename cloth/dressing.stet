// Puts a garment on. It starts out sewn and pinned, with the cloth beside each seam and pin
// stretched across whatever gap the placements left, and is then let shrink slowly onto the body.
// So even a garment that's far too small closes around the outside. Before that, its pieces are
// unrolled if they overlap, and brought to the height of its pins. Any close-fitting part is
// smoothed down last. A limb that's in the way is held out for all of that, and is then lowered.

import ../body/capsule { Capsule }
import ../body/motion { Pose }
import ../cutting/mesh { Mesh }
import ../inputs/pattern { Pattern, Placement }
import ../inputs/units { Point }
import ./cloth { Air, Cloth }
import ./heights { brought_to_pins }
import ./lifting { Lift, lifts_by_part }
import ./sewing { sew }
import ./smoothing { close_fitting_nodes, smooth_down }
import ./stage { Stage }
import ./toppling { topple }
import ./unrolling { unrolled }

// Without weight, a piece stays on its own side of the body until it's been drawn in.
const dressing_air = Air { gravity: 0.0, extra_drag: 40.0, speed_limit: 1.5 }

// The seconds that it's given for each meter that a node starts from its piece.
const time_per_meter = 2.0

// The seconds in which limbs that were held out are lowered. The cloth falls ahead of them.
const lowering_time = 1.0

// Where some parts were placed, where they were once they'd been put on and before their weight had
// moved them, and how the mannequin was posed for that. The other parts' nodes don't count.
pub data Dressing {
  parts: Set<Size>,
  placed: List<Point>,
  positions: List<Point>,
  poses: List<Pose>,
}

// Returns the cloth, and how each of its parts was put on. `gives` has one for each triangle.
pub fn dress(
  stage: Stage,
  mesh: Mesh,
  pattern: Pattern,
  gives: [F64],
  poses: [Pose],
) -> (Cloth, List<Dressing>) {
  claim stage.mannequin.holds(result.0.positions, poses)

  held = unrolled(pattern)
  unlifted = Start.find(stage, mesh, held, poses, Lift())
  lifts = lifts_by_part(stage, unlifted.positions, stage.mannequin.posed(poses))

  var cloth = Cloth(unlifted.positions), dressings = List<Dressing>()
  for (parts, lift) in batches(stage.weave.parts, lifts) {
    start = if lift.is_empty() { copy unlifted } else { Start.find(stage, mesh, held, poses, lift) }
    var worn = start.put_on(stage, mesh, gives)
    dressings.push(Dressing {
      parts,
      placed: start.positions,
      positions: worn.positions,
      poses: start.poses,
    })

    if lift.is_empty() {
      cloth = worn
    } else {
      stage.advance(edit worn, start.poses, poses, lowering_time, Air {})
      for node, position in worn.positions {
        if parts.has(stage.weave.parts[node]) { cloth.put(node, position, Point.zero()) }
      }
    }
  }

  (cloth, dressings)
}

// Returns the parts that are put on together, with the limbs to hold out for them. Any that need no
// lift come first. The rest go one at a time, since a limb that's in one's way may wear another.
fn batches(parts: [Size], lifts: Map<Size, Lift>) -> List<(Set<Size>, Lift)> {
  unhindered = Set.of(parts.filter(part => not lifts.has(part)))
  var all = lifts.map((part, lift) => (Set.of([part]), lift))
  if not unhindered.is_empty() { all.insert(0, (unhindered, Lift())) }
  all
}

// Where the nodes start out, how the mannequin is posed for that, and the furthest that a node is
// from where its piece is held.
type Start { positions: List<Point>, poses: List<Pose>, widest_gap: F64 }

// The pieces and the seams stop short of the capsules that aren't lifted.
fn Start.find(stage: Stage, mesh: Mesh, held: [Placement], given: [Pose], lift: Lift) -> Start {
  claim stage.mannequin.holds(result.positions, result.poses)
  claim if lift.is_empty() { identical(result.poses, given) }

  poses = List.filled_by(given.size, i => lift.get(i)?.times(given[i]) else given[i])
  var body = List<Capsule>()
  for i, capsule in stage.mannequin.posed(given) {
    if not lift.has(i) { body.push(capsule) }
  }

  placements = brought_to_pins(held, mesh, stage.mannequin, stage.weave.parts, body)
  placed = mesh.vertices.map(vertex => placements[vertex.piece].place(vertex.spot))
  var positions = sew(mesh, placements, placed, body)
  for node, anchor in stage.mannequin.anchors { positions[node] = anchor.posed(poses) }

  var widest_gap = 0.0
  for i, vertex in mesh.vertices {
    widest_gap = max(widest_gap, (positions[vertex.node] - placed[i]).length())
  }

  Start { positions, poses, widest_gap }
}

fn Start.put_on(self, stage: Stage, mesh: Mesh, gives: [F64]) -> Cloth {
  claim stage.mannequin.holds(result.positions, @poses)

  var cloth = Cloth(@positions)
  drawing_in = Stage { ..stage, standoff: :dressing }
  drawing_in.advance(edit cloth, @poses, @poses, time_per_meter * @widest_gap + 0.1, dressing_air)
  is_close_fitting = close_fitting_nodes(stage, cloth, gives)
  if is_close_fitting.has(true) {
    smooth_down(edit cloth, stage, is_close_fitting, @poses)
  } else {
    stage.advance(edit cloth, @poses, @poses, 0.1, dressing_air)
  }

  cloth.stop()
  topple(edit cloth, mesh)
  cloth
}
