// Puts a garment on. It starts out sewn and pinned, with the cloth beside each seam and pin
// stretched across whatever gap the placements left, and is then let shrink slowly onto the body.
// So even a garment that's far too small closes around the outside. Before that, its pieces are
// unrolled if they overlap, and leveled with its pins. Any close-fitting part is smoothed down
// last.

import ../body/motion { Pose }
import ../cutting/mesh { Mesh }
import ../inputs/pattern { Pattern }
import ./cloth { Air, Cloth }
import ./leveling { leveled }
import ./sewing { sew }
import ./smoothing { close_fitting_nodes, smooth_down }
import ./stage { Stage }
import ./unrolling { unrolled }

// Without weight, a piece stays on its own side of the body until it's been drawn in.
const dressing_air = Air { gravity: 0.0, extra_drag: 40.0, speed_limit: 1.5 }

// The seconds that it's given for each meter that a node starts from its piece.
const time_per_meter = 2.0

// `gives` has one for each triangle.
pub fn dress(stage: Stage, mesh: Mesh, pattern: Pattern, gives: [F64], poses: [Pose]) -> Cloth {
  claim stage.mannequin.holds(result.positions, poses)

  placements = leveled(unrolled(pattern), mesh, stage.mannequin, stage.weave.parts)
  placed = mesh.vertices.map(vertex => placements[vertex.piece].place(vertex.spot))
  var positions = sew(mesh, placements, placed, stage.mannequin.posed(poses))
  for node, anchor in stage.mannequin.anchors { positions[node] = anchor.posed(poses) }

  var widest_gap = 0.0
  for i, vertex in mesh.vertices {
    widest_gap = max(widest_gap, (positions[vertex.node] - placed[i]).length())
  }

  var cloth = Cloth(positions)
  drawing_in = Stage { ..stage, standoff: :dressing }
  drawing_in.advance(edit cloth, poses, poses, time_per_meter * widest_gap + 0.1, dressing_air)
  is_close_fitting = close_fitting_nodes(stage, cloth, gives)
  if is_close_fitting.has(true) {
    smooth_down(edit cloth, stage, is_close_fitting, poses)
  } else {
    stage.advance(edit cloth, poses, poses, 0.1, dressing_air)
  }

  cloth.stop()
  cloth
}
