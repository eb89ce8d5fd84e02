// Puts a garment on. It starts out sewn and pinned, with the cloth beside each seam and pin
// stretched across whatever gap the placements left, and is then let shrink slowly onto the body.
// So even a garment that's far too small closes around the outside. Before that, its pieces are
// unrolled if they overlap, and leveled with its pins. Any close-fitting part is smoothed down
// last.

import ../body/motion { Pose }
import ../cutting/mesh { Mesh }
import ../inputs/pattern { Pattern, Placement }
import ../inputs/units { Flat, Point }
import ./cloth { Air, Cloth }
import ./leveling { leveled }
import ./smoothing { close_fitting_nodes, smooth_down }
import ./stage { Stage }
import ./unrolling { unrolled }

// Without weight, a piece stays on its own side of the body until it's been drawn in.
const dressing_air = Air { gravity: 0.0, extra_drag: 40.0, speed_limit: 1.5 }

// The seconds that it's given for each meter that a node starts from its piece.
const time_per_meter = 2.0

// `gives` has one for each triangle.
pub fn dress(stage: Stage, mesh: Mesh, pattern: Pattern, gives: [F64], poses: [Pose]) -> Cloth {
  claim stage.mannequin.holds(result.positions, poses)

  placements = leveled(unrolled(pattern), mesh, stage.mannequin)
  placed = mesh.vertices.map(vertex => placements[vertex.piece].place(vertex.spot))
  var positions = sew(mesh, placements, placed)
  for node, anchor in stage.mannequin.anchors { positions[node] = anchor.posed(poses) }

  var widest_gap = 0.0
  for i, vertex in mesh.vertices {
    widest_gap = max(widest_gap, (positions[vertex.node] - placed[i]).length())
  }

  var cloth = Cloth(positions)
  drawing_in = Stage { ..stage, standoff: :clear_but_at_pins }
  drawing_in.advance(edit cloth, poses, poses, time_per_meter * widest_gap + 0.1, dressing_air)
  is_close_fitting = close_fitting_nodes(stage, cloth, gives)
  if is_close_fitting.has(true) {
    smooth_down(edit cloth, stage, is_close_fitting, poses)
  } else {
    stage.advance(edit cloth, poses, poses, 0.1, dressing_air)
  }

  cloth.stop()
  cloth
}

// Returns a position for each node. A seam's nodes go where its edges would meet if they went on
// around a curve, because the straight way from a front piece to a back one is through the body.
fn sew(mesh: Mesh, placements: [Placement], placed: [Point]) -> List<Point> {
  var sharers = List.filled(mesh.node_count, List<Size>())
  for i, vertex in mesh.vertices { sharers[vertex.node].push(i) }

  // A side that's inside a piece is met once in each direction, so only the seams' sides remain.
  var outwards = List.filled(mesh.vertices.size, Flat.zero())
  for triangle in mesh.triangles {
    for k in 0..3 {
      (from, to) = (triangle[k], triangle[(k + 1) % 3])
      (a, b) = (mesh.vertices[from], mesh.vertices[to])
      if sharers[a.node].size == 1 or sharers[b.node].size == 1 { continue }

      outwards[from] += (a.spot - b.spot).perpendicular()
      outwards[to] += (a.spot - b.spot).perpendicular()
    }
  }

  sharers.map(vertices => {
    share = 1.0 / F64(vertices.size)
    var middle = Point.zero(), heading = Point.zero()
    for i in vertices {
      vertex = mesh.vertices[i]
      beyond = vertex.spot + outwards[i].normalize_or_zero() * 1e-4
      middle += placed[i] * share
      heading += (placements[vertex.piece].place(beyond) - placed[i]).normalize_or_zero() * share
    }

    middle + heading * vertices.sum(i => (placed[i] - middle).length() * share)
  })
}
