// Tells whether cloth is caught on the body, though it isn't inside it.
//
// A node's standoff grows with its triangles. So where a gap is too narrow for it, it's pushed out
// of the gap, which stretches them and pushes it further. They end up strung through the gap, at
// many times their size. The fit check keeps nodes much closer to the body, so it lets that go.

import ../body/capsule { Capsule }
import ../body/motion { Pose }
import ../cloth/cloth { Cloth }
import ../cloth/contact { has_room }
import ../cloth/stage { Stage }
import ../cutting/mesh { Mesh }
import ../cutting/triangulation { Triangle }
import ../inputs/units { Point }
import ./easing { eased_positions }

// Cloth that's shown with no more stretch than this isn't caught, wherever it is.
const harmless_stretch = 0.15

// Cloth that's only too small is shown with less than this many times the stretch that the fit
// check finds, even where friction has gathered it.
const most_overstated = 3.0

// Whether some triangle is hooked on the body, and is stretched far more than the garment's cut
// accounts for. If one is hooked and stretched, this takes as long as a fit check.
pub fn is_caught(mesh: Mesh, stage: Stage, cloth: Cloth, poses: [Pose]) -> Bool {
  body = stage.mannequin.posed(poses)
  shown = mesh.triangles.map(triangle => side_stretch(mesh, triangle, cloth.positions))
  suspects = List.filled_by(shown.size, index => Size(index)).filter(index => {
    shown[index] > harmless_stretch and is_hooked(mesh.nodes_of(mesh.triangles[index]), cloth, body)
  })

  if suspects.is_empty() { return false }

  // The fabrics' own gives would leave a knit as it is.
  gives = List.filled(mesh.triangles.size, harmless_stretch / most_overstated)
  eased = stage.weave.stretches(eased_positions(stage, cloth, poses, gives))
  suspects.any(index => shown[index] > most_overstated * eased[index])
}

// Returns the most that a side of the triangle is longer than it was cut, as a fraction.
fn side_stretch(mesh: Mesh, triangle: Triangle, positions: [Point]) -> F64 {
  (nodes, spots) = (mesh.nodes_of(triangle), mesh.spots_of(triangle))
  var most = 0.0
  for (i, j) in [(0, 1), (1, 2), (2, 0)] {
    shown = (positions[nodes[i]] - positions[nodes[j]]).length()
    most = max(most, shown / (spots[i] - spots[j]).length() - 1.0)
  }

  most
}

// Whether a capsule goes through the triangle, or a side lies in a gap that's too narrow for its
// corners to follow.
fn is_hooked(nodes: Triangle, cloth: Cloth, body: [Capsule]) -> Bool {
  (a, b, c) = (cloth.positions[nodes[0]], cloth.positions[nodes[1]], cloth.positions[nodes[2]])
  if body.any(capsule => capsule.triangle_clearance(a, b, c) <= -capsule.radius) { return true }

  [a.mix(b, 0.5), b.mix(c, 0.5), c.mix(a, 0.5)].any(middle => {
    ways_out = body
      .filter(capsule => {
        nodes.any(node => not has_room(middle, cloth.squared_standoffs[node], capsule))
      })
      .map(capsule => capsule.offset_to(middle).normalize_or_zero())

    // Capsules that are less opposed than this make a crease, and not a gap.
    ways_out.any(way => ways_out.any(other => way.dot(other) < -0.5))
  })
}
