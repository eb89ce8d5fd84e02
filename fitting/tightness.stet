// Reports the places where a garment is too tight, from how much each triangle is stretched.

import graph { UnionFind }
import ../body/capsule { Capsule }
import ../cutting/mesh { Mesh }
import ../inputs/units { Flat, Point }

// A connected part of one piece that's stretched further than its fabric gives.
pub data TightPlace {
  piece: Size,

  // The most that it's stretched, as a fraction of the length that was cut.
  stretch: F64,

  // Where that is, on the flat piece and in the room, and the capsule that's nearest, if the
  // mannequin has any. For cloth that its weight has dragged, that's the nearest to where it was
  // worn.
  spot: Flat,
  at: Point,
  capsule: Size?,

  // How far it reaches, as heights above the floor.
  lowest: F64,
  highest: F64,

  // All of it, as positions in the shape's `triangles`.
  triangles: List<Size>,
}

// Whether each place has the stretch and the piece of its worst triangle, and the worst is first.
pub spec fn are_ranked(places: [TightPlace], mesh: Mesh, stretches: [F64]) -> Bool {
  (every i in 1..places.size { places[i - 1].stretch >= places[i].stretch })
    and every place in places {
      (every index in place.triangles {
        stretches.get(index) is some(stretch) and stretch <= place.stretch
      })
        and any index in place.triangles {
          stretches.get(index) == place.stretch
            and mesh.triangles.get(index) is some(triangle)
            and mesh.vertices.get(triangle[0])?.piece == place.piece
        }
    }
}

// `gives` and `stretches` have one for each triangle. The cloth is shown at `positions`, and its
// capsules are those that are nearest to `worn`. The worst comes first.
pub fn tight_places(
  mesh: Mesh,
  gives: [F64],
  stretches: [F64],
  positions: [Point],
  worn: [Point],
  body: [Capsule],
) -> List<TightPlace> {
  require gives.size == mesh.triangles.size, stretches.size == mesh.triangles.size

  // No triangle that's stretched past its give goes unreported, and no other is reported.
  claim every index in 0..mesh.triangles.size {
    (stretches[index] > gives[index]) == result.any(place => place.triangles.has(index))
  }

  claim are_ranked(result, mesh, stretches)
  claim if every index, stretch in stretches { stretch <= gives[index] } { result.is_empty() }

  var places = tight_groups(mesh, gives, stretches)
    .map(triangles => describe(triangles, mesh, stretches, positions, worn, body))

  places.sort_by(place => -place.stretch)
  places
}

// Returns the triangles that are tight, in groups that touch.
fn tight_groups(mesh: Mesh, gives: [F64], stretches: [F64]) -> List<List<Size>> {
  require gives.size == mesh.triangles.size, stretches.size == mesh.triangles.size

  claim every index in 0..mesh.triangles.size {
    (stretches[index] > gives[index]) == result.any(group => group.has(index))
  }

  tight = List
    .filled_by(mesh.triangles.size, index => Size(index))
    .filter(index => stretches[index] > gives[index])

  var touching = UnionFind()
  for index in tight {
    triangle = mesh.triangles[index]
    _ = touching.union(triangle[0], triangle[1])
    _ = touching.union(triangle[0], triangle[2])
  }

  labels = touching.labels(mesh.vertices.size)
  tight.group_by(index => labels[mesh.triangles[index][0]]).values()
}

fn describe(
  triangles: [Size],
  mesh: Mesh,
  stretches: [F64],
  positions: [Point],
  worn: [Point],
  body: [Capsule],
) -> TightPlace {
  claim result.triangles == triangles
  claim if triangles.all(index => not stretches[index].is_nan()) {
    every index in triangles { stretches[index] <= result.stretch }
  }

  worst = triangles.max_by(index => stretches[index]) else panic("no group is empty")
  (spots, nodes) = (mesh.spots_of(mesh.triangles[worst]), mesh.nodes_of(mesh.triangles[worst]))
  at = (positions[nodes[0]] + positions[nodes[1]] + positions[nodes[2]]) / 3.0
  worn_at = (worn[nodes[0]] + worn[nodes[1]] + worn[nodes[2]]) / 3.0

  var lowest = F64.infinity(), highest = -F64.infinity()
  for index in triangles {
    for node in mesh.nodes_of(mesh.triangles[index]) {
      (lowest, highest) = (min(lowest, positions[node].y), max(highest, positions[node].y))
    }
  }

  TightPlace {
    piece: mesh.piece_of(mesh.triangles[worst]),
    stretch: stretches[worst],
    spot: (spots[0] + spots[1] + spots[2]) / 3.0,
    at,
    capsule: body.find_min_by(capsule => capsule.clearance(worn_at)),
    lowest,
    highest,
    triangles,
  }
}
