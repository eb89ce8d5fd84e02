// Upsets cloth that's balanced on its edge. If a piece is exactly flat and upright, every force on
// it is in its own plane, so it would stand there however limp it is.

import ../cutting/mesh { Mesh }
import ../inputs/units { Point, finest_detail, up }
import ./cloth { Cloth }

// In meters per second. It moves cloth that isn't going to fall by a few millimeters.
const draft = 0.02

// Sets each such piece leaning toward its right side.
pub fn topple(edit cloth: Cloth, mesh: Mesh) {
  claim identical(cloth.positions, old cloth.positions)

  for _, triangles in mesh.triangles.group_by(triangle => mesh.piece_of(triangle)) {
    var sum = Point.zero(), nodes = Set<Size>()
    for triangle in triangles {
      corners = mesh.nodes_of(triangle).map(node => cloth.positions[node])
      sum += (corners[1] - corners[0]).cross(corners[2] - corners[0])
      nodes.extend(mesh.nodes_of(triangle))
    }

    facing = Point { ..sum, y: 0.0 }.normalize() else continue
    points = nodes.map(node => cloth.positions[node])
    (back, front) = extent(points, facing)
    (foot, top) = extent(points, up)
    if front - back > finest_detail or top - foot < finest_detail { continue }

    for node in nodes {
      cloth.fling(node, facing * (draft * (cloth.positions[node].y - foot) / (top - foot)))
    }
  }
}

// Returns the least and the most that the points reach along a unit vector.
fn extent(points: [Point], way: Point) -> (F64, F64) {
  var least = F64.infinity(), most = -F64.infinity()
  for point in points {
    (least, most) = (min(least, point.dot(way)), max(most, point.dot(way)))
  }

  (least, most)
}
