// The draped cloth and its hem, as the viewer gets them.

import ../body/capsule { Capsule }
import ../cutting/mesh { Mesh, Vertex }
import ../cutting/triangulation { Triangle }
import ../inputs/units { Flat, Point }

// Where a spot of a flat piece is in the room.
pub data ClothPoint { piece: Size, spot: Flat, at: Point }

// The triangles hold positions in `points`, and are counterclockwise from the cloth's right side.
// Each piece has its own points, so a seam has two at each place. Only `at` ever changes.
pub data Shape { points: List<ClothPoint>, triangles: List<Triangle> }

// The heights are above the floor. `points` runs along each of the hem's edges in turn.
pub data Hem { lowest: F64, highest: F64, points: List<ClothPoint> }

// Whether no part of any triangle is more than a millimeter inside a capsule.
pub spec fn Shape.is_clear_of(self, body: [Capsule]) -> Bool {
  every triangle in @triangles {
    @points.get(triangle[0]) is some(a)
      and @points.get(triangle[1]) is some(b)
      and @points.get(triangle[2]) is some(c)
      and every capsule in body { capsule.triangle_clearance(a.at, b.at, c.at) >= -0.001 }
  }
}

pub fn shape_of(mesh: Mesh, positions: [Point]) -> Shape {
  claim every i, vertex in mesh.vertices { identical(result.points[i].at, positions[vertex.node]) }

  Shape {
    points: mesh.vertices.map(vertex => locate(vertex, positions)),
    triangles: mesh.triangles,
  }
}

pub fn hem_of(mesh: Mesh, positions: [Point]) -> Hem? {
  claim (result is none) == mesh.hem.is_empty()
  claim if result is some(hem) { hem.points.size == mesh.hem.size }
  claim if result is some(hem) {
    every i, vertex in mesh.hem {
      if shape_of(mesh, positions) returns shape { identical(hem.points[i], shape.points[vertex]) }
    }
  }

  claim if result is some(hem) and hem.points.all(point => point.at.y.is_finite()) {
    hem.points.all(point => hem.lowest <= point.at.y <= hem.highest)
      and hem.points.any(point => point.at.y == hem.lowest)
      and hem.points.any(point => point.at.y == hem.highest)
  }

  points = mesh.hem.map(vertex => locate(mesh.vertices[vertex], positions))
  first = try points.first()

  var lowest = first.at.y, highest = first.at.y
  for point in points {
    (lowest, highest) = (min(lowest, point.at.y), max(highest, point.at.y))
  }

  Hem { lowest, highest, points }
}

fn locate(vertex: Vertex, positions: [Point]) -> ClothPoint {
  ClothPoint { piece: vertex.piece, spot: vertex.spot, at: positions[vertex.node] }
}
