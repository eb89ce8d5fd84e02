// Chooses where each seam starts out, before the cloth is drawn in. That decides which limbs the
// cloth goes around, because it can't pass through one afterward.

import ../body/capsule { Capsule }
import ../cutting/mesh { Mesh }
import ../inputs/pattern { Placement }
import ../inputs/units { Flat, Point }

// One of the vertices that are sewn into a node. `outward` points off its piece's edge.
type Stitch { piece: Size, spot: Flat, outward: Flat, placed: Point }

// Returns a position for each node. A seam's nodes go where its edges would meet if they went on
// around a curve, because the straight way from a front piece to a back one is through the body.
// `placed` has where each vertex is held.
pub fn sew(mesh: Mesh, placements: [Placement], placed: [Point], body: [Capsule]) -> List<Point> {
  stitches_by_node(mesh, placed).map(stitches => {
    share = 1.0 / F64(stitches.size)
    var middle = Point.zero(), heading = Point.zero()
    for stitch in stitches {
      beyond = placements[stitch.piece].place(stitch.spot + stitch.outward * 1e-4)
      middle += stitch.placed * share
      heading += (beyond - stitch.placed).normalize_or_zero() * share
    }

    end = middle + heading * stitches.sum(stitch => (stitch.placed - middle).length() * share)
    short_of_next_limb(middle, end, stitches, mesh, body)
  })
}

// Takes a seam from between its edges toward `end`. If its pieces already go around one limb, it
// stops before the next. So an inseam closes between the legs, and a side seam under the arm.
fn short_of_next_limb(
  start: Point,
  end: Point,
  stitches: [Stitch],
  mesh: Mesh,
  body: [Capsule],
) -> Point {
  way = (end - start).normalize() else return end

  var stop = end
  for next in body {
    ahead = -next.offset_to(start).dot(way)
    is_met = ahead > 0.0
      and stitches.any(stitch => next.triangle_clearance(stitch.placed, start, stop) < 0.0)
    if not is_met { continue }

    short = start + way * (ahead - next.radius)
    is_past_a_limb = body.any(limb => {
      behind = limb.offset_to(start).dot(way)
      behind > 0.0
        and limb.clearance(short) > 0.0
        and limb.clearance(start - way * behind) < 0.0
        and stitches.all(stitch => stitch.has_cloth_back_to(behind, mesh))
    })

    if is_past_a_limb and (short - stop).dot(way) < 0.0 { stop = short }
  }

  stop
}

// Whether its piece reaches this far in from its edge.
fn Stitch.has_cloth_back_to(self, distance: F64, mesh: Mesh) -> Bool {
  spot = @spot - @outward * distance
  mesh.vertices.any(
    vertex => vertex.piece == @piece and (vertex.spot - spot).length() < mesh.spacing
  )
}

fn stitches_by_node(mesh: Mesh, placed: [Point]) -> List<List<Stitch>> {
  var sharers = List.filled(mesh.node_count, List<Size>())
  for i, vertex in mesh.vertices { sharers[vertex.node].push(i) }

  // A side that's inside a piece is met once in each direction, so only the seams' sides remain.
  var outwards = List.filled(mesh.vertices.size, Flat.zero())
  for triangle in mesh.triangles {
    for k in 0..3 {
      (from, to) = (triangle[k], triangle[(k + 1) % 3])
      (a, b) = (mesh.vertices[from], mesh.vertices[to])
      if sharers[a.node].size == 1 or sharers[b.node].size == 1 { continue }

      outwards[from] += (a.spot - b.spot).perpendicular()
      outwards[to] += (a.spot - b.spot).perpendicular()
    }
  }

  sharers.map(vertices => vertices.map(i => {
    vertex = mesh.vertices[i]
    Stitch {
      piece: vertex.piece,
      spot: vertex.spot,
      outward: outwards[i].normalize_or_zero(),
      placed: placed[i],
    }
  }))
}
