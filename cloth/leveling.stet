// Raises or lowers each piece to where its pins say that it's worn. Tight cloth grips the body
// where it first closes on it, so a piece that started at the wrong height would stay there.

import vectors { vec3 }
import ../body/capsule { Capsule }
import ../body/mannequin { Mannequin }
import ../cutting/mesh { Mesh }
import ../inputs/pattern { Placement }
import ../inputs/units { Flat, Point, finest_detail }

// `held` has a placement for each piece. A piece stays as it's held if no seams lead from it to a
// pin, or if the body is in its way.
pub fn leveled(held: [Placement], mesh: Mesh, mannequin: Mannequin) -> List<Placement> {
  heights = pinned_heights(held, mesh, mannequin)
  var placements = copy held
  for piece, triangles in mesh.triangles.group_by(triangle => mesh.piece_of(triangle)) {
    height = heights.get(piece) else continue
    is_blocked = triangles.any(triangle => {
      would_cross(mesh.spots_of(triangle), held[piece], height, mannequin.capsules)
    })

    if not is_blocked { placements[piece].at.y = height }
  }

  placements
}

// Returns a height for the origin of each piece that has pins, then for each that's sewn to one of
// those, and so on. The heights that they're held at play no part.
fn pinned_heights(held: [Placement], mesh: Mesh, mannequin: Mannequin) -> Map<Size, F64> {
  var of_pieces = Map<Size, F64>(), of_nodes = Map<Size, F64>()
  for node, anchor in mannequin.anchors { of_nodes[node] = anchor.place.y }

  loop {
    var wanted = Map<Size, List<F64>>()
    for vertex in mesh.vertices {
      if not of_pieces.has(vertex.piece) and of_nodes.get(vertex.node) is some(height) {
        wanted.get_or_insert(vertex.piece, []).push(height - rise(held[vertex.piece], vertex.spot))
      }
    }

    if wanted.is_empty() { return of_pieces }

    // A pin that hitches up the hem would pull an average up with it, so this is the lower median.
    for piece, heights in wanted {
      of_pieces[piece] = heights.sorted_by(height => height)[(heights.size - 1) / 2]
    }

    for vertex in mesh.vertices {
      if not of_nodes.has(vertex.node) and of_pieces.get(vertex.piece) is some(height) {
        of_nodes[vertex.node] = height + rise(held[vertex.piece], vertex.spot)
      }
    }
  }
}

// Returns how far a spot of a piece is held above the piece's origin.
fn rise(placement: Placement, spot: Flat) -> F64 {
  Placement { ..placement, at: Point.zero() }.place(spot).y
}

// Whether taking a piece to `height` would carry one of its triangles into the middle of a capsule.
// It might then end up on the wrong side, as the lower half of a sleeve would on a level arm.
fn would_cross(spots: [Flat; 3], held: Placement, height: F64, capsules: [Capsule]) -> Bool {
  (a, b, c) = (held.place(spots[0]), held.place(spots[1]), held.place(spots[2]))
  way = vec3(0.0, if height > held.at.y { 1.0 } else { -1.0 }, 0.0)
  distance = (height - held.at.y).abs()

  // Cloth that moves edge first stays on its side. A rolled piece belongs around the body, so it
  // may also pass through with its outside first.
  facing = (b - a).cross(c - a).normalize_or_zero().dot(way)
  if facing.abs() < 0.5 or facing * held.curl > 0.0 { return false }

  for capsule in capsules {
    middle = Capsule { ..capsule, radius: capsule.radius / 2.0 }
    var moved = 0.0, gap = middle.triangle_clearance(a, b, c)
    while gap > 0.0 and moved + gap < distance {
      moved += max(gap, finest_detail)
      gap = middle.triangle_clearance(a + way * moved, b + way * moved, c + way * moved)
      if gap <= 0.0 { return true }
    }
  }

  false
}
