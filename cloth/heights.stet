// Raises or lowers each piece to where its pins say that it's worn. Tight cloth grips the body
// where it first closes on it, so a piece that started at the wrong height would stay there.

import vectors { vec3 }
import ../body/capsule { Capsule }
import ../body/mannequin { Mannequin }
import ../cutting/mesh { Mesh }
import ../inputs/pattern { Placement }
import ../inputs/units { Flat, Point, finest_detail }

// `held` has a placement for each piece. A piece stays as it's held if no seams lead from it to a
// pin, and stops short if one of the `obstacles` is in its way. `parts` is by node, as in a Weave.
pub fn brought_to_pins(
  held: [Placement],
  mesh: Mesh,
  mannequin: Mannequin,
  parts: [Size],
  obstacles: [Capsule],
) -> List<Placement> {
  var pinned = Map<Size, F64>()
  for _, nodes in mannequin.anchors.keys().group_by(node => parts[node]) {
    for node in hanging_pins(nodes, held, mesh, mannequin) {
      pinned[node] = mannequin.anchors[node].place.y
    }
  }

  heights = Heights.spread_from(pinned, held, mesh).of_pieces
  var placements = copy held
  for piece, triangles in mesh.triangles.group_by(triangle => mesh.piece_of(triangle)) {
    height = heights.get(piece) else continue
    start = held[piece].at.y
    stops = triangles.flat_map(triangle => obstacles.filter_map(capsule => {
      stop_before(capsule, mesh.spots_of(triangle), held[piece], height)
    }))

    placements[piece].at.y = stops.min_by(stop => (stop - start).abs()) else height
  }

  placements
}

// Pins that are within this many meters of each other's height count as level.
const leeway = 0.05

// Takes the pinned nodes of one part, and returns those that it hangs from. They're the pins along
// its top, and any others that agree with them. So a pin that hitches up the hem is left out.
fn hanging_pins(nodes: [Size], held: [Placement], mesh: Mesh, mannequin: Mannequin) -> List<Size> {
  // This is how the part would hang from just one of them.
  hung = Heights.spread_from(Map.of_pairs([(nodes[0], 0.0)]), held, mesh).of_nodes
  lifts = Map.of(nodes, node => (node, mannequin.anchors[node].place.y - hung[node]))

  top = nodes.map(node => hung[node]).max() else panic("the part has a pin")
  along_top = nodes.filter(node => hung[node] > top - leeway)

  // A lone pin at the top may be holding a corner down, so it has no more say than the others.
  is_lone = along_top.size == 1
  lift = lower_median((if is_lone { nodes } else { along_top }).map(node => lifts[node]))
  nodes.filter(node => lifts[node].is_near(lift, leeway) or (along_top.has(node) and not is_lone))
}

// A piece's height is that of its origin.
type Heights { of_pieces: Map<Size, F64>, of_nodes: Map<Size, F64> }

// Finds a height for each piece that has one of these nodes, then for each that's sewn to one of
// those, and so on. The heights that they're held at play no part.
fn Heights.spread_from(take known: Map<Size, F64>, held: [Placement], mesh: Mesh) -> Heights {
  var of_pieces = Map<Size, F64>(), of_nodes = known
  loop {
    var wanted = Map<Size, List<F64>>()
    for vertex in mesh.vertices {
      if not of_pieces.has(vertex.piece) and of_nodes.get(vertex.node) is some(height) {
        wanted.get_or_insert(vertex.piece, []).push(height - rise(held[vertex.piece], vertex.spot))
      }
    }

    if wanted.is_empty() { return Heights { of_pieces, of_nodes } }

    for piece, heights in wanted { of_pieces[piece] = lower_median(heights) }

    for vertex in mesh.vertices {
      if not of_nodes.has(vertex.node) and of_pieces.get(vertex.piece) is some(height) {
        of_nodes[vertex.node] = height + rise(held[vertex.piece], vertex.spot)
      }
    }
  }
}

// Unlike a mean, this isn't pulled up by one stray pin.
fn lower_median(heights: [F64]) -> F64 {
  heights.sorted_by(height => height)[(heights.size - 1) / 2]
}

// Returns how far a spot of a piece is held above the piece's origin.
fn rise(placement: Placement, spot: Flat) -> F64 {
  Placement { ..placement, at: Point.zero() }.place(spot).y
}

// If taking a piece to `height` would carry one of its triangles into the middle of a capsule,
// returns the height at which they touch. Further on it might end up on the wrong side, as the
// lower half of a sleeve would on a level arm.
fn stop_before(capsule: Capsule, spots: [Flat; 3], held: Placement, height: F64) -> F64? {
  corners = [held.place(spots[0]), held.place(spots[1]), held.place(spots[2])]
  way = vec3(0.0, if height > held.at.y { 1.0 } else { -1.0 }, 0.0)
  distance = (height - held.at.y).abs()

  // Cloth that moves edge first stays on its side. A rolled piece belongs around the body, so it
  // may also pass through with its outside first.
  facing = (corners[1] - corners[0]).cross(corners[2] - corners[0]).normalize_or_zero().dot(way)
  if facing.abs() < 0.5 or facing * held.curl > 0.0 { return none }

  middle = Capsule { ..capsule, radius: capsule.radius / 2.0 }
  to_middle = try distance_to_touch(middle, corners, way, distance)
  if to_middle == 0.0 { return none }  // It's held in there, and has no side to stay on.

  held.at.y + way.y * try distance_to_touch(capsule, corners, way, distance)
}

// Returns how far a triangle goes along `way` until it touches a capsule, if that's within `limit`.
fn distance_to_touch(capsule: Capsule, corners: [Point; 3], way: Point, limit: F64) -> F64? {
  var moved = 0.0
  loop {
    shift = way * moved
    gap = capsule.triangle_clearance(corners[0] + shift, corners[1] + shift, corners[2] + shift)
    if gap <= 0.0 { return moved }
    if not moved + gap < limit { return none }
    moved += max(gap, finest_detail)
  }
}
