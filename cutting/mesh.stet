// Cuts out a whole pattern and sews it up. The two sides of a seam share their nodes, so a seam
// can't open, however hard it's pulled. Each triangle still has the shape that it had when flat.

import graph { UnionFind }
import ../inputs/pattern { Edge, Pattern, Pin }
import ../inputs/problem { Problem }
import ../inputs/units { Flat }
import ./arc { edges_of }
import ./cut { bounds, cut }
import ./spacers { Spacer, spacers_across }
import ./stitches { divide_edges }
import ./triangulation { Triangle }

// About how many points a pattern may have, counting the whole rectangle around each piece. It
// keeps a pattern that's in centimeters from running for days.
export const max_points = 200_000

// A spot on a flat piece, and the node of the cloth that it becomes.
pub data Vertex { piece: Size, spot: Flat, node: Size }

pub data Mesh {
  spacing: F64,
  vertices: List<Vertex>,
  triangles: List<Triangle>,  // Of vertices.
  node_count: Size,
  pin_nodes: List<Size>,  // One for each of the pattern's pins.
  hem: List<Size>,        // Of vertices.

  // For each piece, the vertex at each corner, and then the position that's just past its outline.
  // An outline's vertices are in order, with no others among them.
  corners: List<List<Size>>,
}

// `spacing` is roughly the length of a triangle's side.
pub fn Mesh.new(pattern: Pattern, spacing: F64) -> Mesh fails Problem {
  if not 0.005 <= spacing <= 0.1 { fail :bad_spacing }
  pattern.check()

  divisions = divide_edges(pattern, spacing)
  var spacers = List<Spacer>()
  loop {
    mesh = cut_and_sewn(pattern, spacing, divisions, spacers)
    missing = spacers_across(mesh).filter(spacer => not spacers.has(spacer))
    if missing.is_empty() { return mesh }

    spacers += missing
  }
}

// `divisions` is from `divide_edges`.
fn cut_and_sewn(
  pattern: Pattern,
  spacing: F64,
  divisions: [List<List<F64>>],
  spacers: [Spacer],
) -> Mesh fails Problem {
  var vertices = List<Vertex>(), triangles = List<Triangle>()
  var corners = List<List<Size>>(), points = 0.0
  for piece, fractions in divisions {
    first = vertices.size
    var outline = List<Flat>(), starts = List<Size>()
    for i, edge in edges_of(pattern.pieces[piece]) {
      starts.push(first + outline.size)
      for fraction in fractions[i] { outline.push(edge.at(fraction)) }
    }

    corners.push(starts + [first + outline.size])

    (low, high) = bounds(outline)
    points += F64(outline.size) + (high.x - low.x) * (high.y - low.y) / (spacing * spacing)
    if points > F64(max_points) { fail :too_much_cloth }

    own_spacers = spacers.filter(spacer => spacer.piece == piece).map(spacer => spacer.spot)
    made = cut(pattern, piece, outline, own_spacers, spacing)
    for spot in made.spots { vertices.push(Vertex { piece, spot, node: vertices.size }) }
    for t in made.triangles { triangles.push([first + t[0], first + t[1], first + t[2]]) }
  }

  var sewn = UnionFind()
  for seam in pattern.seams {
    partners = vertices_along(seam.b, corners)
    for i, vertex in vertices_along(seam.a, corners) { _ = sewn.union(vertex, partners[i]) }
  }

  // The first of the vertices that are sewn together gets a new node, which the others share.
  var node_count = 0
  for vertex, leader in sewn.labels(vertices.size) {
    vertices[vertex].node = if leader == vertex { node_count } else { vertices[leader].node }
    if leader == vertex { node_count += 1 }
  }

  hem = pattern.hem.flat_map(edge => vertices_along(edge, corners))
  pin_nodes = pattern.pins.map(pin => node_under(pin, vertices))
  Mesh { spacing, vertices, triangles, node_count, pin_nodes, hem, corners }
}

pub fn Mesh.nodes_of(self, triangle: Triangle) -> Triangle {
  [@vertices[triangle[0]].node, @vertices[triangle[1]].node, @vertices[triangle[2]].node]
}

pub fn Mesh.spots_of(self, triangle: Triangle) -> [Flat; 3] {
  [@vertices[triangle[0]].spot, @vertices[triangle[1]].spot, @vertices[triangle[2]].spot]
}

pub fn Mesh.piece_of(self, triangle: Triangle) -> Size { @vertices[triangle[0]].piece }

// Returns an edge's vertices, from its `from` to its `to`. `corners` is as in a Mesh.
pub fn vertices_along(edge: Edge, corners: [List<Size>]) -> List<Size> {
  starts = corners[edge.piece]
  count = starts.size - 1
  index = edge.index(count)

  var along = List.filled_by(starts[index + 1] - starts[index], i => Size(starts[index] + i))
  along.push(starts[(index + 1) % count])
  if not edge.is_forward(count) { along.reverse() }
  along
}

fn node_under(pin: Pin, vertices: [Vertex]) -> Size {
  nearest = vertices.min_by(vertex => (vertex.piece != pin.piece, (vertex.spot - pin.at).length()))
    else panic("every piece has vertices")
  nearest.node
}
