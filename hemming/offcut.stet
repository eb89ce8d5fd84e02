// Finds the cloth that's cut off when a hanging garment is leveled.

import ../cutting/mesh { Mesh }
import ../inputs/problem { Problem }
import ../inputs/units { Point }

pub data Offcut {
  // The height of the cut.
  height: F64,

  // By node, how high it would hang if nothing below held it up, and whether it's cut off.
  heights: List<F64>,
  has_node: List<Bool>,
}

// If any cloth is within a centimeter of the floor, its folds may stand as high as this.
const heap_height = 0.15

// The cut starts from the hem, so it leaves a sash that only hangs as low. It's refused if it takes
// a pin or a whole piece.
pub fn Offcut.find(mesh: Mesh, positions: [Point], height: F64) -> Offcut fails Problem {
  links = links_by_node(mesh)
  heights = hanging_heights(links, mesh.pin_nodes, positions)

  var has_node = List.filled(mesh.node_count, false)
  var waiting = mesh.hem.map(vertex => mesh.vertices[vertex].node)
  while waiting.pop() is some(node) {
    if has_node[node] or heights[node] >= height { continue }
    has_node[node] = true
    for link in links[node] { waiting.push(link.to) }
  }

  if mesh.pin_nodes.find_where(node => has_node[node]) is some(pin) { fail :cut_takes_pin(pin) }
  for piece, vertices in mesh.vertices.group_by(vertex => vertex.piece) {
    if vertices.all(vertex => has_node[vertex.node]) { fail :cut_takes_piece(piece) }
  }

  Offcut { height, heights, has_node }
}

// A side of a triangle, with the length that it was cut.
type Link { to: Size, length: F64 }

fn links_by_node(mesh: Mesh) -> List<List<Link>> {
  var links = List.filled(mesh.node_count, List<Link>())
  for triangle in mesh.triangles {
    (nodes, spots) = (mesh.nodes_of(triangle), mesh.spots_of(triangle))
    for (i, j) in [(0, 1), (1, 2), (2, 0)] {
      length = (spots[i] - spots[j]).length()
      links[nodes[i]].push(Link { to: nodes[j], length })
      links[nodes[j]].push(Link { to: nodes[i], length })
    }
  }

  links
}

// Works down from the pins and from the top of each part, highest node first. No node counts as
// higher than the cloth that it hangs from, and cloth that's heaped on the floor goes on down
// through it.
fn hanging_heights(links: [List<Link>], pins: [Size], positions: [Point]) -> List<F64> {
  heap = if positions.any(position => position.y < 0.01) { heap_height } else { 0.0 }
  var heights: List<F64?> = List.filled(positions.size, none)
  var waiting = Heap<(F64, Size)>()
  for pin in pins { waiting.push((positions[pin].y, pin), is_higher) }

  for top in List.filled_by(positions.size, i => Size(i)).sorted_by(node => -positions[node].y) {
    waiting.push((positions[top].y, top), is_higher)
    while waiting.pop(is_higher) is some((height, node)) {
      if heights[node] is not none { continue }
      heights[node] = height
      for link in links[node] {
        own = min(positions[link.to].y, height)
        waiting.push((if own < heap { height - link.length } else { own }, link.to), is_higher)
      }
    }
  }

  heights.map(height => height else panic("every node was a top or hung from one"))
}

fn is_higher(a: (F64, Size), b: (F64, Size)) -> Bool { a.0 > b.0 }
