import vectors { vec2, vec3 }
import ../inputs/pattern { Corner, Piece, Seam }
import ../inputs/samples { panel, side_seam }

fn pin_at(piece: Int, x: F64, y: F64) -> Pin {
  Pin { piece, at: vec2(x, y), capsule: 0, to: vec3(0.0, 1.0, 0.0) }
}

fn Mesh.spots_at(self, node: Size) -> List<Flat> {
  @vertices.filter(vertex => vertex.node == node).map(vertex => vertex.spot)
}

// Counts the sides that have a triangle on just one side of them.
fn Mesh.raw_sides(self) -> Int {
  var uses = Map<(Int, Int), Int>()
  for triangle in @triangles {
    nodes = @nodes_of(triangle)
    for k in 0..3 {
      (a, b) = (nodes[k], nodes[(k + 1) % 3])
      uses.increment((min(a, b), max(a, b)))
    }
  }

  uses.count((_, count) => count == 1)
}

test "two seams make a tube that's only open at its ends" {
  pattern = Pattern {
    pieces: [panel(0.3, 0.3, 0.5), panel(0.3, 0.3, 0.5)],
    seams: [side_seam(0, 1), side_seam(1, 0)],
    hem: [Edge { piece: 0, from: 1, to: 2 }, Edge { piece: 1, from: 2, to: 1 }],
  }

  mesh = Mesh(pattern, 0.05)
  expect mesh.raw_sides() == 24 and mesh.node_count == mesh.vertices.size - 22
  expect mesh.hem.size == 14 and mesh.hem.all(vertex => mesh.vertices[vertex].spot.y == -0.5)
}

test "a longer edge is gathered evenly, even around a pin" {
  pattern = Pattern {
    pieces: [panel(0.3, 0.3, 0.2), panel(0.3, 0.3, 0.6)],
    seams: [side_seam(0, 1)],
    pins: [pin_at(0, 0.15, -0.037), pin_at(1, -0.15, -0.5)],
  }

  mesh = Mesh(pattern, 0.05)
  expect mesh.spots_at(mesh.pin_nodes[0]) == [vec2(0.15, -0.037), vec2(-0.15, -0.111)]
  for node in 0..mesh.node_count {
    if mesh.spots_at(node) is [short, long] { expect long.y.is_near(3.0 * short.y, 1e-5) }
  }
}

test "three layers can share a seam, unless that twists it" {
  layers = [panel(0.2, 0.2, 0.2), panel(0.2, 0.2, 0.2), panel(0.2, 0.2, 0.4)]
  mesh = Mesh(Pattern { pieces: layers, seams: [side_seam(0, 1), side_seam(0, 2)] }, 0.05)
  expect mesh.node_count == mesh.vertices.size - 2 * 9

  twisted = Seam { ..side_seam(0, 1), b: Edge { piece: 1, from: 1, to: 0 } }
  expect Mesh(
    Pattern { pieces: layers, seams: [side_seam(0, 1), twisted] },
    0.05,
  ) fails :twisted_seam(1)
}

test "a pin anywhere on a curved piece gets the spot that it asks for" (x: i8, y: u8, bow: i8) {
  var piece = panel(0.2, 0.2, 0.255)
  piece.outline[3].bow = F64(bow) / 2000.0
  pin = pin_at(0, F64(x) / 1280.0, -F64(y) / 1000.0)

  mesh = Mesh(Pattern { pieces: [piece], pins: [pin] }, 0.05) catch :pin_off_piece(_) {
    expect pin.at.y > piece.outline[3].bow
    return
  }

  expect (mesh.spots_at(mesh.pin_nodes[0])[0] - pin.at).length() <= 0.0015
}

test "a pattern in centimeters, or a spacing that's out of range, is refused" {
  expect Mesh(Pattern { pieces: [panel(35.0, 45.0, 50.0)] }, 0.025) fails :too_much_cloth
  expect Mesh(
    Pattern { pieces: [panel(0.3, 0.4, 0.5)] },
    each(0.0, 1.0, F64.nan()),
  ) fails :bad_spacing
}

// These are in centimeters, from a panel's left edge and from its top.
type Across = Int where 0 <= it <= 6
type Down = Int where 0 <= it <= 8

type Which = Int where 0 <= it <= 2
type Pricks = List<(Which, Across, Down)> where it.size <= 12

// Two pins may be right on the body, and a straight side between them would then be inside it.
test "no side of more than a centimeter joins two pins, whichever pieces they're given for" (
  pricks: Pricks,
  corners: [Bool; 3],
  is_coarse: Bool,
) {
  var pins = pricks.map(((piece, x, y)) => pin_at(piece, 0.01 * F64(x) - 0.03, -0.01 * F64(y)))
  for piece, is_pinned in corners {
    if is_pinned { pins.push(pin_at(piece, -0.03, 0.0)) }
  }

  pieces = List.filled(3, panel(0.06, 0.06, 0.08))
  seams = [side_seam(0, 1), side_seam(1, 2), side_seam(2, 0)]
  mesh = Mesh(Pattern { pieces, seams, pins }, if is_coarse { 0.1 } else { 0.05 })
  for triangle in mesh.triangles {
    (nodes, spots) = (mesh.nodes_of(triangle), mesh.spots_of(triangle))
    for (i, j) in [(0, 1), (1, 2), (2, 0)] {
      is_between_pins = mesh.pin_nodes.has(nodes[i]) and mesh.pin_nodes.has(nodes[j])
      expect not is_between_pins or (spots[i] - spots[j]).length() < 0.0101
    }
  }
}
