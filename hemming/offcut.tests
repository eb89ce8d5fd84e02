import vectors { vec2, vec3 }
import ../inputs/pattern { Edge, Pattern, Pin }
import ../inputs/samples { panel, upright }

fn strip() -> Pattern {
  Pattern { pieces: [panel(0.4, 0.4, 0.8)], hem: [Edge { piece: 0, from: 1, to: 2 }] }
}

// Returns the spots that are cut off, if each spot's height is what `height_of` gives for its y.
fn spots_cut(pattern: Pattern, height: F64, height_of: fn(F64) -> F64) -> List<(Size, F64)> {
  mesh = Mesh(pattern, 0.05)
  var positions = List.filled(mesh.node_count, Point.zero())
  for vertex in mesh.vertices {
    positions[vertex.node] = vec3(vertex.spot.x, height_of(vertex.spot.y), 0.0)
  }

  offcut = Offcut.find(mesh, positions, height)
  mesh.vertices.filter(v => offcut.has_node[v.node]).map(v => (v.piece, v.spot.y))
}

test "what hangs below the height is cut off" {
  cut = spots_cut(strip(), 0.51, y => 1.0 + y)
  expect cut.size == Mesh(strip(), 0.05).vertices.count(vertex => vertex.spot.y < -0.49)
  expect cut.all(((_, y)) => y < -0.49)
  expect spots_cut(strip(), 0.19, y => 1.0 + y).is_empty()
}

test "cloth on the floor is cut off, even where a fold of it stands above the height" {
  cut = spots_cut(strip(), 0.04, y => if -0.7 < y < -0.6 { 0.1 } else { max(0.5 + y, 0.0) })
  expect cut.count(((_, y)) => y < -0.47)
    == Mesh(strip(), 0.05).vertices.count(v => v.spot.y < -0.47)
  expect cut.all(((_, y)) => y < -0.43)
}

test "a piece that isn't joined to the hem is left, however low it hangs" {
  pattern = Pattern { ..strip(), pieces: [panel(0.4, 0.4, 0.8), panel(0.1, 0.1, 0.9)] }
  expect spots_cut(pattern, 0.5, y => 1.0 + y).all(((piece, _)) => piece == 0)
}

test "a cut that takes a pin or a whole piece is refused" {
  pins = [0.0, -0.6].map(y => Pin { piece: 0, at: vec2(0.0, y), capsule: 0, to: upright.at })
  expect spots_cut(Pattern { ..strip(), pins }, 0.41, y => 1.0 + y) fails :cut_takes_pin(1)
  expect spots_cut(Pattern { ..strip(), pins }, 0.39, y => 1.0 + y) succeeds
  expect spots_cut(strip(), 1.01, y => 1.0 + y) fails :cut_takes_piece(0)
}
