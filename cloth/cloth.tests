import vectors { vec3 }
import ../cutting/mesh { Mesh }
import ../inputs/pattern { Fabric, Pattern, Piece }
import ../inputs/samples { panel, silk, wool }

// Holds the nodes that are above `held_above` on the flat piece, and returns where the rest end up.
fn hang(piece: Piece, spacing: F64, held_above: F64, seconds: F64) -> List<Point> {
  mesh = Mesh(Pattern { pieces: [piece] }, spacing)
  weave = Weave(mesh, [piece.fabric])
  start = mesh.vertices.map(vertex => piece.placement.place(vertex.spot))
  held = mesh.vertices.filter(vertex => vertex.spot.y > held_above).map(vertex => vertex.node)

  var cloth = Cloth(start), time = 0.0
  while time < seconds {
    cloth.drift(weave, Air { extra_drag: 10.0 }, weave.tick)
    for node in held { cloth.put(node, start[node], Point.zero()) }
    time += weave.tick
  }

  cloth.positions
}

fn lowest(points: [Point]) -> Point { points.min_by(point => point.y) else panic("no points") }

test "a meter of woven cloth hardly stretches under its own weight" {
  drop = 1.0 - lowest(hang(panel(0.2, 0.2, 1.0, each(wool, silk)), 0.1, -0.001, 1.0)).y
  expect 1.0005 < drop < 1.0015
}

test "a stretchy fabric hangs longer, as much as its give says" {
  // It takes 100 N/m to stretch this by half, and the mean tension is half of its weight.
  knit = Fabric { ..wool, give: 0.5 }
  drop = 1.0 - lowest(hang(panel(0.2, 0.2, 1.0, knit), 0.1, -0.001, 2.0)).y
  expect drop.is_near(1.0 + 0.5 * (0.45 * 9.81 / 2.0) / 100.0, 0.001)
}

// This is Peirce's test, which is how a fabric's bending length is measured.
test "a strip that overhangs by twice its bending length droops about 41.5 degrees" {
  var strip = panel(0.1, 0.1, 0.36, Fabric { ..wool, bending_length: 0.14 })
  strip.placement.up = vec3(0.0, 0.0, -1.0)

  // The last row that's held is at 0.087, and it bends from halfway to the row before.
  tip = lowest(hang(strip, 0.02, -0.09, 1.5))
  expect (1.0 - tip.y).atan2(tip.z - 0.08).to_degrees().is_near(41.5, 3.0)
}
