import vectors { vec3 }
import ../cutting/mesh { Mesh }
import ../inputs/pattern { Fabric, Pattern, Placement }
import ../inputs/samples { panel, wool }
import ./cloth { Air }

// Drops a square of cloth, 30 cm wide and level, with its middle at `from`.
fn drop(from: Point, solids: [Solid], friction: F64 = 0.5) -> (Cloth, Weave) {
  fabric = Fabric { ..wool, friction }
  mesh = Mesh(Pattern { pieces: [panel(0.3, 0.3, 0.3, fabric)] }, 0.05)
  weave = Weave(mesh, [fabric])
  level = Placement {
    at: from - vec3(0.0, 0.0, 0.15),
    across: vec3(1.0, 0.0, 0.0),
    up: vec3(0.0, 0.0, -1.0),
  }

  var cloth = Cloth(mesh.vertices.map(vertex => level.place(vertex.spot)))
  is_pinned = List.filled(mesh.node_count, false)
  for _ in 0..6000 {
    cloth.drift(weave, Air {}, weave.tick)
    contacts = Contacts.find(edit cloth, weave, is_pinned, solids, 0.0)
    contacts.resolve(edit cloth, weave, solids, weave.tick)
  }

  (cloth, weave)
}

fn height(cloth: Cloth) -> F64 {
  cloth.positions.sum(point => point.y) / F64(cloth.positions.size)
}

test "cloth hangs over a rail, even one that's thinner than its triangles" {
  rail = Capsule { from: vec3(-1.0, 1.0, 0.0), to: vec3(1.0, 1.0, 0.0), radius: each(0.002, 0.06) }
  (cloth, weave) = drop(vec3(0.0, 1.1, 0.0), [Solid { capsule: rail }])

  expect height(cloth) > 0.9
  for patch in weave.patches {
    corners = patch.nodes.map(node => cloth.positions[node])
    expect rail.triangle_clearance(corners[0], corners[1], corners[2]) >= 0.0
  }
}

test "cloth lands on the floor, and stays on it" {
  (cloth, _) = drop(vec3(0.0, 0.5, 0.0), [])
  expect cloth.positions.all(point => 0.0 <= point.y < 0.001) and cloth.top_speed() < 1e-6
}

test "cloth only slides down a slope that's steeper than its friction" {
  // The top of this is nearly flat under the cloth, with a slope of 0.3.
  hill = Solid {
    capsule: Capsule { from: vec3(-9.0, -1.7, 0.0), to: vec3(9.0, 3.7, 0.0), radius: 4.0 },
  }

  (rough, _) = drop(vec3(0.0, 5.23, 0.0), [hill], friction: 0.4)
  expect rough.top_speed() < 1e-4 and height(rough) > 5.15

  (smooth, _) = drop(vec3(0.0, 5.23, 0.0), [hill], friction: 0.2)
  expect smooth.top_speed() > 0.1 and height(smooth) < 5.1
}

test "cloth is carried along by what it lies on" {
  belt = Capsule { from: vec3(-9.0, 0.0, 0.0), to: vec3(9.0, 0.0, 0.0), radius: 4.0 }
  (cloth, _) = drop(vec3(0.0, 4.01, 0.0), [Solid { capsule: belt, velocity: vec3(0.2, 0.0, 0.0) }])
  expect cloth.top_speed().is_near(0.2, 0.001)
}
