import vectors { vec2, vec3 }
import extra/space { Quat }
import ../body/capsule { Capsule }
import ../cutting/mesh { Mesh }
import ../inputs/pattern { Pattern, Pin }
import ../inputs/samples { panel, wool }

const rail = Capsule { from: vec3(-0.2, 1.05, 0.0), to: vec3(0.2, 1.05, 0.0), radius: 0.02 }
const ball = Capsule { from: vec3(0.0, 0.75, -0.3), to: vec3(0.0, 0.75, -0.3), radius: 0.05 }
const standing = [Pose.identity(), Pose.identity()]

// A curtain that's pinned under the rail by its top corners, with the ball behind it.
fn curtain() -> (Stage, Cloth, Mesh) {
  pins = [-0.2, 0.2].map(x => Pin { piece: 0, at: vec2(x, 0.0), capsule: 0, to: vec3(x, 1.0, 0.0) })
  piece = panel(0.4, 0.4, 0.6)
  mesh = Mesh(Pattern { pieces: [piece], pins }, 0.05)
  stage = Stage {
    weave: Weave(mesh, [wool]),
    mannequin: Mannequin([rail, ball], pins, mesh.pin_nodes),
  }

  (stage, Cloth(mesh.vertices.map(vertex => piece.placement.place(vertex.spot))), mesh)
}

test "pins go where their capsule goes, and the cloth follows" {
  (stage, start, mesh) = curtain()
  var cloth = start
  quarter_turn = Quat.from_rotation_vector(vec3(0.0, F64(90.0).to_radians(), 0.0))
  turned = [Pose { turn: quarter_turn, at: vec3(0.5, 0.1, 0.0) }, Pose.identity()]

  stage.advance(edit cloth, standing, turned, 1.0, Air {})
  expect (cloth.positions[mesh.pin_nodes[0]] - vec3(0.5, 1.1, 0.2)).length() < 1e-12
  expect (cloth.positions[mesh.pin_nodes[1]] - vec3(0.5, 1.1, -0.2)).length() < 1e-12

  stage.advance(edit cloth, turned, turned, 4.0, Air {})
  expect cloth.positions.all(point => point.x.is_near(0.5, 0.02))
}

test "a limb doesn't go through the cloth, even if it's moved in no time" {
  (stage, start, _) = curtain()
  var cloth = start
  pushed = [Pose.identity(), Pose { ..Pose.identity(), at: vec3(0.0, 0.0, 0.4) }]

  stage.advance(edit cloth, standing, pushed, each(0.0, 0.5), Air {})
  nearest = cloth.positions.min_by(point => (point - vec3(0.0, 0.75, 0.1)).length())
  expect nearest is some(point) and point.z > 0.1
}
