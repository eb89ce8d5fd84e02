import vectors { vec2, vec3 }

fn forces_when_folded(angle: F64) -> List<Point> {
  a = Wing {
    from: vec2(0.0, 0.0),
    to: vec2(2.0, 0.0),
    tip: vec2(0.5, 1.0),
    tip_node: 2,
    rigidity: 3.0,
  }

  // This one was cut somewhere else, and at right angles to the first.
  b = Wing {
    from: vec2(5.0, 5.0),
    to: vec2(5.0, 7.0),
    tip: vec2(7.0, 6.5),
    tip_node: 3,
    rigidity: 3.0,
  }

  positions = [
    vec3(0.0, 0.0, 0.0),
    vec3(2.0, 0.0, 0.0),
    vec3(0.5, 0.0, 1.0),
    vec3(1.5, 2.0 * angle.sin(), -2.0 * angle.cos()),
  ]

  var forces = List.filled(4, Point.zero())
  Hinge(0, 1, a, b).add_forces(positions, edit forces)
  forces
}

expect forces_when_folded(0.0).all(force => force.length() < 1e-12)

test "a fold pushes its tips back, and doesn't move the cloth as a whole" {
  forces = forces_when_folded(0.3)
  expect forces[2].y < 0.0 and forces[3].y < 0.0
  expect (forces[0] + forces[1] + forces[2] + forces[3]).length() < 1e-12
}
