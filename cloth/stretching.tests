import vectors { vec2, vec3 }

const spots = [vec2(0.1, 0.2), vec2(0.4, 0.3), vec2(0.2, 0.6)]
const patch = Patch([0, 1, 2], spots, 1000.0, 10.0)

// Scales the flat triangle along a direction and across it, and stands it at a slant in the room.
fn deformed(degrees: u8, along: F64, across: F64) -> List<Point> {
  way = vec2(F64(degrees).to_radians().cos(), F64(degrees).to_radians().sin())
  spots.map(spot => {
    vec3(0.6, 0.8, 0.0) * (spot.dot(way) * along) + vec3(0.0, 0.0, 1.0) * (spot.cross(way) * across)
  })
}

fn forces_at(positions: [Point]) -> List<Point> {
  var forces = List.filled(3, Point.zero())
  patch.add_forces(positions, edit forces)
  forces
}

test "stretch is found in any direction, and slack across it doesn't hide it" (degrees: u8) {
  expect patch.stretch(deformed(degrees, 1.03, 0.5)).is_near(0.03, 1e-12)
  expect patch.stretch(deformed(degrees, 0.5, 4.0)).is_near(3.0, 1e-12)
  expect patch.stretch(deformed(degrees, 1.0, 0.5)).is_near(0.0, 1e-12)
}

test "a triangle pulls back hard, and pushes back softly" (degrees: u8) {
  expect forces_at(deformed(degrees, 1.0, 1.0)).all(force => force.length() < 1e-9)

  (change, stiffness) = each((1e-4, 1000.0), (-1e-4, 10.0))
  positions = deformed(degrees, 1.0 + change, 1.0)
  forces = forces_at(positions)
  expect (forces[0] + forces[1] + forces[2]).length() < 1e-12

  // This sum is minus the tension times the area, which is 0.055.
  work = [0, 1, 2].sum(k => forces[k].dot(positions[k]))
  expect (work / (-stiffness * change * 0.055)).is_near(1.0, 1e-3)
}
