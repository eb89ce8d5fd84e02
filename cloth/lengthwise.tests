import math { tau }
import vectors { vec3 }
import ../cutting/mesh { Mesh }
import ../inputs/pattern { Pattern, Placement }
import ../inputs/samples { panel, side_seam, wool }

// Returns the ways of a tube of radius 0.1 around the body, which runs 0.4 from the origin.
fn ways_of_tube(along: Point, body: [Capsule]) -> List<Point?> {
  out = vec3(0.0, 0.0, 1.0)
  held = Placement { at: out * 0.1, across: out.cross(along), up: -along, curl: 10.0 }
  pattern = Pattern { pieces: [panel(0.1 * tau, 0.1 * tau, 0.4)], seams: [side_seam(0, 0)] }
  mesh = Mesh(pattern, 0.05)

  var positions = List.filled(mesh.node_count, Point.zero())
  for vertex in mesh.vertices { positions[vertex.node] = held.place(vertex.spot) }
  Lengthwise.find(Weave(mesh, [wool]), positions, body).ways
}

fn all_run(ways: [Point?], expected: Point) -> Bool {
  ways.all(way => way is some(found) and (found - expected).length() < 1e-9)
}

const sloping = vec3(0.8, -0.6, 0.0)

test "a sleeve runs along its arm, from whichever end that's given, and over its elbow" {
  (from, to) = each((Point.zero(), sloping), (sloping, Point.zero()))
  elbow = Capsule { from: sloping * 0.2, to: sloping * 0.2, radius: 0.095 }
  expect all_run(ways_of_tube(sloping, [elbow, Capsule { from, to, radius: 0.04 }]), -sloping)
}

test "a skirt runs midway between two legs, and not along the hips" {
  hips = Capsule { from: vec3(-0.02, -0.05, 0.0), to: vec3(0.02, -0.05, 0.0), radius: 0.08 }
  legs = [1.0, -1.0].map(side => {
    Capsule { from: vec3(0.02 * side, -0.1, 0.0), to: vec3(0.06 * side, -0.4, 0.0), radius: 0.04 }
  })

  expect all_run(ways_of_tube(-up, [hips, legs[0], legs[1]]), up)
}

test "cloth over limbs that are far from parallel has no way" {
  leg = Capsule { from: vec3(0.05, 0.0, 0.0), to: vec3(0.05, -0.4, 0.0), radius: 0.045 }
  bar = Capsule { from: vec3(-0.06, -0.2, -0.05), to: vec3(-0.06, -0.2, 0.05), radius: 0.03 }
  expect ways_of_tube(-up, [leg, bar]).any(way => way is none)
}

test "cloth with no body in it runs upward" { expect all_run(ways_of_tube(sloping, []), up) }
