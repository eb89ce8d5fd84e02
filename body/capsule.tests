import vectors { vec3 }

type Small = Int where -4 <= it <= 4
type Place = (Small, Small, Small)

fn point(place: Place) -> Point { vec3(F64(place.0), F64(place.1), F64(place.2)) }

const post = Capsule { from: point((0, 0, 0)), to: point((0, 2, 0)), radius: 0.5 }

expect post.clearance(point((2, 1, 0))) == 1.5
expect post.clearance(point((0, 4, 0))) == 1.5
expect post.clearance(point((0, 1, 0))) == -0.5

test "a capsule can go through a triangle without touching its sides" {
  expect post.triangle_clearance(point((4, 1, -3)), point((-4, 1, -3)), point((0, 1, 4))) == -0.5
}

test "a triangle's clearance is that of its nearest point" (ends: [Place; 2], corners: [Place; 3]) {
  capsule = Capsule { from: point(ends[0]), to: point(ends[1]), radius: 1.0 }
  (a, b, c) = (point(corners[0]), point(corners[1]), point(corners[2]))

  var sampled = F64.infinity()
  for i in 0..=60 {
    for j in 0..=60 - i {
      sample = a + (b - a) * (F64(i) / 60.0) + (c - a) * (F64(j) / 60.0)
      sampled = min(sampled, capsule.clearance(sample))
    }
  }

  // No point of the triangle is further than this from a sample.
  coarseness = max((b - a).length(), (c - a).length()) / 60.0
  expect sampled - coarseness - 1e-9 <= capsule.triangle_clearance(a, b, c) <= sampled + 1e-9
}

test "the gap between two capsules is between their surfaces" {
  leg = Capsule { from: vec3(0.0, 0.0, 0.0), to: vec3(0.0, 1.0, 0.0), radius: 0.25 }
  (x, gap) = each((1.0, 0.5), (0.25, -0.25))
  beside = Capsule { ..leg, from: vec3(x, 0.5, 0.0), to: vec3(x, 2.0, 0.0) }
  across = Capsule { ..leg, from: vec3(x, 0.5, -1.0), to: vec3(x, 0.5, 1.0) }
  expect leg.gap_to(beside) == gap and leg.gap_to(across) == gap
}
