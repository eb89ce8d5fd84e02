// Finds which way is lengthwise for cloth that's being worn: up the body for a skirt, and along the
// arm for a sleeve. Tight cloth that glides turns until it's square to the way that it glides, so
// any other way would wrench it around the limb.

import graph { UnionFind }
import math { pi }
import ../body/capsule { Capsule }
import ../inputs/units { Point, up }
import ./weave { Weave }

// Cloth that closes around one capsule is a *tube*, and runs along it. The rest is in *regions*,
// such as a skirt over two legs or a sleeve over an elbow. A region runs midway between the limbs
// that it covers or leads to, or upward if there are none. If they're too far apart, as on a seated
// figure, it has no way.
pub data Lengthwise {
  // These are by node. A way is a unit vector, and doesn't point downward.
  ways: List<Point?>,
  in_tube: List<Bool>,
}

// `upwards` may say, by node, which way is up for a body that leans.
pub fn Lengthwise.find(
  weave: Weave,
  positions: [Point],
  body: [Capsule],
  upwards: [Point?] = [],
) -> Lengthwise {
  if body.is_empty() {
    return Lengthwise { ways: positions.map(_ => some(up)), in_tube: positions.map(_ => false) }
  }

  nearest: List<Size> = positions.map(position => {
    body.find_min_by(capsule => capsule.clearance(position)) else panic("the body isn't empty")
  })

  sides = weave.sides()
  in_tube = tube_nodes(sides, positions, nearest, body)

  // Each node of a tube is left as a region of its own, whose one limb is its capsule.
  var joined = UnionFind()
  for (a, b) in sides {
    if not in_tube[a] and not in_tube[b] { _ = joined.union(a, b) }
  }

  regions = joined.labels(positions.size)
  var limbs = List.filled(positions.size, List<Size>())
  for (a, b) in sides {
    if in_tube[a] {
      limbs[regions[a]].push_unique(nearest[a])
    } else if in_tube[b] or covers_limb(positions[b], body[nearest[b]]) {
      limbs[regions[a]].push_unique(nearest[b])
    }
  }

  ways = List.filled_by(limbs.size, region => {
    upward = if upwards.get(region) is some(some(given)) { given } else { up }
    midway(limbs[region].map(index => body[index].direction()), upward)
  })

  Lengthwise { ways: regions.map(region => ways[region]), in_tube }
}

// Whether two ways are within about 35 degrees of running along the same line.
pub fn are_roughly_parallel(a: Point, b: Point) -> Bool { a.dot(b).abs() > 0.82 }

// A capsule that's wider than its axis is long, such as the hips or a joint, isn't a limb.
fn covers_limb(position: Point, capsule: Capsule) -> Bool {
  (capsule.to - capsule.from).length() > 2.0 * capsule.radius
    and capsule.clearance(position) < capsule.radius
}

// Returns whether each node is in cloth that goes all the way around its nearest capsule.
fn tube_nodes(
  sides: [(Size, Size)],
  positions: [Point],
  nearest: [Size],
  body: [Capsule],
) -> List<Bool> {
  bearings = List.filled_by(positions.size, node => body[nearest[node]].bearing(positions[node]))

  // Each node has two copies, which trade places on a side that crosses from pi to -pi. So only a
  // path that goes around the capsule joins them.
  var copies = UnionFind()
  for (a, b) in sides {
    if nearest[a] == nearest[b] and bearings[a] is some(from) and bearings[b] is some(to) {
      crosses = Int((to - from).abs() > pi)
      _ = copies.union(2 * a, 2 * b + crosses)
      _ = copies.union(2 * a + 1, 2 * b + 1 - crosses)
    }
  }

  labels = copies.labels(2 * positions.size)
  List.filled_by(positions.size, node => labels[2 * node] == labels[2 * node + 1])
}

// It doesn't matter which end of its line each direction points to.
fn midway(directions: [Point], upward: Point) -> Point? {
  var sum = Point.zero()
  for direction in directions {
    sum += if direction.dot(sum) < 0.0 { -direction } else { direction }
  }

  mean = (if sum.y < 0.0 { -sum } else { sum }).normalize() else upward
  if directions.all(direction => are_roughly_parallel(direction, mean)) { mean } else { none }
}
