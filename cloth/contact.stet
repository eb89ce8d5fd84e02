// Keeps cloth out of the mannequin and above the floor.
//
// Only nodes are pushed, but each is kept far enough out that the triangles between them clear the
// body too. If a triangle fits in a circle of radius s, and its corners are sqrt(r^2 + s^2) or more
// from a capsule's axis, then all of it is at least r from the axis. So s is a node's *standoff*.
// It grows as the cloth stretches, and even a thin capsule can't slip between the nodes.

import ../body/capsule { Capsule }
import ../inputs/units { Point, up }
import ./cloth { Cloth, Touch }
import ./gliding { Gliding, gliding_grip, nowhere }
import ./weave { Weave }

// Half of the cloth's thickness.
const skin = 0.0003

// A triangle that a capsule had pierced would push itself ever wider without this limit.
const max_standoff = 0.12

// Once a pose has been held for this many seconds, standoffs only grow. Thin triangles change so
// much as they move that their standoffs could otherwise rise and fall, and shake them, forever.
const shrinking_time = 5.0

// In a crease, a push out of one capsule can be a push into another.
const max_passes = 8

// A capsule as it is in one tick. `velocity` is that of its `from`, and `spin` is in radians per
// second.
pub data Solid { capsule: Capsule, velocity: Point = Point.zero(), spin: Point = Point.zero() }

pub inline fn Solid.velocity_at(self, point: Point) -> Point {
  @velocity + @spin.cross(point - @capsule.from)
}

// What the standoffs are chosen for.
pub type Standoff =
  // No part of a triangle is in the body.
  | clear

  // The same, except beside a pin or between two limbs. Cloth that's being drawn in from afar is
  // stretched, and its wide standoff would keep it from getting there.
  | dressing

  // A ring of triangles is as long as the way around the body. Their middles then dip into it, and
  // the cloth has no thickness. `ways` has each node's lengthwise way, which such rings go around.
  | true_length(ways: List<Point?>)

// The nodes that may touch the body soon. `gap` is how far the cloth floats off it.
pub type Contacts { nodes: List<NearNode>, solids: List<u32>, gap: F64 }

// It's near the solids in `Contacts.solids[first..end]`.
type NearNode { node: u32, first: u32, end: u32, squared_standoff: F64 }

// `margin` is how far a node and a solid may close in before this is called again.
pub fn Contacts.find(
  edit cloth: Cloth,
  weave: Weave,
  is_pinned: [Bool],
  solids: [Solid],
  margin: F64,
  standoff: Standoff = :clear,
) -> Contacts {
  may_shrink = standoff is not :clear or cloth.held_for < shrinking_time
  for node, needed in squared_standoffs(cloth.positions, weave, is_pinned, solids, standoff) {
    // A standoff that followed every change would keep nudging the cloth, which then never rests.
    edit kept = cloth.squared_standoffs[node]
    if kept < needed or (may_shrink and kept > 1.15 * needed) { kept = 1.05 * needed }
  }

  gap = if standoff is :true_length(_) { 0.0 } else { skin }
  var found = Contacts { nodes: [], solids: [], gap }
  for node, full in cloth.squared_standoffs {
    if is_pinned[node] { continue }

    first = u32(found.solids.size)
    extra = gap + full.sqrt() + margin
    for index, solid in solids {
      reach = solid.capsule.radius + extra
      if solid.capsule.offset_to(cloth.positions[node]).length_squared() < reach * reach {
        found.solids.push(u32(index))
      }
    }

    end = u32(found.solids.size)
    if end > first {
      squared_standoff = if standoff is :dressing {
        min(full, most_to_pass(solids, found.solids[first..end]))
      } else {
        full
      }

      found.nodes.push(NearNode { node: u32(node), first, end, squared_standoff })
    }
  }

  found
}

// Undoes whatever the last tick, which lasted `seconds`, moved into the body or the floor.
pub fn Contacts.resolve(
  self,
  edit cloth: Cloth,
  weave: Weave,
  solids: [Solid],
  seconds: F64,
  gliding: Gliding = nowhere,
) {
  for near in @nodes {
    var last_touched = -1
    for _ in 0..max_passes {
      var has_moved = false
      for index in @solids[near.first..near.end] {
        if index == last_touched { continue }

        solid = solids[index]
        position = cloth.positions[near.node]
        offset = solid.capsule.offset_to(position)
        radius = solid.capsule.radius + @gap
        squared_reach = radius * radius + near.squared_standoff
        if offset.length_squared() >= squared_reach { continue }

        distance = offset.length()
        outward = if distance > 1e-9 { offset / distance } else { any_way_out(solid.capsule) }
        depth = squared_reach.sqrt() - distance
        touch = Touch { outward, depth, velocity: solid.velocity_at(position), radius }
        if gliding.way(near.node, outward) is some(way) {
          cloth.push_out_across(way, near.node, touch, gliding_grip, seconds)
        } else {
          cloth.push_out(near.node, touch, weave.nodes[near.node].grip, seconds)
        }

        (has_moved, last_touched) = (true, Int(index))
      }

      if not has_moved { break }
    }
  }

  for index, node in weave.nodes {
    depth = skin - cloth.positions[index].y
    if depth > 0.0 {
      touch = Touch { outward: up, depth, velocity: Point.zero(), radius: 0.0 }
      cloth.push_out(index, touch, node.grip, seconds)
    }
  }
}

// Whether a node with this squared standoff could rest at `position`, as far as one capsule goes.
pub fn has_room(position: Point, squared_standoff: F64, capsule: Capsule) -> Bool {
  capsule.offset_to(position).length_squared() >= (capsule.radius + skin).powi(2) + squared_standoff
}

// Returns a squared standoff with which a node can pass between any two of the solids that are
// `near` it, unless they touch. A standoff s keeps it less than s^2 / 2r off a capsule.
fn most_to_pass(solids: [Solid], near: [u32]) -> F64 {
  var most = F64.infinity()
  for i, first in near {
    for second in near[i + 1..] {
      (a, b) = (solids[first].capsule, solids[second].capsule)
      room = a.gap_to(b) - 2.0 * skin
      if room > 0.0 { most = min(most, min(a.radius, b.radius) * room / 2.0) }
    }
  }

  most
}

fn any_way_out(capsule: Capsule) -> Point {
  (capsule.to - capsule.from).unit_perpendicular() else up
}

fn squared_standoffs(
  positions: [Point],
  weave: Weave,
  is_pinned: [Bool],
  solids: [Solid],
  standoff: Standoff,
) -> List<F64> {
  var standoffs = List.filled(positions.size, 0.0)
  for patch in weave.patches {
    (a, b, c) = (patch.nodes[0], patch.nodes[1], patch.nodes[2])
    ab = (positions[b] - positions[a]).length_squared()
    bc = (positions[c] - positions[b]).length_squared()
    ca = (positions[a] - positions[c]).length_squared()

    var needed = squared_enclosing_radius(ab, bc, ca)
    match standoff {
      :true_length(_) => needed /= 4.0
      :dressing => {}
      :clear => {
        // A pin may be right on the body, and a side then has to leave it at a tangent.
        if is_pinned[a] { needed = max(needed, max(ab, ca)) }
        if is_pinned[b] { needed = max(needed, max(ab, bc)) }
        if is_pinned[c] { needed = max(needed, max(bc, ca)) }
      }
    }

    needed = min(needed, max_standoff * max_standoff)
    for node in patch.nodes { standoffs[node] = max(standoffs[node], needed) }
  }

  if standoff is :true_length(ways) {
    for node, extra in over_crests(positions, weave, solids, ways) { standoffs[node] += extra }
  }

  standoffs
}

// The widest part of a bulge, such as an elbow, may lie between two rings of nodes, where it would
// go unmeasured. A ring that's t from the crest of a ball has a squared radius that's t^2 too
// small. This returns what to add to each node's squared standoff, so that the nearer ring has the
// crest's full length.
fn over_crests(positions: [Point], weave: Weave, solids: [Solid], ways: [Point?]) -> List<F64> {
  beyond_crest = List.filled_by(positions.size, node => {
    nearest = try solids.find_min_by(solid => solid.capsule.clearance(positions[node]))
    some((nearest, solids[nearest].capsule.offset_to(positions[node]).dot(try ways[node])))
  })

  var extras = List.filled(positions.size, 0.0)
  for patch in weave.patches {
    for k in 0..3 {
      (a, b) = (patch.nodes[k], patch.nodes[(k + 1) % 3])
      (solid_a, t_a) = beyond_crest[a] else continue
      (solid_b, t_b) = beyond_crest[b] else continue
      if solid_a == solid_b and t_a * t_b < 0.0 {
        for node in [a, b] { extras[node] = max(extras[node], min(t_a * t_a, t_b * t_b)) }
      }
    }
  }

  extras
}

// Takes the squares of a triangle's sides.
fn squared_enclosing_radius(a: F64, b: F64, c: F64) -> F64 {
  longest = max(a, max(b, c))
  is_acute = 2.0 * longest < a + b + c
  if is_acute { a * b * c / (4.0 * a * b - (a + b - c) * (a + b - c)) } else { longest / 4.0 }
}
