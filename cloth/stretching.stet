// How a triangle of cloth resists a change to the shape that it was cut in.
//
// It's stiff against a pull in any direction, and soft against a push. Real cloth buckles under a
// push, in wrinkles that are finer than the mesh, and triangles that resisted it would lock the
// mesh and make silk hang like card.

import ../cutting/triangulation { Triangle }
import ../inputs/units { Flat, Point }

// The flat triangle is laid with its first side along u, so that its corners are at (0, 0),
// (1 / per_base, 0) and (lean, 1 / per_height).
pub type Patch {
  pub readonly nodes: [u32; 3],
  per_base: F64,
  lean: F64,
  per_height: F64,

  // These are stiffnesses, times the triangle's area.
  against_pull: F64,
  against_push: F64,
}

// The stiffnesses are in newtons per meter, for each unit of stretch.
pub fn Patch.new(nodes: Triangle, spots: [Flat; 3], against_pull: F64, against_push: F64) -> Patch {
  (base, side) = (spots[1] - spots[0], spots[2] - spots[0])
  area = base.cross(side) / 2.0
  Patch {
    nodes: [u32(nodes[0]), u32(nodes[1]), u32(nodes[2])],
    per_base: 1.0 / base.length(),
    lean: side.dot(base) / base.length(),
    per_height: base.length() / (2.0 * area),
    against_pull: against_pull * area,
    against_push: against_push * area,
  }
}

// Whether it has the nodes and the flat shape of this triangle, however stiff it is.
pub spec fn Patch.is_cut_as(self, nodes: Triangle, spots: [Flat; 3]) -> Bool {
  (base, side) = (spots[1] - spots[0], spots[2] - spots[0])
  (every k in 0..3 { @nodes[k] == nodes[k] })
    and identical(@per_base, 1.0 / base.length())
    and identical(@lean, side.dot(base) / base.length())
    and identical(@per_height, base.length() / (2.0 * (base.cross(side) / 2.0)))
}

// Returns the same triangle, with no resistance to a push.
pub fn Patch.limp(self) -> Patch { Patch { ..self, against_push: 0.0 } }

// Returns the same triangle, which resists a push as it does a pull.
pub fn Patch.firm(self) -> Patch { Patch { ..self, against_push: @against_pull } }

// Returns how much longer the triangle is than it was cut, as a fraction, in the direction where
// that's most. It's negative if the triangle is slack in every direction.
pub fn Patch.stretch(self, positions: [Point]) -> F64 {
  (u, v) = @axes(positions)
  (uu, vv) = (u.length_squared(), v.length_squared())
  ((uu + vv) / 2.0 + ((uu - vv) / 2.0).hypot(u.dot(v))).sqrt() - 1.0
}

pub inline fn Patch.add_forces(self, positions: [Point], edit forces: [Point]) {
  (u, v) = @axes(positions)
  (uu, vv, uv) = (u.length_squared(), v.length_squared(), u.dot(v))

  // The squares of the two principal stretches are `mean` plus and minus `spread`.
  (mean, bias) = ((uu + vv) * 0.5, (uu - vv) * 0.5)
  spread = (bias * bias + uv * uv + 1e-30).sqrt()
  (most, least) = (@stress(mean + spread), @stress(mean - spread))
  (even, uneven) = ((most + least) * 0.5, (most - least) * 0.5 / spread)

  on_third = (u * (uneven * uv) + v * (even - uneven * bias)) * @per_height
  on_second = (u * (even + uneven * bias) + v * (uneven * uv) - on_third * @lean) * @per_base
  forces[@nodes[0]] += on_second + on_third
  forces[@nodes[1]] -= on_second
  forces[@nodes[2]] -= on_third
}

// Adds a bound on how fast each corner's force can grow as the corners move.
pub fn Patch.add_stiffness(self, edit stiffness: [F64]) {
  second = Flat { x: @per_base, y: -@lean * @per_base * @per_height }
  third = Flat { x: 0.0, y: @per_height }
  slopes = [-second - third, second, third]
  for k in 0..3 {
    coupling = slopes.sum(slope => slope.dot(slopes[k]).abs())
    stiffness[@nodes[k]] += steepest_slope * max(@against_pull, @against_push) * coupling
  }
}

// Returns what the flat triangle's two axes have become in the room.
inline fn Patch.axes(self, positions: [Point]) -> (Point, Point) {
  origin = positions[@nodes[0]]
  u = (positions[@nodes[1]] - origin) * @per_base
  (u, (positions[@nodes[2]] - origin - u * @lean) * @per_height)
}

// However far it's stretched, cloth with this stress is never more than this many times as stiff as
// it starts out. That's what keeps a garment that's far too small from blowing up.
const steepest_slope = 1.25

inline fn Patch.stress(self, squared_stretch: F64) -> F64 {
  stiffness = if squared_stretch > 1.0 { @against_pull } else { @against_push }
  stiffness * (squared_stretch - 1.0) / (squared_stretch + 1.0)
}
