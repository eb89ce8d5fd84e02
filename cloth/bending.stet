// How two triangles that share a side resist being folded along it.

import ../inputs/units { Flat, Point }

// The weights sum the four nodes' positions to zero whenever the triangles lie flat, and otherwise
// to a vector that grows with the fold. The hinge's energy is half of that vector's square.
pub type Hinge { nodes: [u32; 4], weights: [F64; 4] }

// One of a hinge's triangles, as it was cut. Its shared side is from `from` to `to`.
pub data Wing { from: Flat, to: Flat, tip: Flat, tip_node: Size, rigidity: F64 }

// Rigidity is measured on a narrow strip. A strip of hinges also curls across its width, which
// leaves it 8/9 as rigid as a wide sheet.
const strip_factor = 9.0 / 8.0

// The two wings may be from different pieces, and their shared sides may differ in length.
pub fn Hinge.new(from_node: Size, to_node: Size, a: Wing, b: Wing) -> Hinge {
  (along_a, height_a) = a.tip_place()
  (along_b, height_b) = b.tip_place()
  length = min((a.to - a.from).length(), (b.to - b.from).length())
  scale = (strip_factor * min(a.rigidity, b.rigidity) * 2.0 * length / (height_a + height_b)).sqrt()
  (tip_a, tip_b) = (scale / height_a, scale / height_b)
  to = -(tip_a * along_a + tip_b * along_b)

  Hinge {
    nodes: [u32(from_node), u32(to_node), u32(a.tip_node), u32(b.tip_node)],
    weights: [-(to + tip_a + tip_b), to, tip_a, tip_b],
  }
}

pub inline fn Hinge.add_forces(self, positions: [Point], edit forces: [Point]) {
  fold = positions[@nodes[0]] * @weights[0]
    + positions[@nodes[1]] * @weights[1]
    + (positions[@nodes[2]] * @weights[2] + positions[@nodes[3]] * @weights[3])
  for k in 0..4 { forces[@nodes[k]] -= fold * @weights[k] }
}

// Adds a bound on how fast each node's force can grow as the nodes move.
pub fn Hinge.add_stiffness(self, edit stiffness: [F64]) {
  total = @weights.sum(weight => weight.abs())
  for k in 0..4 { stiffness[@nodes[k]] += @weights[k].abs() * total }
}

// Returns how far along the shared side the tip is, as a fraction, and how far it is from it.
fn Wing.tip_place(self) -> (F64, F64) {
  (side, tip) = (@to - @from, @tip - @from)
  (tip.dot(side) / side.length_squared(), tip.cross(side).abs() / side.length())
}
