// All that's fixed about a garment's cloth: its mass, and how it resists stretching and bending.

import graph { UnionFind }
import ../cutting/mesh { Mesh }
import ../inputs/pattern { Fabric }
import ../inputs/units { Point }
import ./bending { Hinge, Wing }
import ./grip { Grip }
import ./stretching { Patch }

pub const gravity = 9.81

// The tension, in newtons per meter, at which a fabric has used up its give. A very heavy fabric
// takes the weight of this many meters of it.
const firm_pull = 100.0
const firm_length = 20.0

// The speed of a tug through the heaviest cloth, in meters per second. Stiffer cloth would need
// shorter ticks, and this is stiff enough that a meter of it stretches 1 mm under its own weight.
const tug_speed = 70.0

// Cloth resists a push as if it were this many meters of its own weight, plus what its stiffness
// adds. With much less it would shrink where it should fold, and with much more it would lock.
const least_push = 1.0
const push_per_bending_length = 150.0

// Cloth digs into the body once it has used this much of its give.
const taut = 0.75

// Cloth that's stretched by less than this isn't made firm, since it may need to fold.
const barely_stretched = 0.005

// A node is stable while its stiffness, over its inertia, times a tick squared, is less than this.
const stable_limit = 2.6

// Forces are taken this much of a tick ahead, which damps vibrations within the cloth.
pub const look_ahead = 0.25

pub data Node {
  // 1 over its inertia. A node among thin triangles gets more inertia than its mass, so that it
  // doesn't shorten everyone's tick. That doesn't add to its weight or change where it settles.
  mobility: F64,

  weight: F64,  // In newtons.
  drag: F64,    // The part of its speed that the air takes, per second.
  grip: Grip,
}

pub type Weave {
  pub readonly nodes: List<Node>,
  pub readonly patches: List<Patch>,  // One for each of the mesh's triangles.
  hinges: List<Hinge>,

  // A *part* is all the cloth that's sewn together. This has the first node of each node's part.
  pub readonly parts: List<Size>,

  // The longest time, in seconds, that the cloth can be moved on by at once.
  pub readonly tick: F64,
}

// `fabrics` has one for each piece.
pub fn Weave.new(mesh: Mesh, fabrics: [Fabric]) -> Weave {
  // Stretch is measured between each triangle's own nodes, against its shape on the flat pattern.
  claim result.patches.size == mesh.triangles.size
  claim every index, triangle in mesh.triangles {
    result.patches[index].is_cut_as(mesh.nodes_of(triangle), mesh.spots_of(triangle))
  }

  pull = pull_at_give(fabrics)
  var fastest_tug = tug_speed
  for fabric in fabrics {
    fastest_tug = max(fastest_tug, (pull / fabric.give / fabric.weight).sqrt())
  }

  tick = 0.47 * mesh.spacing / fastest_tug

  var patches = List<Patch>(), shares = List.filled(mesh.node_count, Share {})
  for triangle in mesh.triangles {
    fabric = fabrics[mesh.piece_of(triangle)]
    (nodes, spots) = (mesh.nodes_of(triangle), mesh.spots_of(triangle))
    push = fabric.weight * gravity * (least_push + push_per_bending_length * fabric.bending_length)
    patches.push(Patch(nodes, spots, pull / fabric.give, push))

    area = (spots[1] - spots[0]).cross(spots[2] - spots[0]) / 6.0
    for node in nodes { shares[node].add(area, fabric) }
  }

  hinges = hinges_of(mesh, fabrics)
  var stiffness = List.filled(mesh.node_count, 0.0)
  for patch in patches { patch.add_stiffness(edit stiffness) }
  for hinge in hinges { hinge.add_stiffness(edit stiffness) }

  nodes = List.filled_by(mesh.node_count, node => {
    shares[node].to_node(pull, least_inertia: stiffness[node] * tick * tick / stable_limit)
  })

  Weave { nodes, patches, hinges, parts: parts_of(mesh), tick }
}

// Returns the same cloth, with another grip, and no resistance to anything but a pull.
pub fn Weave.limp(self, grip: Grip) -> Weave {
  nodes = @nodes.map(node => Node { ..node, grip })
  patches = @patches.map(patch => patch.limp())
  Weave { nodes, patches, hinges: [], parts: copy @parts, tick: @tick }
}

// Returns the same cloth, in which only some of the nodes have weight.
pub fn Weave.weighted(self, has_weight: [Bool]) -> Weave {
  var weave = self
  for i, has in has_weight {
    if not has { weave.nodes[i].weight = 0.0 }
  }

  weave
}

// Returns the same cloth, with another grip for the chosen nodes.
pub fn Weave.gripping(self, is_chosen: [Bool], grip: Grip) -> Weave {
  var weave = self
  for i, chosen in is_chosen {
    if chosen { weave.nodes[i].grip = grip }
  }

  weave
}

// Returns the same cloth, made firm in each triangle that's stretched and has only chosen nodes.
pub fn Weave.firmed(self, is_chosen: [Bool], positions: [Point]) -> Weave {
  var weave = self
  for index, patch in @patches {
    if patch.nodes.all(node => is_chosen[node]) and patch.stretch(positions) > barely_stretched {
      weave.patches[index] = patch.firm()
    }
  }

  weave
}

// Returns the nodes at the ends of each side of each triangle, in both orders.
pub fn Weave.sides(self) -> List<(Size, Size)> {
  var sides = List<(Size, Size)>()
  for patch in @patches {
    for k in 0..3 {
      (a, b) = (patch.nodes[k], patch.nodes[(k + 1) % 3])
      sides.extend([(a, b), (b, a)])
    }
  }

  sides
}

// Returns how much each triangle is stretched.
pub fn Weave.stretches(self, positions: [Point]) -> List<F64> {
  claim result.size == @patches.size
  claim every index, patch in @patches { identical(result[index], patch.stretch(positions)) }

  @patches.map(patch => patch.stretch(positions))
}

// Whether no triangle has used more than its give.
pub spec fn Weave.is_within(self, gives: [F64], positions: [Point]) -> Bool {
  every index, patch in @patches {
    // These say the same of any real give, but the prover can't get from one to the other.
    gives.get(index) is some(give)
      and patch.stretch(positions) <= give
      and patch.stretch(positions) / give <= 1.0
  }
}

// Returns, for each node, the greatest stretch in its part, as a fraction of the give. `gives` has
// one for each triangle.
pub fn Weave.most_give_used(self, positions: [Point], gives: [F64]) -> List<F64> {
  claim if @is_within(gives, positions) {
    every used in result { used <= 1.0 }
  }

  var most = List.filled(@parts.size, 0.0)
  for index, patch in @patches {
    part = @parts[patch.nodes[0]]
    most[part] = max(most[part], patch.stretch(positions) / gives[index])
  }

  @parts.map(part => most[part])
}

// Adds the cloth's own forces on each node.
pub fn Weave.add_forces(self, positions: [Point], edit forces: [Point]) {
  for patch in @patches { patch.add_forces(positions, edit forces) }
  for hinge in @hinges { hinge.add_forces(positions, edit forces) }
}

// Returns the tension at which each fabric reaches its give. If the garment has to be softened for
// the sake of speed, all of it is softened alike, so its fabrics still share out a stretch rightly.
fn pull_at_give(fabrics: [Fabric]) -> F64 {
  var heaviest = 0.0, least_give = F64.infinity()
  for fabric in fabrics {
    (heaviest, least_give) = (max(heaviest, fabric.weight), min(least_give, fabric.give))
  }

  min(
    max(firm_pull, heaviest * gravity * firm_length),
    tug_speed * tug_speed * heaviest * least_give,
  )
}

// The cloth around a node, which on a seam may be of several fabrics.
type Share { area: F64 = 0.0, mass: F64 = 0.0, friction_area: F64 = 0.0 }

fn Share.add(edit self, area: F64, fabric: Fabric) {
  @area += area
  @mass += area * fabric.weight
  @friction_area += area * fabric.friction
}

fn Share.to_node(self, pull: F64, least_inertia: F64) -> Node {
  mobility = 1.0 / max(@mass, least_inertia)
  Node {
    mobility,
    weight: @mass * gravity,
    drag: 2.5 + 0.2 * @area / @mass,  // The air slows light cloth more.
    grip: Grip { friction: @friction_area / @area, digs_in_at: taut * pull * @area * mobility },
  }
}

fn parts_of(mesh: Mesh) -> List<Size> {
  var sewn = UnionFind()
  for triangle in mesh.triangles {
    nodes = mesh.nodes_of(triangle)
    _ = sewn.union(nodes[0], nodes[1])
    _ = sewn.union(nodes[0], nodes[2])
  }

  sewn.labels(mesh.node_count)
}

// Hinges are found by nodes and not by vertices, so that cloth also resists folding at a seam.
fn hinges_of(mesh: Mesh, fabrics: [Fabric]) -> List<Hinge> {
  var hinges = List<Hinge>(), first_wings = Map<(Size, Size), Wing>()
  for triangle in mesh.triangles {
    fabric = fabrics[mesh.piece_of(triangle)]
    rigidity = fabric.weight * gravity * fabric.bending_length.powi(3)
    (nodes, spots) = (mesh.nodes_of(triangle), mesh.spots_of(triangle))
    for tip in 0..3 {
      (i, j) = ((tip + 1) % 3, (tip + 2) % 3)
      (from, to) = if nodes[i] < nodes[j] { (i, j) } else { (j, i) }
      wing = Wing {
        from: spots[from],
        to: spots[to],
        tip: spots[tip],
        tip_node: nodes[tip],
        rigidity,
      }

      match first_wings.get((nodes[from], nodes[to])) {
        some(first) => hinges.push(Hinge(nodes[from], nodes[to], first, wing))
        none => first_wings[(nodes[from], nodes[to])] = wing
      }
    }
  }

  hinges
}
