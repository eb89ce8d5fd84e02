// Where cloth may glide. There the body neither pushes it along its length nor holds it, so it
// moves until nothing pulls that way, and no further, however tight it is around. Merely taking
// away friction would let a tight skirt ride up until it fitted.

import ../body/mannequin { Mannequin }
import ../inputs/units { Point }
import ./grip { Grip }
import ./weave { Weave }

pub type Gliding {
  // It has an entry for each node, or none at all.
  glides: List<Glide?>,

  // How gliding cloth resists sliding around the body.
  pub readonly grip: Grip,
}

// A surface holds the node up if its normal has `supporting_rise` or more of `way` in it.
type Glide { way: Point, supporting_rise: F64 }

// Cloth never glides on a surface that it would meet nearly head on, such as the top of a shoulder.
const head_on = 0.95

// A part without pins is also held up by a slope such as the top of the hips.
const slope = 0.2

// As in life.
pub const nowhere = Gliding { glides: [], grip: Grip { friction: 0.0 } }

// Lets each node that has a lengthwise way glide along it, where it won't slide out of place.
pub fn Gliding.new(ways: [Point?], weave: Weave, mannequin: Mannequin, grip: Grip) -> Gliding {
  pinned_parts = Set.of(mannequin.anchors.keys().map(node => weave.parts[node]))
  glides = List.filled_by(ways.size, node => {
    supporting_rise = if pinned_parts.has(weave.parts[node]) { head_on } else { slope }
    ways[node].map(way => Glide { way, supporting_rise })
  })

  Gliding { glides, grip }
}

// Returns the way that a node glides on a surface that faces `outward`, if it does.
pub inline fn Gliding.way(self, node: Size, outward: Point) -> Point? {
  glide = try try @glides.get(node)
  if -head_on < outward.dot(glide.way) < glide.supporting_rise { glide.way } else { none }
}
