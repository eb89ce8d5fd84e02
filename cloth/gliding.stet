// Where cloth may glide. There the body neither pushes it along its length nor holds it, so it
// moves until nothing pulls that way, and no further, however tight it is around. Merely taking
// away friction would let a tight skirt ride up until it fitted.

import ../body/mannequin { Mannequin }
import ../inputs/units { Point }
import ./grip { Grip }

pub type Gliding {
  // It has an entry for each node, or none at all.
  glides: List<Glide?>,

  // How gliding cloth resists sliding around the body.
  pub readonly grip: Grip,
}

// A surface holds the node up if its normal has `supporting_rise` or more of `way` in it.
type Glide { way: Point, supporting_rise: F64 }

// Cloth never glides on a surface that it would meet nearly head on, such as the top of a shoulder.
const head_on = 0.95

// Without pins, it's also held up by a slope such as the top of the hips.
const slope = 0.2

// As in life.
pub const nowhere = Gliding { glides: [], grip: Grip { friction: 0.0 } }

// Lets each node that has a lengthwise way glide along it, where it won't slide out of place.
pub fn Gliding.new(ways: [Point?], mannequin: Mannequin, grip: Grip) -> Gliding {
  supporting_rise = if mannequin.anchors.is_empty() { slope } else { head_on }
  Gliding { glides: ways.map(found => found.map(way => Glide { way, supporting_rise })), grip }
}

// Returns the way that a node glides on a surface that faces `outward`, if it does.
pub inline fn Gliding.way(self, node: Size, outward: Point) -> Point? {
  glide = try try @glides.get(node)
  if -head_on < outward.dot(glide.way) < glide.supporting_rise { glide.way } else { none }
}
