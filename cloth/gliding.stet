// Where cloth may glide. There the body neither pushes it along its length nor holds it, so it
// moves until nothing pulls that way, and no further, however tight it is around. Merely taking
// away friction would let a tight skirt ride up until it fitted.

import ../body/mannequin { Mannequin }
import ../inputs/units { Point }
import ./grip { Grip }
import ./weave { Weave }

pub type Gliding {
  // It has an entry for each node, or none at all.
  glides: List<Glide?>,
}

// Gliding cloth may also slide around the body. Otherwise stretch would stay beside a seam, or in
// one triangle that has glided onto a wider part, while there's slack next to it. Without the limit
// on its speed, very taut cloth would shake.
pub const gliding_grip = Grip { friction: 0.0, max_slip: 0.3 }

// The node glides on a surface whose normal has between `least_rise` and `most_rise` of `way` in
// it.
type Glide { way: Point, least_rise: F64, most_rise: F64 }

// Which slopes hold a part that has no pins.
pub type Slopes =
  // Those that face up, such as the top of the hips. It can still be drawn up from under the knees.
  | upper

  // Those at either end of a bulge, so that it doesn't matter which end of a limb is higher.
  | both

// Cloth never glides on a surface that it would meet nearly head on, such as the top of a shoulder.
const head_on = 0.95

// A surface with this much rise is a slope.
const slope = 0.2

// As in life.
pub const nowhere = Gliding { glides: [] }

// Lets each node that has a lengthwise way glide along it, where it won't slide out of place.
pub fn Gliding.new(ways: [Point?], weave: Weave, mannequin: Mannequin, slopes: Slopes) -> Gliding {
  pinned_parts = Set.of(mannequin.anchors.keys().map(node => weave.parts[node]))
  glides = List.filled_by(ways.size, node => {
    most_rise = if pinned_parts.has(weave.parts[node]) { head_on } else { slope }
    least_rise = if slopes is :both { -most_rise } else { -head_on }
    ways[node].map(way => Glide { way, least_rise, most_rise })
  })

  Gliding { glides }
}

// Returns the way that a node glides on a surface that faces `outward`, if it does.
pub inline fn Gliding.way(self, node: Size, outward: Point) -> Point? {
  glide = try try @glides.get(node)
  if glide.least_rise < outward.dot(glide.way) < glide.most_rise { glide.way } else { none }
}
