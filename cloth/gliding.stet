// Where cloth may glide. There the body neither pushes it up or down nor holds it, so it moves
// until nothing pulls along its length, and no further, however tight it is around. Merely taking
// away friction would let a tight skirt ride up until it fitted.

import ../body/mannequin { Mannequin }

pub type Gliding =
  // As in life.
  | nowhere

  // Everywhere but on a surface that's nearly level, such as the top of a shoulder.
  | on_all_sides

  // The same, but not on a slope that faces upward, such as the top of the hips.
  | except_on_supports

// Returns where cloth can glide without sliding out of place. Without pins, slopes hold it up.
pub fn Gliding.on(mannequin: Mannequin) -> Gliding {
  if mannequin.anchors.is_empty() { :except_on_supports } else { :on_all_sides }
}

// `rise` is the upward part of the surface's normal.
pub inline fn Gliding.is_allowed(self, rise: F64) -> Bool {
  match self {
    :nowhere => false
    :on_all_sides => -0.95 < rise < 0.95
    :except_on_supports => -0.95 < rise < 0.2
  }
}
