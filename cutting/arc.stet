// The edges of a piece, each of which is a straight line or part of a circle.

import ../inputs/pattern { Edge, Pattern, Piece }
import ../inputs/units { Flat, turned }

pub type Arc {
  from: Flat,
  to: Flat,

  // Half of the angle that it turns through. It's positive if the arc bows to the right.
  half_angle: F64,
}

// Edge i runs from corner i to the next one.
pub fn edges_of(piece: Piece) -> List<Arc> {
  corners = piece.outline
  List.filled_by(corners.size, i => {
    Arc.new(corners[i].at, corners[(i + 1) % corners.size].at, corners[i].bow)
  })
}

// Returns the arc from an edge's `from` to its `to`.
pub fn arc_along(edge: Edge, pattern: Pattern) -> Arc {
  corners = pattern.pieces[edge.piece].outline
  (from, to) = (corners[edge.from], corners[edge.to])
  if edge.is_forward(corners.size) { return Arc.new(from.at, to.at, from.bow) }
  Arc.new(to.at, from.at, to.bow).reversed()
}

pub fn Arc.new(from: Flat, to: Flat, bow: F64) -> Arc {
  half_angle = 2.0 * (2.0 * bow / (to - from).length()).atan()
  Arc { from, to, half_angle: if half_angle.abs() < 1e-7 { 0.0 } else { half_angle } }
}

pub fn Arc.reversed(self) -> Arc { Arc { from: @to, to: @from, half_angle: -@half_angle } }

// How far it turns, in radians.
pub fn Arc.angle(self) -> F64 { 2.0 * @half_angle.abs() }

pub fn Arc.length(self) -> F64 {
  chord = (@to - @from).length()
  if @half_angle == 0.0 { chord } else { chord * @half_angle / @half_angle.sin() }
}

// Returns the spot that's a fraction of the way along.
pub fn Arc.at(self, fraction: F64) -> Flat {
  chord = @to - @from
  if @half_angle == 0.0 { return @from + chord * fraction }

  // The chord to that spot is the whole chord, shortened and turned to the right.
  turn = (1.0 - fraction) * @half_angle
  scale = (fraction * @half_angle).sin() / @half_angle.sin()
  @from + (chord * turn.cos() - chord.perpendicular() * turn.sin()) * scale
}

// Does the same, but carries straight on past either end.
pub fn Arc.extended_to(self, fraction: F64) -> Flat {
  if fraction <= 0.0 { return @from + @heading(0.0) * (fraction * @length()) }
  if fraction >= 1.0 { return @to + @heading(1.0) * ((fraction - 1.0) * @length()) }
  @at(fraction)
}

// Returns the bow of the part between two fractions.
pub fn Arc.bow_between(self, from: F64, to: F64) -> F64 {
  (@at(to) - @at(from)).length() / 2.0 * ((to - from) * @half_angle / 2.0).tan()
}

// Returns the unit vector that it runs along, a fraction of the way along.
pub fn Arc.heading(self, fraction: F64) -> Flat {
  turned((@to - @from).normalize_or_zero(), (2.0 * fraction - 1.0) * @half_angle)
}

// Returns how far along the arc its nearest spot is, as a fraction.
pub fn Arc.nearest(self, spot: Flat) -> F64 {
  chord = @to - @from
  offset = (spot - @from.mix(@to, 0.5)) / chord.length_squared()
  along = offset.dot(chord)
  if @half_angle == 0.0 { return (0.5 + along).clamp(0.0, 1.0) }

  // This is the spot's bearing from the circle's center, where the arc's middle is at 0.
  sine = 2.0 * @half_angle.sin()
  bearing = (along * sine).atan2(offset.cross(chord) * sine + @half_angle.cos())
  (0.5 + bearing / (2.0 * @half_angle)).clamp(0.0, 1.0)
}

pub fn Arc.distance_to(self, spot: Flat) -> F64 { (@at(@nearest(spot)) - spot).length() }
