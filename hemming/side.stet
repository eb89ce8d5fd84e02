// The edges that run up from each end of a hem, and where the new hem meets them.

import ../cutting/arc { Arc, arc_along }
import ../cutting/lines { Course, Courses }
import ../inputs/pattern { Edge, Pattern }
import ../inputs/units { Flat, finest_detail }

// An edge of a side, which runs away from the hem.
pub data Segment { edge: Edge, arc: Arc, course: Course }

pub type Side {
  // These go on around the outline, until it comes back to a hem.
  pub readonly segments: List<Segment>,

  // The new hem is this far along one of them. On the first, the fraction is negative if the side
  // is lengthened.
  pub readonly segment: Size = 0,
  pub readonly fraction: F64 = 0.0,
}

// A hem that would leave less of an edge than this, or add less, meets the corner instead.
pub const shortest_edge = 2.0 * finest_detail

// `first` runs up from a corner of the hem. `courses` is from `shared_courses`.
pub fn Side.new(pattern: Pattern, courses: Courses, first: Edge) -> Side {
  count = pattern.pieces[first.piece].outline.size
  var segments = List<Segment>(), edge = first
  while not pattern.is_hem(edge) {
    segments.push(Segment { edge, arc: arc_along(edge, pattern), course: courses[edge] })
    next = if edge.is_forward(count) { edge.to + 1 } else { edge.to - 1 }
    edge = Edge { ..edge, from: edge.to, to: next.floor_mod(count) }
  }

  Side { segments }
}

// These are the same side of like pieces. It returns the first, at their mean rise.
pub fn Side.mean(sides: [Side]) -> Side {
  var mean = sides[0]
  mean.raise(sides.sum(side => side.rise()) / F64(sides.size) - mean.rise())
  mean
}

// Returns the edge that runs up from the old hem, and the one that the new hem meets.
pub fn Side.first_edge(self) -> Edge { @segments[0].edge }
pub fn Side.cut_edge(self) -> Edge { @segments[@segment].edge }

pub fn Side.spot(self) -> Flat { @segments[@segment].arc.extended_to(@fraction) }

// Returns the unit vector that it runs along there, away from the hem.
pub fn Side.upward(self) -> Flat { @segments[@segment].arc.heading(max(@fraction, 0.0)) }

// Returns how far up it the new hem is from the old one, in meters.
pub fn Side.rise(self) -> F64 { @rise_to(@segment, @fraction) }

// Whether the other side comes along the same edges from their far end.
pub fn Side.faces(self, other: Side) -> Bool {
  @segments[@segments.size - 1].edge == other.first_edge().reversed()
}

// Whether it faces the other side, and leaves nothing between.
pub fn Side.has_met(self, other: Side) -> Bool {
  @faces(other) and @rise() + other.rise() > @rise_to(@segments.size - 1, 1.0) - shortest_edge
}

pub fn Side.rise_to(self, segment: Size, fraction: F64) -> F64 {
  @segments[..segment].sum(below => below.arc.length()) + fraction * @segments[segment].arc.length()
}

// The new hem stops at the side's far end.
pub fn Side.raise(edit self, distance: F64) {
  var segment = 0, left = @rise() + distance
  while segment + 1 < @segments.size and left >= @segments[segment].arc.length() {
    left -= @segments[segment].arc.length()
    segment += 1
  }

  @move_to(segment, min(left / @segments[segment].arc.length(), 1.0))
}

// Moves the new hem to where the side crosses a line through `spot`. `inward` is a unit vector
// that's square to that line. A side that stays below it is passed over, but one that never comes
// down to it is left as it was.
pub fn Side.meet(edit self, spot: Flat, inward: Flat) {
  (start, gap) = (@rise(), (spot - @spot()).dot(inward).abs())
  for _ in 0..12 { @raise((spot - @spot()).dot(inward).clamp(-gap, gap)) }
  if (@spot() - spot).dot(inward) > gap / 2.0 { @raise(start - @rise()) }
}

pub fn Side.move_to(edit self, segment: Size, fraction: F64) {
  is_at_next = fraction == 1.0 and segment + 1 < @segments.size
  (@segment, @fraction) = if is_at_next { (segment + 1, 0.0) } else { (segment, fraction) }
}
