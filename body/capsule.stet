// The shape that the mannequin is made of, and how far things are from it.

import ../inputs/units { Point, finest_detail, is_in_room, max_length }

// Everything within `radius` of the line between two points. If they're the same, it's a ball.
pub data Capsule { from: Point, to: Point, radius: F64 }

pub fn Capsule.is_in_range(self) -> Bool {
  is_in_room(@from) and is_in_room(@to) and finest_detail <= @radius <= max_length
}

// Returns the way to the point from the nearest part of the capsule's axis.
pub inline fn Capsule.offset_to(self, point: Point) -> Point { offset_from_line(@from, @to, point) }

// Returns how far the point is outside the capsule, which is negative if it's inside.
pub fn Capsule.clearance(self, point: Point) -> F64 { @offset_to(point).length() - @radius }

// Returns how far apart two capsules are, which is negative if they overlap.
pub fn Capsule.gap_to(self, other: Capsule) -> F64 {
  distance_between_lines(@from, @to, other.from, other.to) - @radius - other.radius
}

// Returns a unit vector along its axis, or zero for a ball.
pub fn Capsule.direction(self) -> Point { (@to - @from).normalize_or_zero() }

// Returns a point's angle around the axis, from -pi to pi, or none if it's beyond either end.
pub fn Capsule.bearing(self, point: Point) -> F64? {
  (line, offset) = (@to - @from, point - @from)
  if not 0.0 < offset.dot(line) < line.length_squared() { return none }

  across = try line.unit_perpendicular()
  offset.dot(@direction().cross(across)).atan2(offset.dot(across))
}

// Returns the least clearance of any point of a triangle.
pub fn Capsule.triangle_clearance(self, a: Point, b: Point, c: Point) -> F64 {
  var nearest = F64.infinity()
  for (start, end) in [(a, b), (b, c), (c, a)] {
    nearest = min(nearest, distance_between_lines(@from, @to, start, end))
  }

  // The nearest point is on a side, unless an end of the axis is over the face or the axis goes
  // through it.
  normal = (b - a).cross(c - a).normalize() else return nearest - @radius
  (from_height, to_height) = ((@from - a).dot(normal), (@to - a).dot(normal))
  if is_over(@from, a, b, c, normal) { nearest = min(nearest, from_height.abs()) }
  if is_over(@to, a, b, c, normal) { nearest = min(nearest, to_height.abs()) }
  if from_height * to_height < 0.0 {
    crossing = @from.mix(@to, from_height / (from_height - to_height))
    if is_over(crossing, a, b, c, normal) { nearest = 0.0 }
  }

  nearest - @radius
}

inline fn offset_from_line(from: Point, to: Point, point: Point) -> Point {
  (line, offset) = (to - from, point - from)
  along = offset.dot(line)
  if along <= 0.0 { return offset }
  if along >= line.length_squared() { return point - to }
  offset - line * (along / line.length_squared())
}

fn distance_between_lines(a: Point, b: Point, c: Point, d: Point) -> F64 {
  var nearest = min(
    min(offset_from_line(a, b, c).length(), offset_from_line(a, b, d).length()),
    min(offset_from_line(c, d, a).length(), offset_from_line(c, d, b).length()),
  )

  // Lines that aren't parallel may be nearest partway along both.
  normal = (b - a).cross(d - c)
  fraction = (c - a).cross(d - c).dot(normal) / normal.length_squared()
  if 0.0 < fraction < 1.0 {
    nearest = min(nearest, offset_from_line(c, d, a.mix(b, fraction)).length())
  }

  nearest
}

fn is_over(point: Point, a: Point, b: Point, c: Point, normal: Point) -> Bool {
  (b - a).cross(point - a).dot(normal) >= 0.0
    and (c - b).cross(point - b).dot(normal) >= 0.0
    and (a - c).cross(point - c).dot(normal) >= 0.0
}
