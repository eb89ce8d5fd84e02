// A new hem, drawn across a flat piece.

import ../fitting/shape { ClothPoint }
import ../inputs/problem { Problem }
import ../inputs/units { Flat }
import ./curve { Curve }
import ./seams { match_seams }
import ./side { Side }

// It runs the way that the outline does. One that has no ends goes all around its piece, as a
// veil's does, and takes the place of the whole outline.
pub data Hemline {
  piece: Size,
  is_counterclockwise: Bool,
  ends: Ends?,
  curve: Curve,

  // How often it has hung with a corner tucked up. It's cut with one more edge for each, since
  // that changes the triangles there.
  tucks: Size = 0,
}

// `start` goes up against the outline, and `end` with it. All of the outline between the places
// where the hemline meets those two is cut away.
pub data Ends { start: Side, end: Side }

// In meters.
const least_tuck = 0.01

// Draws it smoothly through the marks. Any ends should be near the first and the last.
pub fn Hemline.new(piece: Size, is_counterclockwise: Bool, ends: Ends?, marks: [Flat]) -> Hemline {
  curve = if ends is none { Curve.around(marks) } else { Curve.through(marks) }
  var line = Hemline { piece, is_counterclockwise, ends, curve }
  (first, last) = (line.inward(curve.heading(0.0)), line.inward(curve.heading(1.0)))
  if edit line.ends is some(own) {
    own.start.meet(curve.at(0.0), first)
    own.end.meet(curve.at(1.0), last)
  }

  line
}

pub fn Hemline.is_lengthened(self) -> Bool {
  @ends is some(ends) and (ends.start.rise() < 0.0 or ends.end.rise() < 0.0)
}

// Carries it on across the gap at its end, and along the hemline that starts there.
pub fn Hemline.joined_to(self, next: Hemline) -> Hemline {
  (some(before), some(after)) = (@ends, next.ends) else panic("a gap has an end on each side")
  ends = Ends { start: before.start, end: after.end }
  Hemline { ..self, ends, curve: @curve.joined_to(next.curve) }
}

// Draws it again, once it's been cut and hung. `points` runs along it, and each is moved by `share`
// of its distance from the height.
pub fn Hemline.corrected(self, points: [ClothPoint], height: F64, share: F64) -> Hemline {
  heights = untucked_heights(points)
  marks = List.filled_by(points.size, i => {
    way = points[min(i + 1, points.size - 1)].spot - points[max(i - 1, 0)].spot
    points[i].spot + @inward(way) * ((height - heights[i]) * share)
  })

  is_tucked = [0, points.size - 1].any(end => heights[end] != points[end].at.y)
  Hemline { ..Hemline(@piece, @is_counterclockwise, @ends, marks), tucks: @tucks + Int(is_tucked) }
}

// The one node at the foot of a seam can flip up as the seam is closed, and stay there. That says
// nothing about the length, so this gives an end that's out of line its neighbor's height.
pub fn untucked_heights(points: [ClothPoint]) -> List<F64> {
  var heights = points.map(point => point.at.y)
  if heights.size < 3 { return heights }

  for (end, way) in [(0, 1), (heights.size - 1, -1)] {
    (next, beyond) = (heights[end + way], heights[end + 2 * way])
    if heights[end] > next + (next - beyond).abs() + least_tuck { heights[end] = next }
  }

  heights
}

// Returns the unit vector that points into the piece, where the hem runs along `way`.
fn Hemline.inward(self, way: Flat) -> Flat {
  left = way.normalize_or_zero().perpendicular()
  if @is_counterclockwise { left } else { -left }
}

// Makes the hemlines meet at the seams, and joins any two that have risen past the slit between
// them.
pub fn match_ends(edit lines: List<Hemline>) fails Problem {
  var sides = lines.filter_map(line => line.ends).flat_map(ends => [ends.start, ends.end])
  match_seams(edit sides)
  for edit line in lines {
    if line.ends is not none {
      line.ends = Ends { start: sides.remove(0), end: sides.remove(0) }
    }
  }

  while find_met(lines) is some((first, second)) {
    if first == second { fail :cut_takes_piece(lines[first].piece) }
    lines[first] = lines[first].joined_to(lines[second])
    _ = lines.remove(second)
  }
}

// Finds a hemline whose end has met the start of a second.
fn find_met(lines: [Hemline]) -> (Size, Size)? {
  for first, line in lines {
    for second, next in lines {
      if line.ends is some(before)
          and next.ends is some(after)
          and before.end.has_met(after.start) {
        return (first, second)
      }
    }
  }

  none
}
