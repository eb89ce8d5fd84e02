// A new hem, drawn across a flat piece.

import ../inputs/units { Flat }
import ./curve { Curve }
import ./side { Side }

// It runs the way that the outline does. So `start` goes up against the outline, and `end` with it.
// All of the outline between the places where it meets those two is cut away.
pub data Hemline { start: Side, end: Side, curve: Curve, is_counterclockwise: Bool }

// Draws it smoothly through the marks. The sides should be near the first and the last.
pub fn Hemline.new(
  take start: Side,
  take end: Side,
  marks: [Flat],
  is_counterclockwise: Bool,
) -> Hemline {
  var line = Hemline { start, end, curve: Curve.through(marks), is_counterclockwise }
  line.start.meet(line.curve.at(0.0), line.inward(line.curve.heading(0.0)))
  line.end.meet(line.curve.at(1.0), line.inward(line.curve.heading(1.0)))
  line
}

pub fn Hemline.piece(self) -> Int { @start.first_edge().piece }

pub fn Hemline.is_lengthened(self) -> Bool { @start.rise() < 0.0 or @end.rise() < 0.0 }

// Returns the unit vector that points into the piece, where the hem runs along `way`.
fn Hemline.inward(self, way: Flat) -> Flat {
  left = way.normalize_or_zero().perpendicular()
  if @is_counterclockwise { left } else { -left }
}
