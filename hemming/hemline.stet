// A new hem, drawn across a flat piece.

import ../fitting/shape { ClothPoint }
import ../inputs/problem { Problem }
import ../inputs/units { Flat }
import ./curve { Curve }
import ./side { Side, match_seams }

// It runs the way that the outline does. So `start` goes up against the outline, and `end` with it.
// All of the outline between the places where it meets those two is cut away.
pub data Hemline { start: Side, end: Side, curve: Curve, is_counterclockwise: Bool }

// Draws it smoothly through the marks. The sides should be near the first and the last.
pub fn Hemline.new(
  take start: Side,
  take end: Side,
  marks: [Flat],
  is_counterclockwise: Bool,
) -> Hemline {
  var line = Hemline { start, end, curve: Curve.through(marks), is_counterclockwise }
  line.start.meet(line.curve.at(0.0), line.inward(line.curve.heading(0.0)))
  line.end.meet(line.curve.at(1.0), line.inward(line.curve.heading(1.0)))
  line
}

pub fn Hemline.piece(self) -> Int { @start.first_edge().piece }

pub fn Hemline.is_lengthened(self) -> Bool { @start.rise() < 0.0 or @end.rise() < 0.0 }

// Draws it again, once it's been cut and hung. `points` runs along it, and each is moved by `share`
// of its distance from the height.
pub fn Hemline.corrected(self, points: [ClothPoint], height: F64, share: F64) -> Hemline {
  marks = List.filled_by(points.size, i => {
    way = points[min(i + 1, points.size - 1)].spot - points[max(i - 1, 0)].spot
    points[i].spot + @inward(way) * ((height - points[i].at.y) * share)
  })

  Hemline(@start, @end, marks, @is_counterclockwise)
}

// Returns the unit vector that points into the piece, where the hem runs along `way`.
fn Hemline.inward(self, way: Flat) -> Flat {
  left = way.normalize_or_zero().perpendicular()
  if @is_counterclockwise { left } else { -left }
}

// Makes the hemlines meet at the seams, and joins any two that have risen past the slit between
// them.
pub fn matched(lines: [Hemline]) -> List<Hemline> fails Problem {
  var sides = lines.flat_map(line => [line.start, line.end])
  match_seams(edit sides)
  var met = List.filled_by(lines.size, i => {
    Hemline { ..lines[i], start: sides[2 * i], end: sides[2 * i + 1] }
  })

  loop {
    first = met.find_where(line => met.any(next => line.end.has_met(next.start))) else return met
    second = met.find_where(next => met[first].end.has_met(next.start)) else panic("it was found")
    if first == second { fail :cut_takes_piece(met[first].piece()) }

    met[first].curve = met[first].curve.joined_to(met[second].curve)
    met[first].end = met[second].end
    _ = met.remove(second)
  }
}
