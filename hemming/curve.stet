// Draws a line that can be cut, through marks that wander with the folds.

import vectors { vec3 }
import ../cutting/arc { Arc, edges_of }
import ../inputs/pattern { Corner, Edge, Pattern }
import ../inputs/units { Flat, finest_detail, turn_between }

// Spots that are about evenly spaced along a line.
pub type Curve { spots: List<Flat> }

// In meters. Marks are averaged over about this far to each side, which is more than a fold takes.
const reach = 0.15

// The average would cut across a tight curve, so it reaches no further than this many radians.
const reach_around = 0.4

// In meters, the distance between a curve's spots, and the usual length of an edge that's cut.
const spot_gap = 0.01
const edge_length = 0.1

// In degrees, the most that a hem may turn at a corner, and that a curve's edges are cut to.
const sharpest_turn = 15.0
const max_turn = 12.0

// There has to be at least one mark.
pub fn Curve.through(marks: [Flat]) -> Curve {
  length = distances_along(marks)[marks.size - 1]
  if length < finest_detail { return Curve { spots: [marks[0], marks[marks.size - 1]] } }

  rough = Curve.along(marks)
  width = min(reach / length, reach_around / rough.turn().abs())
  Curve { spots: List.filled_by(rough.spots.size, i => rough.average_at(i, min(width, 1.0))) }
}

// Does the same for marks that come back around to the first. It's the middle one of three laps.
pub fn Curve.around(marks: [Flat]) -> Curve {
  laps = Curve.through(marks + marks + marks)
  parts = laps.spots.size.ceil_div(3)
  spots = List.filled_by(parts, i => laps.at(F64(parts + i) / F64(3 * parts)))
  Curve { spots: spots + [spots[0]] }
}

// Follows the marks exactly.
fn Curve.along(marks: [Flat]) -> Curve {
  distances = distances_along(marks)
  length = distances[marks.size - 1]
  parts = max(parts_in(length, spot_gap), 16)
  spots = List.filled_by(parts, part => {
    distance = length * F64(part) / F64(parts)
    next = distances.partition_point(other => other <= distance)
    span = distances[next] - distances[next - 1]
    marks[next - 1].mix(marks[next], (distance - distances[next - 1]) / span)
  })

  Curve { spots: spots + [marks[marks.size - 1]] }
}

// Returns how far each mark is from the first, by way of those between.
pub fn distances_along(marks: [Flat]) -> List<F64> {
  var distances: List<F64> = [0.0]
  for i in 1..marks.size {
    distances.push(distances[i - 1] + (marks[i] - marks[i - 1]).length())
  }

  distances
}

fn parts_in(length: F64, part: F64) -> Int {
  (length / part).ceil().to_int() else panic("the pattern's lengths were checked")
}

fn Curve.length(self) -> F64 { distances_along(@spots)[@spots.size - 1] }

// Returns roughly how far it turns from end to end, in radians.
pub fn Curve.turn(self) -> F64 {
  chords = List.filled_by(8, i => @at(F64(i + 1) / 8.0) - @at(F64(i) / 8.0))
  List.filled_by(7, i => turn_between(chords[i], chords[i + 1])).sum()
}

// Fits a parabola to the spots around one, by least squares, and returns where that puts it. Unlike
// their mean, this keeps a bend and an end in place. `width` is a fraction of the curve's length.
fn Curve.average_at(self, middle: Size, width: F64) -> Flat {
  var powers = [0.0; 5], moments = [Flat.zero(); 3]
  furthest = parts_in(4.0 * width, 1.0 / F64(@spots.size - 1))
  for i in max(middle - furthest, 0)..min(middle + furthest + 1, @spots.size) {
    offset = F64(i - middle) / F64(@spots.size - 1) / width
    var term = (-offset * offset / 2.0).exp()
    for power in 0..5 {
      powers[power] += term
      if power < 3 { moments[power] += @spots[i] * term }
      term *= offset
    }
  }

  shares = vec3(powers[1], powers[2], powers[3]).cross(vec3(powers[2], powers[3], powers[4]))
  (moments[0] * shares.x + moments[1] * shares.y + moments[2] * shares.z)
    / shares.dot(vec3(powers[0], powers[1], powers[2]))
}

// Returns the spot that's a fraction of the way along.
pub fn Curve.at(self, fraction: F64) -> Flat {
  position = fraction * F64(@spots.size - 1)
  before = position.floor().to_int_clamped(0, @spots.size - 2)
  @spots[before].mix(@spots[before + 1], position - F64(before))
}

// Returns the unit vector that it runs along there.
pub fn Curve.heading(self, fraction: F64) -> Flat {
  (@at(fraction + 1e-6) - @at(fraction - 1e-6)).normalize_or_zero()
}

pub fn Curve.joined_to(self, next: Curve) -> Curve { Curve.through(@spots + next.spots) }

pub fn Curve.closed(self) -> Curve { Curve.around(@spots) }

// It's for a curve that comes back around to its first spot.
pub fn Curve.begun_near(self, spot: Flat) -> Curve {
  first = @spots.find_min_by(own => (own - spot).length()) else panic("a curve has spots")
  Curve { spots: @spots[first..@spots.size - 1] + @spots[..first + 1] }
}

// Averages the spots that are the same fraction of the way along each. There has to be a curve.
pub fn Curve.mean(curves: [Curve]) -> Curve {
  count = curves.map(curve => curve.spots.size).max() else panic("there's a curve")
  spots = List.filled_by(count, i => {
    var total = Flat.zero()
    for curve in curves { total += curve.at(F64(i) / F64(count - 1)) }
    total / F64(curves.size)
  })

  Curve { spots }
}

// Moves its ends, and spreads each move over its whole length.
pub fn Curve.between(self, from: Flat, to: Flat) -> Curve {
  (first, last) = (from - @at(0.0), to - @at(1.0))
  Curve {
    spots: List.filled_by(@spots.size, i => {
      @spots[i] + first.mix(last, F64(i) / F64(@spots.size - 1))
    }),
  }
}

// Divides it into curved edges, and returns the corner that each begins at. It has `extra` more
// than usual. Returns none if it has a kink that no edges can round off.
pub fn Curve.corners(self, extra: Size = 0) -> List<Corner>? {
  var count = max(parts_in(@length(), edge_length), 1) + extra
  loop {
    spots = List.filled_by(2 * count + 1, i => @at(F64(i) / F64(2 * count)))
    chords = List.filled_by(count, i => spots[2 * i + 2] - spots[2 * i])
    if chords.any(chord => not chord.length() >= finest_detail) { return none }

    corners = List.filled_by(count, i => {
      bow = (spots[2 * i + 1] - spots[2 * i]).cross(chords[i]) / chords[i].length()
      Corner { at: spots[2 * i], bow }
    })

    // The chords have to turn gently too, since the cloth's triangles may follow those.
    arcs = List.filled_by(count, i => Arc.new(spots[2 * i], spots[2 * i + 2], corners[i].bow))
    turns = List.filled_by(count - 1, i => [
      turn_between(arcs[i].heading(1.0), arcs[i + 1].heading(0.0)),
      turn_between(chords[i], chords[i + 1]),
    ])

    if turns.all(both => both.all(turn => turn.abs() <= max_turn.to_radians())) { return corners }
    count += 1 + count / 4
  }
}

// Whether a pattern's hem has no corner that's sharper than a leveled one may have.
pub fn has_smooth_hem(pattern: Pattern) -> Bool {
  for index, piece in pattern.pieces {
    arcs = edges_of(piece)
    for corner, arc in arcs {
      (before, after) = ((corner + arcs.size - 1) % arcs.size, (corner + 1) % arcs.size)
      is_in_hem = [before, after].all(to => pattern.is_hem(Edge { piece: index, from: corner, to }))
      turn = turn_between(arcs[before].heading(1.0), arc.heading(0.0))
      if is_in_hem and turn.abs() > sharpest_turn.to_radians() { return false }
    }
  }

  true
}
