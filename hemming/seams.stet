// Makes the new hem meet itself at each seam, so that seams that matched still do.
//
// It crosses edges that are sewn together at the same fraction, so gathers keep their ratio. But
// edges that all but match gain the same length, or what they differ by would grow with them.

import ../cutting/lines { Course }
import ../inputs/units { finest_detail }
import ./side { Side, shortest_edge }

pub fn match_seams(edit sides: [Side]) {
  for leader in 0..sides.size { meet_midway(edit sides, leader) }

  // Two edges may all but match each other and not their leader, as when like pieces tie several
  // seams together. Only then is there a second pass, since even its rounding changes the folds.
  crossings = sides.map(side => Crossing(side))
  if crossings.any(one => crossings.any(other => one.stops_matching(other))) {
    follow_shorter_edges(edit sides, crossings)
  }
}

// Where the new hem crosses an edge. The fraction is negative if the edge is lengthened.
type Crossing { course: Course, length: F64, fraction: F64 }

fn Crossing.new(side: Side) -> Crossing {
  segment = side.segments[side.segment]
  Crossing { course: segment.course, length: segment.arc.length(), fraction: side.fraction }
}

// In meters from the edge's lower end.
fn Crossing.rise(self) -> F64 { @fraction * @length }

// Whether an edge of this length has to gain as much as this one, if they're sewn together.
fn Crossing.shares_gain_with(self, length: F64) -> Bool {
  @fraction < 0.0 and length.is_near(@length, finest_detail)
}

// Whether two lengthened edges should have gained alike, and don't match since they haven't.
fn Crossing.stops_matching(self, other: Crossing) -> Bool {
  (gap, drift) = (@length - other.length, other.rise() - @rise())
  @course == other.course
    and other.fraction < 0.0
    and @shares_gain_with(other.length)
    and drift.abs() > 1e-9
    and (gap + drift).abs() > finest_detail
}

// Moves the new hem on one of a side's segments, to suit an edge that's sewn to it.
fn follow(edit side: Side, segment: Size, leader: Crossing) {
  length = side.segments[segment].arc.length()
  fraction = if leader.shares_gain_with(length) { leader.rise() / length } else { leader.fraction }
  side.move_to(segment, fraction)
}

// Takes one side to the mean of those that it's sewn to, and has them all follow it.
fn meet_midway(edit sides: [Side], leader: Size) {
  before = Crossing(sides[leader])
  shifts = sewn_to(sides[leader], sides).map(((other, segment)) => {
    ratio = before.length / sides[other].segments[segment].arc.length()
    (sides[other].rise() - sides[other].rise_to(segment, before.fraction)) * ratio
  })

  sides[leader].raise(shifts.sum() / F64(shifts.size))

  partners = sewn_to(sides[leader], sides)
  shortest = partners.map(((other, segment)) => sides[other].segments[segment].arc.length()).min()
    else panic("a side is its own partner")

  var midway = Crossing(sides[leader])
  corner = if midway.fraction < 0.5 { 0.0 } else { 1.0 }
  if (midway.fraction - corner).abs() * shortest < shortest_edge { midway.fraction = corner }
  for (other, segment) in partners { follow(edit sides[other], segment, midway) }
}

// Has each lengthened edge follow the next shorter one on its line, if they all but match.
// `crossings` has one for each side.
fn follow_shorter_edges(edit sides: [Side], crossings: [Crossing]) {
  lengthened = List.filled_by(sides.size, i => Size(i)).filter(i => crossings[i].fraction < 0.0)
  for _, on_line in lengthened.group_by(i => crossings[i].course) {
    by_length = on_line.sorted_by(i => crossings[i].length)
    for rank in 1..by_length.size {
      (shorter, longer) = (Crossing(sides[by_length[rank - 1]]), by_length[rank])
      if shorter.shares_gain_with(crossings[longer].length) {
        follow(edit sides[longer], 0, shorter)
      }
    }
  }
}

// Returns each side that's sewn to this one where the new hem meets it, itself included, with its
// segment there. If this one is lengthened, those are the sides that come down to the same corner.
fn sewn_to(side: Side, sides: [Side]) -> List<(Size, Size)> {
  course = side.segments[side.segment].course
  var partners = List<(Size, Size)>()
  for index, other in sides {
    segment = other.segments.find_where(segment => segment.course == course) else continue
    if segment == 0 or side.fraction >= 0.0 { partners.push((index, segment)) }
  }

  partners
}
