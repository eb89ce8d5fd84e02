// Edges that are sewn together end up as one *line* in the garment. An edge that's in no seam is a
// line by itself.

import graph { UnionFind }
import ../inputs/pattern { Edge, Pattern }
import ../inputs/problem { Problem }

// The line that an edge is on, and which way the edge runs along it. A line is numbered by its
// first edge's position in `all_edges`, and runs the way that that edge does.
pub data Course { line: Size, is_backward: Bool }

// Has every edge of a pattern, taken each way.
pub type Courses = Map<Edge, Course>

// Converts a fraction of an edge to a fraction of its line, or back.
pub fn Course.convert(self, fraction: F64) -> F64 {
  if @is_backward { 1.0 - fraction } else { fraction }
}

// Returns a piece's edges, each of which runs the way that its outline does.
pub fn edges_around(pattern: Pattern, piece: Size) -> List<Edge> {
  count = pattern.pieces[piece].outline.size
  List.filled_by(count, from => Edge { piece, from, to: (from + 1) % count })
}

pub fn all_edges(pattern: Pattern) -> List<Edge> {
  var edges = List<Edge>()
  for piece in 0..pattern.pieces.size { edges.append(edges_around(pattern, piece)) }
  edges
}

// Each of the `ties` puts two more edges on one line, as a seam would. A seam is refused if it
// joins a line to itself back to front. A tie may do that, and both ways then have the same course.
pub fn courses_of(pattern: Pattern, ties: [(Edge, Edge)] = []) -> Courses fails Problem {
  // Each edge starts out on a line of its own.
  var numbers = Map<Edge, Size>(), unsewn = List<Course>()
  for line, edge in all_edges(pattern) {
    for (way, is_backward) in [(edge, false), (edge.reversed(), true)] {
      numbers[way] = unsewn.size
      unsewn.push(Course { line, is_backward })
    }
  }

  var joined = UnionFind()
  for index, (a, b) in pattern.seams.map(seam => (seam.a, seam.b)) + ties {
    _ = joined.union(numbers[a], numbers[b])
    _ = joined.union(numbers[a.reversed()], numbers[b.reversed()])
    is_twisted = joined.find(numbers[a]) == joined.find(numbers[a.reversed()])
    if is_twisted and index < pattern.seams.size { fail :twisted_seam(index) }
  }

  firsts = joined.labels(unsewn.size)
  Map.of_pairs(numbers.map((edge, number) => (edge, unsewn[firsts[number]])))
}
