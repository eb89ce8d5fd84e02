// Chalks a line around a hanging garment, at one height, and finds it on the flat pieces. Where the
// hem is above that height, the line is drawn as far beyond the piece.

import math { tau }
import ../cutting/lines { Courses }
import ../cutting/mesh { Mesh }
import ../inputs/pattern { Edge, Pattern }
import ../inputs/problem { Problem }
import ../inputs/units { Flat, Point, turn_between, turned }
import ./curve { Curve, distances_along }
import ./hemline { Ends, Hemline }
import ./offcut { Offcut }
import ./sharing { template_lines }
import ./side { Side }
import ./templates { shared_courses }

// `positions` is by node. The hemlines are on the templates, in the order of their pieces and
// outlines.
pub fn chalk(
  pattern: Pattern,
  templates: [Size],
  mesh: Mesh,
  positions: [Point],
  height: F64,
) -> List<Hemline> fails Problem {
  offcut = Offcut.find(mesh, positions, height)
  var apexes = Map<(Size, Size), Size>()
  for triangle in mesh.triangles {
    for k in 0..3 {
      apexes[(triangle[k], triangle[(k + 1) % 3])] = triangle[(k + 2) % 3]
    }
  }

  courses = shared_courses(pattern, templates)
  var hemlines = List<Hemline>()
  for piece in 0..pattern.pieces.size {
    border = Border { pattern, mesh, positions, offcut, apexes, piece }
    starts = border.vertices().filter(vertex => border.begins_hemline(vertex))
    for vertex in starts { hemlines.push(border.hemline_from(vertex, courses)) }
    if starts.is_empty() and pattern.hem.any(edge => edge.piece == piece) {
      hemlines.push(border.hemline_around())
    }
  }

  template_lines(hemlines, templates)
}

// The vertices around one piece of the hanging garment.
type Border {
  pattern: read Pattern,
  mesh: read Mesh,
  positions: [Point],
  offcut: read Offcut,
  piece: Size,

  // For each side of a triangle, taken counterclockwise, the vertex that's opposite.
  apexes: read Map<(Size, Size), Size>,
}

// A spot of the piece, and how far it hangs above the chalk line.
type Mark { spot: Flat, lack: F64 }

fn Border.vertices(self) -> List<Size> {
  corners = @mesh.corners[@piece]
  List.filled_by(corners[corners.size - 1] - corners[0], i => Size(corners[0] + i))
}

fn Border.after(self, vertex: Size, places: Int = 1) -> Size {
  corners = @mesh.corners[@piece]
  corners[0] + (vertex + places - corners[0]).floor_mod(corners[corners.size - 1] - corners[0])
}

// Returns the edge that goes on from a vertex.
fn Border.edge_at(self, vertex: Size) -> Edge {
  corners = @mesh.corners[@piece]
  from = corners.partition_point(corner => corner <= vertex) - 1
  Edge { piece: @piece, from, to: (from + 1) % (corners.size - 1) }
}

fn Border.is_hem_at(self, vertex: Size) -> Bool { @pattern.is_hem(@edge_at(vertex)) }

fn Border.is_cut(self, vertex: Size) -> Bool { @offcut.has_node[@mesh.vertices[vertex].node] }

fn Border.is_counterclockwise(self) -> Bool {
  first = @mesh.corners[@piece][0]
  @apexes.has((first, @after(first)))
}

// Whether the outline that's kept stops at this vertex, or before the next.
fn Border.begins_hemline(self, vertex: Size) -> Bool {
  if @is_cut(vertex) { return false }
  if @is_hem_at(vertex) { not @is_hem_at(@after(vertex, -1)) } else { @is_cut(@after(vertex)) }
}

// Follows the hem where it's too high, and the chalk where it isn't, until the outline is kept
// again or it's back at `first`. Returns the marks, and the edge at each vertex that it passed.
fn Border.walk_from(self, first: Size) -> (List<Mark>, List<Edge>) fails Problem {
  var marks = List<Mark>(), vertex = first, passed = List<Edge>()
  loop {
    if @is_hem_at(vertex) or not passed.is_empty() { marks.push(@mark_at(vertex)) }
    if not passed.is_empty() and (vertex == first or not @is_hem_at(vertex)) { break }

    from = vertex
    loop {
      passed.push(@edge_at(vertex))
      vertex = @after(vertex)
      if not @is_cut(vertex) { break }
    }

    if vertex != @after(from) {
      // Chalk that doesn't come out where the outline is next kept has divided the piece.
      (chalked, last) = @follow_chalk(from, @after(from))
      if last != (vertex, @after(vertex, -1)) { fail :cut_divides_piece(@piece) }
      marks.extend(chalked)
    }

    if not @is_hem_at(@after(vertex, -1)) { break }
  }

  (marks, passed)
}

// It's for a piece that keeps none of its outline, but for any hem that's too high.
fn Border.hemline_around(self) -> Hemline fails Problem {
  marks = if @vertices().first_where(vertex => not @is_cut(vertex)) is some(first) {
    @walk_from(first).0
  } else {
    (kept, cut) = @apexes.keys().first_where(((from, to)) => {
      @mesh.vertices[from].piece == @piece and not @is_cut(from) and @is_cut(to)
    }) else panic("some of the piece is left")

    @follow_chalk(kept, cut).0
  }

  var middle = Flat.zero()
  for mark in marks { middle += mark.spot / F64(marks.size) }
  outward = (marks[0].spot - middle).normalize_or_zero()
  Hemline(@piece, @is_counterclockwise(), none, lengthened(marks, outward, outward))
}

// `courses` is from `shared_courses`.
fn Border.hemline_from(self, first: Size, courses: Courses) -> Hemline fails Problem {
  (marks, passed) = @walk_from(first)
  hem = passed.filter(edge => @pattern.is_hem(edge))
  if hem.is_empty() { fail :cut_enters_piece(@piece) }

  count = @pattern.pieces[@piece].outline.size
  (left, right) = (hem[0].from, hem[hem.size - 1].to)
  var start =
    Side(@pattern, courses, Edge { piece: @piece, from: left, to: (left + count - 1) % count })
  var end = Side(@pattern, courses, Edge { piece: @piece, from: right, to: (right + 1) % count })
  raise_to(edit start, marks[0], passed[0])
  raise_to(edit end, marks[marks.size - 1], passed[passed.size - 1])
  spots = lengthened(marks, -start.upward(), -end.upward())
  Hemline(@piece, @is_counterclockwise(), Ends { start, end }, spots)
}

fn Border.mark_at(self, vertex: Size) -> Mark {
  at = @mesh.vertices[vertex]
  Mark { spot: at.spot, lack: @positions[at.node].y - @offcut.height }
}

// Follows the chalk from triangle to triangle, from between a vertex that's kept and one that's
// cut. Also returns the two that it's between when it leaves the piece, or comes back around.
fn Border.follow_chalk(self, first_kept: Size, first_cut: Size) -> (List<Mark>, (Size, Size)) {
  var marks = List<Mark>(), kept = first_kept, cut = first_cut
  loop {
    (above, below) = (@mesh.vertices[kept], @mesh.vertices[cut])
    (high, low) = (@offcut.heights[above.node], @offcut.heights[below.node])
    marks.push(Mark {
      spot: above.spot.mix(below.spot, (high - @offcut.height) / (high - low)),
      lack: 0.0,
    })

    if marks.size > 1 and (kept, cut) == (first_kept, first_cut) { break }
    apex = @apexes.get(if @is_counterclockwise() { (kept, cut) } else { (cut, kept) }) else break
    if @is_cut(apex) { cut = apex } else { kept = apex }
  }

  (marks, (kept, cut))
}

// The mark is on `edge`, which is either one of the side's or the hem's.
fn raise_to(edit side: Side, mark: Mark, edge: Edge) {
  found = side.segments.find_where(own => own.edge == edge or own.edge == edge.reversed())
  rise = found.map(segment => side.rise_to(segment, side.segments[segment].arc.nearest(mark.spot)))
  side.raise(rise else -mark.lack)
}

// Moves each mark down by what it lacks. The way down fans out from one side's to the other's.
fn lengthened(marks: [Mark], first_way: Flat, last_way: Flat) -> List<Flat> {
  spots = marks.map(mark => mark.spot)
  distances = distances_along(spots)

  // The two ways can't tell a gore from most of a circle, but the marks can.
  apart = turn_between(first_way, last_way)
  fan = apart + tau * ((Curve.through(spots).turn() - apart) / tau).round()
  List.filled_by(marks.size, i => {
    along = if distances[i] > 0.0 { distances[i] / distances[marks.size - 1] } else { 0.0 }
    spots[i] + turned(first_way, fan * along) * marks[i].lack
  })
}
