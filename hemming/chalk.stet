// Chalks a line around a hanging garment, at one height, and finds it on the flat pieces. Where the
// hem is above that height, the line is drawn as far beyond the piece.

import math { tau }
import ../cutting/mesh { Mesh }
import ../cutting/stitches { sewn_lines }
import ../inputs/pattern { Edge, Pattern }
import ../inputs/problem { Problem }
import ../inputs/units { Flat, Point, turn_between, turned }
import ./curve { Curve, distances_along }
import ./hemline { Hemline }
import ./offcut { Offcut }
import ./side { Side }

// `positions` is by node. The hemlines are in the order of their pieces and outlines.
pub fn chalk(pattern: Pattern, mesh: Mesh, positions: [Point], height: F64) -> List<Hemline>
    fails Problem {
  offcut = Offcut.find(mesh, positions, height)
  var apexes = Map<(Size, Size), Size>()
  for triangle in mesh.triangles {
    for k in 0..3 {
      apexes[(triangle[k], triangle[(k + 1) % 3])] = triangle[(k + 2) % 3]
    }
  }

  lines = sewn_lines(pattern)
  var hemlines = List<Hemline>()
  for piece in 0..pattern.pieces.size {
    border = Border { pattern, mesh, positions, offcut, apexes, piece }
    for vertex in mesh.corners[piece][0]..mesh.corners[piece][mesh.corners[piece].size - 1] {
      if border.begins_hemline(vertex) { hemlines.push(border.hemline_from(vertex, lines)) }
    }
  }

  hemlines
}

// The vertices around one piece of the hanging garment.
type Border {
  pattern: read Pattern,
  mesh: read Mesh,
  positions: [Point],
  offcut: read Offcut,
  piece: Size,

  // For each side of a triangle, taken counterclockwise, the vertex that's opposite.
  apexes: read Map<(Size, Size), Size>,
}

// A spot of the piece, and how far it hangs above the chalk line.
type Mark { spot: Flat, lack: F64 }

fn Border.after(self, vertex: Size, steps: Int = 1) -> Size {
  corners = @mesh.corners[@piece]
  corners[0] + (vertex + steps - corners[0]).floor_mod(corners[corners.size - 1] - corners[0])
}

// Returns the edge that goes on from a vertex.
fn Border.edge_at(self, vertex: Size) -> Edge {
  corners = @mesh.corners[@piece]
  from = corners.partition_point(corner => corner <= vertex) - 1
  Edge { piece: @piece, from, to: (from + 1) % (corners.size - 1) }
}

fn Border.is_hem_at(self, vertex: Size) -> Bool { @pattern.is_hem(@edge_at(vertex)) }

fn Border.is_cut(self, vertex: Size) -> Bool { @offcut.has_node[@mesh.vertices[vertex].node] }

fn Border.is_counterclockwise(self) -> Bool {
  first = @mesh.corners[@piece][0]
  @apexes.has((first, @after(first)))
}

// Whether the outline that's kept stops at this vertex, or before the next.
fn Border.begins_hemline(self, vertex: Size) -> Bool {
  if @is_cut(vertex) { return false }
  if @is_hem_at(vertex) { not @is_hem_at(@after(vertex, -1)) } else { @is_cut(@after(vertex)) }
}

// Follows the hem where it's too high, and the chalk where it isn't, until the outline is kept
// again. `lines` is from `sewn_lines`.
fn Border.hemline_from(self, first: Size, lines: [List<Size>]) -> Hemline fails Problem {
  var marks = List<Mark>(), vertex = first, passed = List<Edge>()
  loop {
    if @is_hem_at(vertex) or not passed.is_empty() { marks.push(@mark_at(vertex)) }
    if not @is_hem_at(vertex) and not passed.is_empty() { break }

    from = vertex
    loop {
      passed.push(@edge_at(vertex))
      vertex = @after(vertex)
      if not @is_cut(vertex) { break }
    }

    if vertex != @after(from) { marks.extend(@chalk_between(from, vertex)) }
    if not @is_hem_at(@after(vertex, -1)) { break }
  }

  hem = passed.filter(edge => @pattern.is_hem(edge))
  if hem.is_empty() { fail :cut_enters_piece(@piece) }

  count = @pattern.pieces[@piece].outline.size
  (left, right) = (hem[0].from, hem[hem.size - 1].to)
  var start =
    Side(@pattern, lines, Edge { piece: @piece, from: left, to: (left + count - 1) % count })
  var end = Side(@pattern, lines, Edge { piece: @piece, from: right, to: (right + 1) % count })
  raise_to(edit start, marks[0], passed[0])
  raise_to(edit end, marks[marks.size - 1], passed[passed.size - 1])
  Hemline(start, end, lengthened(marks, -start.upward(), -end.upward()), @is_counterclockwise())
}

fn Border.mark_at(self, vertex: Size) -> Mark {
  at = @mesh.vertices[vertex]
  Mark { spot: at.spot, lack: @positions[at.node].y - @offcut.height }
}

// Follows the chalk across the piece, from triangle to triangle. The vertices of the outline that
// are between `from` and `to` are cut off. So if it comes out anywhere else, it divides the piece.
fn Border.chalk_between(self, from: Size, to: Size) -> List<Mark> fails Problem {
  var marks = List<Mark>(), kept = from, cut = @after(from)
  loop {
    (above, below) = (@mesh.vertices[kept], @mesh.vertices[cut])
    (high, low) = (@offcut.heights[above.node], @offcut.heights[below.node])
    marks.push(Mark {
      spot: above.spot.mix(below.spot, (high - @offcut.height) / (high - low)),
      lack: 0.0,
    })

    apex = @apexes.get(if @is_counterclockwise() { (kept, cut) } else { (cut, kept) }) else break
    if @is_cut(apex) { cut = apex } else { kept = apex }
  }

  if kept != to or cut != @after(to, -1) { fail :cut_divides_piece(@piece) }
  marks
}

// The mark is on `edge`, which is either one of the side's or the hem's.
fn raise_to(edit side: Side, mark: Mark, edge: Edge) {
  found = side.steps.find_where(step => step.edge == edge or step.edge == edge.reversed())
  rise = found.map(step => side.rise_to(step, side.steps[step].arc.nearest(mark.spot)))
  side.raise(rise else -mark.lack)
}

// Moves each mark down by what it lacks. The way down fans out from one side's to the other's.
fn lengthened(marks: [Mark], first_way: Flat, last_way: Flat) -> List<Flat> {
  spots = marks.map(mark => mark.spot)
  distances = distances_along(spots)

  // The two ways can't tell a gore from most of a circle, but the marks can.
  apart = turn_between(first_way, last_way)
  fan = apart + tau * ((Curve.through(spots).turn() - apart) / tau).round()
  List.filled_by(marks.size, i => {
    along = if distances[i] > 0.0 { distances[i] / distances[marks.size - 1] } else { 0.0 }
    spots[i] + turned(first_way, fan * along) * marks[i].lack
  })
}
