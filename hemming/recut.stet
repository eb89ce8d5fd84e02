// Cuts a pattern along its new hemlines.

import ../cutting/arc { Arc, arc_along, edges_of }
import ../cutting/lines { Courses, all_edges, edges_around }
import ../inputs/pattern { Corner, Edge, Pattern, Piece, Seam }
import ../inputs/problem { Problem }
import ../inputs/units { finest_detail }
import ./hemline { Hemline }
import ./templates { has_hem, shared_courses }

// `hems` has the edges that each hemline became on its own piece, in order.
pub data Recut { pattern: Pattern, hems: List<List<Edge>> }

// What's kept of an edge, as fractions of its length. It goes past 0 or 1 where it's lengthened.
type Span { from: F64 = 0.0, to: F64 = 1.0 }

// An edge that's gone.
const nothing = Span { from: 0.0, to: 0.0 }

// What an edge becomes, as positions in the new outline: an edge that's added before it, what's
// kept of it, and an edge that's added after it.
type Parts = [Size?; 3]

// `parts` is by old edge, and `hems` by hemline.
type Outline {
  corners: List<Corner> = [],
  parts: List<Parts> = [],
  hems: Map<Size, List<Size>> = Map(),
}

// Whether it has the same pins, and the same pieces but for the outlines of those that have a hem.
pub spec fn is_recut_from(made: Pattern, given: Pattern) -> Bool {
  identical(made.pins, given.pins)
    and made.pieces.size == given.pieces.size
    and every index, piece in given.pieces {
      identical(made.pieces[index].fabric, piece.fabric)
        and identical(made.pieces[index].placement, piece.placement)
        and (identical(made.pieces[index], piece) or any edge in given.hem { edge.piece == index })
    }
}

// Whether two pieces have the same outline, to the bit, and the same edges of each are in the hem.
pub spec fn are_cut_alike(made: Pattern, a: Size, b: Size) -> Bool {
  a < made.pieces.size
    and b < made.pieces.size
    and identical(made.pieces[a].outline, made.pieces[b].outline)
    and every from: Int, to: Int {
      made.hem.has(Edge { piece: a, from, to }) == made.hem.has(Edge { piece: b, from, to })
    }
}

// Whether the pieces that had a hem and share a template are cut alike.
pub spec fn follows_templates(made: Pattern, given: Pattern, templates: [Size]) -> Bool {
  every a in 0..templates.size, b in 0..templates.size {
    if templates[a] == templates[b] and has_hem(given, a) and has_hem(given, b) {
      are_cut_alike(made, a, b)
    }
  }
}

// Each piece is cut along its template's hemlines, whose sides have to have had their seams
// matched.
pub fn recut(pattern: Pattern, templates: [Size], hemlines: [Hemline]) -> Recut fails Problem {
  claim if succeeds { is_recut_from(result.pattern, pattern) }
  claim if succeeds and templates.size == pattern.pieces.size {
    follows_templates(result.pattern, pattern, templates)
  }

  kept = kept_spans(pattern, hemlines)
  spans = templates.map(template => kept[template])
  check_seams(pattern, spans)

  courses = shared_courses(pattern, templates)
  fixed = fixed_lines(pattern, courses, spans)
  drawn = List.filled_by(pattern.pieces.size, piece => {
    if templates[piece] != piece { return Outline {} }
    is_fixed = edges_around(pattern, piece).map(edge => fixed.has(courses[edge].line))
    outline_of(pattern, piece, spans[piece], is_fixed, hemlines)
  })

  outlines = templates.map(template => drawn[template])
  pieces = List.filled_by(pattern.pieces.size, piece => {
    if not pattern.hem.any(edge => edge.piece == piece) { return pattern.pieces[piece] }
    Piece { ..pattern.pieces[piece], outline: outlines[piece].corners }
  })

  hems = List.filled_by(hemlines.size, index => {
    piece = hemlines[index].piece
    outlines[piece].hems[index].map(from => outlines[piece].edge(piece, from))
  })

  hem = copied_to_pieces(hems.flat_map(edges => edges), templates)
  seams = resewn(pattern.seams, outlines)
  Recut { pattern: Pattern { pieces, seams, pins: pattern.pins, hem }, hems }
}

// Returns the templates' edges as those of each piece that's cut from them.
fn copied_to_pieces(edges: [Edge], templates: [Size]) -> List<Edge> {
  claim every edge: Edge {
    result.has(edge)
      == (0 <= edge.piece < templates.size
        and edges.has(Edge { ..edge, piece: templates[edge.piece] }))
  }

  var copies = List<Edge>()
  for piece, template in templates {
    for edge in edges {
      if edge.piece == template { copies.push(Edge { ..edge, piece }) }
    }
  }

  copies
}

// Returns a span for each edge of each piece.
fn kept_spans(pattern: Pattern, hemlines: [Hemline]) -> List<List<Span>> {
  var spans = pattern.pieces.map(piece => List.filled(piece.outline.size, Span {}))
  for hemline in hemlines {
    edit kept = spans[hemline.piece]
    ends = hemline.ends else {
      kept.fill(nothing)
      continue
    }

    (before, after) = (ends.start.cut_edge().to, ends.end.cut_edge().from)
    kept[before].to = 1.0 - ends.start.fraction
    kept[after].from = ends.end.fraction
    for i in 1..=(after - before - 1).floor_mod(kept.size) {
      kept[(before + i) % kept.size] = nothing
    }
  }

  spans
}

// Returns an edge's span as it's seen from its `from`.
fn span_along(edge: Edge, spans: [List<Span>]) -> Span {
  count = spans[edge.piece].size
  span = spans[edge.piece][edge.index(count)]
  if edge.is_forward(count) or span == nothing { return span }
  Span { from: 1.0 - span.to, to: 1.0 - span.from }
}

fn Span.is_like(self, other: Span) -> Bool {
  @from.is_near(other.from, 1e-9) and @to.is_near(other.to, 1e-9)
}

fn Span.unlengthened(self) -> Span { Span { from: max(@from, 0.0), to: min(@to, 1.0) } }

// Refuses a cut that takes something from just one edge of a seam.
fn check_seams(pattern: Pattern, spans: [List<Span>]) fails Problem {
  for seam in pattern.seams {
    (a, b) = (span_along(seam.a, spans).unlengthened(), span_along(seam.b, spans).unlengthened())
    if not a.is_like(b) {
      fail :cut_enters_piece(
        if a.to - a.from > b.to - b.from { seam.a.piece } else { seam.b.piece }
      )
    }
  }
}

// Returns the lines whose edges can't be lengthened by moving a corner, since one of them is curved
// or they aren't all lengthened. A new edge is added to those.
fn fixed_lines(pattern: Pattern, courses: Courses, spans: [List<Span>]) -> Set<Size> {
  var fixed = Set<Size>()
  for edge in all_edges(pattern) {
    if arc_along(edge, pattern).angle() > 0.0 { _ = fixed.add(courses[edge].line) }
  }

  for seam in pattern.seams {
    (a, b) = (span_along(seam.a, spans), span_along(seam.b, spans))
    is_even = (a.from < 0.0, a.to > 1.0) == (b.from < 0.0, b.to > 1.0)
    if not is_even { _ = fixed.add(courses[seam.a].line) }
  }

  fixed
}

// `spans` and `is_fixed` have one for each of the piece's edges.
fn outline_of(
  pattern: Pattern,
  piece: Size,
  spans: [Span],
  is_fixed: [Bool],
  hemlines: [Hemline],
) -> Outline fails Problem {
  var outline = Outline {}
  for i, arc in edges_of(pattern.pieces[piece]) {
    outline.add_edge(pattern.pieces[piece].outline[i], arc, spans[i], is_fixed[i])
    for index, line in hemlines {
      // One that has no ends could go anywhere, as none of the old edges are left.
      follows = line.ends?.start.cut_edge().to else 0
      if line.piece == piece and follows == i {
        outline.hems[index] = corners_of(line).map(corner => outline.add(corner))
      }
    }
  }

  outline
}

fn corners_of(line: Hemline) -> List<Corner> fails Problem {
  ends = line.ends else return line.curve.corners(line.tucks) else fail :stays_uneven
  (from, to) = (ends.start.spot(), ends.end.spot())
  if (to - from).length() < finest_detail { fail :lengthened_edges_cross(line.piece) }

  // A kinked line can't be cut. Hanging the garment shows whether a straight one will do.
  line.curve.between(from, to).corners(line.tucks) else [Corner { at: from }]
}

// `corner` is the one that the edge begins at.
fn Outline.add_edge(edit self, corner: Corner, arc: Arc, span: Span, is_fixed: Bool) {
  var parts: Parts = [none; 3]
  if span != nothing {
    own = if is_fixed { span.unlengthened() } else { span }
    bow = if own == Span {} { corner.bow } else { arc.bow_between(own.from, own.to) }
    if span.from < own.from { parts[0] = @add(Corner { at: arc.extended_to(span.from) }) }
    parts[1] = @add(Corner { at: arc.extended_to(own.from), bow })
    if span.to > own.to { parts[2] = @add(Corner { at: arc.extended_to(1.0) }) }
  }

  @parts.push(parts)
}

// Returns the corner's position.
fn Outline.add(edit self, corner: Corner) -> Size {
  @corners.push(corner)
  @corners.size - 1
}

fn Outline.edge(self, piece: Int, from: Size) -> Edge {
  Edge { piece, from, to: (from + 1) % @corners.size }
}

// Returns one of the three parts of an old edge, counting from its `from` and running its way.
fn Outline.part_of(self, old_edge: Edge, part: Size) -> Edge? {
  parts = @parts[old_edge.index(@parts.size)]
  if old_edge.is_forward(@parts.size) { return @edge(old_edge.piece, try parts[part]) }

  @edge(old_edge.piece, try parts[2 - part]).reversed()
}

// Returns what's left of the seams, and then new ones for the edges that were added to them.
fn resewn(seams: [Seam], outlines: [Outline]) -> List<Seam> {
  [1, 0, 2].flat_map(part => seams.filter_map(seam => {
    a = try outlines[seam.a.piece].part_of(seam.a, part)
    b = try outlines[seam.b.piece].part_of(seam.b, part)
    Seam { a, b }
  }))
}
