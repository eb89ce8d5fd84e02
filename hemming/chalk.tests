import vectors { vec2, vec3 }
import ../fitting/shape { ClothPoint }
import ../inputs/pattern { Corner, Piece, Pin }
import ../inputs/samples { panel, side_seam, upright, wool }
import ./hemline { match_ends }
import ./templates { templates_of }

// One piece with these corners, whose hem is the edges that begin at the corners in `hem`.
fn piece_of(corners: [(F64, F64)], hem: [Int]) -> Pattern {
  outline = corners.map(((x, y)) => Corner { at: vec2(x, y) })
  Pattern {
    pieces: [Piece { outline, fabric: wool, placement: upright }],
    hem: hem.map(from => Edge { piece: 0, from, to: (from + 1) % corners.size }),
  }
}

// Chalks pieces that hang flat, where they're placed.
fn chalked(pattern: Pattern, height: F64, keeps_alike: Bool = false) -> List<Hemline> {
  mesh = Mesh(pattern, 0.05)
  var positions = List.filled(mesh.node_count, Point.zero())
  for vertex in mesh.vertices {
    positions[vertex.node] = pattern.pieces[vertex.piece].placement.place(vertex.spot)
  }

  chalk(pattern, templates_of(pattern, keeps_alike), mesh, positions, height)
}

fn Hemline.runs(self, from: F64, to: F64, height: F64) -> Bool {
  @ends is some(ends)
    and (ends.start.spot() - vec2(from, height - 1.0)).length() < 1e-4
    and (ends.end.spot() - vec2(to, height - 1.0)).length() < 1e-4
    and [0.0, 0.3, 0.5, 1.0].all(along => @curve.at(along).y.is_near(height - 1.0, 1e-4))
}

test "a slanted hem is cut where it's low and lengthened where it's high" {
  (height, way) = (each(0.2, 0.4, 0.5, 0.7), each(1.0, -1.0))
  corners = [(-0.2 * way, 0.0), (-0.2 * way, -0.4), (0.2 * way, -0.7), (0.2 * way, 0.0)]
  [line] = chalked(piece_of(corners, [1]), height) else panic("there's one hem")
  expect line.runs(-0.2 * way, 0.2 * way, height)
}

test "a hem with points is chalked across them" {
  corners = [(0.0, 0.0), (0.0, -0.6), (0.2, -0.4), (0.4, -0.6), (0.6, -0.4), (0.6, 0.0)]
  [line] = chalked(piece_of(corners, [1, 2, 3]), 0.5) else panic("there's one hem")
  expect line.runs(0.0, 0.6, 0.5)
}

// Its slit reaches up to 0.6 m.
fn slit_piece() -> Pattern {
  hem = [(0.0, -0.6), (0.2, -0.6), (0.3, -0.4), (0.4, -0.6), (0.6, -0.6)]
  piece_of([(0.0, 0.0)] + hem + [(0.6, 0.0)], [1, 4])
}

test "a slit parts the hem, unless it's wholly below the chalk" {
  [left, right] = chalked(slit_piece(), 0.5) else panic("the slit is left")
  expect left.runs(0.0, 0.25, 0.5) and right.runs(0.35, 0.6, 0.5)

  [whole] = chalked(slit_piece(), 0.7) else panic("the slit is gone")
  expect whole.runs(0.0, 0.6, 0.7)
}

// Corrects the lines as if they hung flat, at the height where they're drawn.
fn corrected_to(lines: [Hemline], height: F64) -> List<Hemline> {
  var moved = lines.map(line => {
    spots = [0.0, 0.5, 1.0].map(along => line.curve.at(along))
    line.corrected(
      spots.map(spot => ClothPoint { piece: 0, spot, at: upright.place(spot) }),
      height,
      1.0,
    )
  })

  match_ends(edit moved)
  moved
}

test "hemlines that are raised past a slit become one, and past the top take the piece" {
  lines = chalked(slit_piece(), 0.59)
  expect corrected_to(lines, 0.595).size == 2

  [whole] = corrected_to(lines, 0.61) else panic("the slit is gone")
  expect whole.runs(0.0, 0.6, 0.61)
  expect corrected_to([whole], 1.1) fails :cut_takes_piece(0)
}

test "chalk that crosses a dart from the top divides its piece" {
  corners = [(0.0, 0.0), (0.0, -0.6), (0.6, -0.6), (0.6, 0.0), (0.4, 0.0), (0.3, -0.3), (0.2, 0.0)]
  pins = [0.0, 0.6].map(x => Pin { piece: 0, at: vec2(x, 0.0), capsule: 0, to: vec3(x, 1.0, 0.0) })
  darted = Pattern { ..piece_of(corners, [1]), pins }
  expect chalked(darted, 0.69) succeeds
  expect chalked(darted, 0.71) fails :cut_divides_piece(0)
}

test "chalk can't enter a piece that has no hem" {
  pattern = Pattern {
    pieces: [panel(0.4, 0.4, 0.6), panel(0.4, 0.4, 0.6)],
    seams: [side_seam(0, 1)],
    hem: [Edge { piece: 0, from: 1, to: 2 }],
  }

  expect chalked(pattern, 0.3).size == 1
  expect chalked(pattern, 0.5) fails :cut_enters_piece(1)
}

// Returns copies of a pattern's one piece, with their origins at these heights.
fn stacked(one: Pattern, heights: [F64]) -> Pattern {
  var pattern = Pattern { pieces: [] }
  for piece, height in heights {
    pattern.pieces.push(one.pieces[0])
    pattern.pieces[piece].placement.at.y = height
    pattern.hem += one.hem.map(edge => Edge { ..edge, piece })
  }

  pattern
}

test "like pieces get one line, which is the mean of their own" {
  height = each(0.3, 0.405, 0.6)
  square = piece_of([(0.0, 0.0), (0.0, -0.6), (0.6, -0.6), (0.6, 0.0)], [1])
  [line] = chalked(stacked(square, [1.02, 0.97, 1.01]), height, keeps_alike: true)
    else panic("they share a line")
  expect line.piece == 0 and line.runs(0.0, 0.6, height)
}

test "like pieces keep a slit unless one of them loses it" {
  pair = stacked(slit_piece(), each([1.02, 0.98], [0.98, 1.02]))
  [left, right] = chalked(pair, 0.5, keeps_alike: true) else panic("the slit is left")
  expect left.runs(0.0, 0.25, 0.5) and right.runs(0.35, 0.6, 0.5)

  expect chalked(pair, 0.61).size == 3
  [whole] = chalked(pair, 0.61, keeps_alike: true) else panic("the slit is gone")
  expect whole.runs(0.0, 0.6, 0.61)
}

// Chalks two veils that hang straight down from their middles, whose tops are 1.02 and 0.98 m up.
fn chalked_veils(one: Pattern, height: F64) -> List<Hemline> {
  pattern = stacked(one, each([1.02, 0.98], [0.98, 1.02]))
  mesh = Mesh(pattern, 0.02)
  positions = mesh.vertices.map(vertex => {
    pattern.pieces[vertex.piece].placement.at - vec3(0.0, vertex.spot.length(), 0.0)
  })

  chalk(pattern, templates_of(pattern, true), mesh, positions, height)
}

fn Hemline.is_circle(self, radius: F64) -> Bool {
  @ends is none
    and (@curve.at(0.0) - @curve.at(1.0)).length() < 1e-9
    and List
      .filled_by(20, i => @curve.at(F64(i) / 20.0))
      .all(spot => { spot.length().is_near(radius, 0.003) })
}

test "like veils get one line all around, wherever their own began" {
  square = piece_of([(0.3, 0.3), (-0.3, 0.3), (-0.3, -0.3), (0.3, -0.3)], [0, 1, 2, 3])
  height = each(0.69, 0.8)
  [line] = chalked_veils(square, height) else panic("they share a line")
  expect line.is_circle(1.0 - height)
}

test "a slit that one veil loses is closed in the other" {
  slit = [(-0.01, -0.3), (0.0, -0.21), (0.01, -0.3)]
  veil = piece_of([(0.3, -0.3), (0.3, 0.3), (-0.3, 0.3), (-0.3, -0.3)] + slit, [0, 1, 2, 3, 6])
  [line] = chalked_veils(veil, 0.8) else panic("they share a line")
  expect line.is_circle(0.2)
}
