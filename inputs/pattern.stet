// What the designer hands over: flat pieces, their fabrics, and how they're sewn and pinned.

import ./problem { Problem }
import ./units { Flat, Point, finest_detail, is_in_room, is_length, is_on_table }

pub data Fabric {
  // In kilograms per square meter, from 0.005 to 5.
  weight: F64,

  // The fabric's stiffness, from 0 to 0.2 m. It's half the length of a strip that droops to 41.5
  // degrees when it's pushed over a table's edge.
  bending_length: F64,

  // How far it can comfortably stretch, from 0.01 to 1. A woven fabric has about 0.02, for 2%.
  give: F64,

  // Its coefficient of friction on the mannequin and the floor, from 0 to 2.
  friction: F64,
}

pub data Corner {
  at: Flat,

  // The edge from here to the next corner is an arc whose middle is this far to the right of a
  // straight line. So on a counterclockwise outline it bows outward, or inward if it's negative.
  bow: F64 = 0.0,
}

// Roughly where a piece is held before it's sewn and pinned. It should be on its own side of the
// body, and needn't touch the body or the other pieces. If it's pinned, or sewn to a piece that is,
// the pins decide its height. Otherwise it's worn at the height where it's held.
pub data Placement {
  // Where the piece's origin goes.
  at: Point,

  // The directions that its x and y axes take there. Its right side faces `across` x `up`.
  across: Point,
  up: Point,

  // 0 leaves it flat, and 1 / r rolls it around `up`, right side out, as if on a tube of radius r.
  // It can be from -1000 to 1000, and is loosened if it would roll a seam's edges past each other.
  curl: F64 = 0.0,
}

pub data Piece { outline: List<Corner>, fabric: Fabric, placement: Placement }

// The edge of a piece between two neighboring corners, which may be in either order.
pub data Edge { piece: Int, from: Int, to: Int }

// Sews `a.from` to `b.from`, and so on along to `a.to` and `b.to`. If one edge is longer, it's
// gathered evenly. An edge may be in several seams.
pub data Seam { a: Edge, b: Edge }

// Fastens the spot `at` of a piece to the place `to`, which then moves with a capsule of the
// mannequin. A spot within 1 mm of an edge or a corner is taken to be on it.
pub data Pin { piece: Int, at: Flat, capsule: Int, to: Point }

pub data Pattern {
  pieces: List<Piece>,
  seams: List<Seam> = [],
  pins: List<Pin> = [],

  // The edges whose height is wanted.
  hem: List<Edge> = [],
}

// Checks each number's range, and that the pieces and corners that are named exist.
pub fn Pattern.check(self) fails Problem {
  if @pieces.is_empty() { fail :no_pieces }

  for index, piece in @pieces {
    if not is_outline(piece.outline) { fail :bad_outline(index) }
    if not piece.fabric.is_in_range() { fail :bad_fabric(index) }
    if not piece.placement.is_in_range() { fail :bad_placement(index) }
  }

  for index, seam in @seams {
    if not @has(seam.a) or not @has(seam.b) or seam.a == seam.b { fail :bad_seam(index) }
  }

  for index, pin in @pins {
    is_in_range = 0 <= pin.piece < @pieces.size and is_on_table(pin.at) and is_in_room(pin.to)
    if not is_in_range { fail :bad_pin(index) }
  }

  if @hem.find_where(edge => not @has(edge)) is some(index) { fail :bad_hem(index) }
}

pub fn Edge.reversed(self) -> Edge { Edge { piece: @piece, from: @to, to: @from } }

// Whether it runs the way that its piece's outline does.
pub fn Edge.is_forward(self, corner_count: Size) -> Bool { @to == (@from + 1) % corner_count }

// Returns its position among its piece's edges, where edge i is between corner i and the next.
pub fn Edge.index(self, corner_count: Size) -> Size {
  if @is_forward(corner_count) { @from } else { @to }
}

pub fn Pattern.is_hem(self, edge: Edge) -> Bool { @hem.has(edge) or @hem.has(edge.reversed()) }

fn Pattern.has(self, edge: Edge) -> Bool {
  piece = @pieces.get(edge.piece) else return false
  count = piece.outline.size
  0 <= edge.from < count
    and 0 <= edge.to < count
    and (edge.to == (edge.from + 1) % count or edge.from == (edge.to + 1) % count)
}

fn is_outline(corners: [Corner]) -> Bool {
  for i, corner in corners {
    length = (corners[(i + 1) % corners.size].at - corner.at).length()
    if not (is_on_table(corner.at) and is_length(corner.bow) and length >= finest_detail) {
      return false
    }
  }

  corners.size >= 3
}

fn Fabric.is_in_range(self) -> Bool {
  0.005 <= @weight <= 5.0
    and 0.0 <= @bending_length <= 0.2
    and 0.01 <= @give <= 1.0
    and 0.0 <= @friction <= 2.0
}

fn Placement.is_in_range(self) -> Bool {
  sine = @across.normalize_or_zero().cross(@up.normalize_or_zero()).length()
  is_in_room(@at) and sine >= 0.01 and @curl.abs() <= 1000.0
}

// These are unit vectors: the way that it's rolled around, and the way that its origin faces.
pub fn Placement.axis(self) -> Point { @up.normalize_or_zero() }

pub fn Placement.facing(self) -> Point {
  @across.normalize_or_zero().cross(@axis()).normalize_or_zero()
}

// Returns where a spot of the piece is held.
pub fn Placement.place(self, flat: Flat) -> Point {
  (up, facing) = (@axis(), @facing())
  across = up.cross(facing)

  angle = flat.x * @curl
  if angle.abs() < 1e-9 { return @at + across * flat.x + up * flat.y }
  @at + (across * angle.sin() + facing * (angle.cos() - 1.0)) / @curl + up * flat.y
}
