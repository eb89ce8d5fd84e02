// Leveling a hem. The viewer's skirts are tried from C++, in hosts/cpp/tests/leveling.cpp.

import vectors { vec2, vec3 }
import ../body/capsule { Capsule }
import ../cutting/arc { Arc }
import ../drape { Garment, Leveled, level_hem }
import ../inputs/pattern { Corner, Edge, Fabric, Pattern, Piece, Pin, Placement }
import ../inputs/samples { panel, silk, wool }
import ./studio { Skirt, cm, figure, hips, spacing }
import ./verdicts { settled }

// Levels a pattern, and expects rules 11 to 13 to hold.
pub fn leveled(
  pattern: Pattern,
  height: F64,
  within: F64 = 0.01,
  body: [Capsule] = figure,
  keeps_alike: Bool = false,
) -> Leveled {
  told = level_hem(pattern, body, spacing, height, keeps_alike)
  expect_as_told(pattern, told, body, height, within)
  if keeps_alike { expect like_pairs(told.pattern).has_all(like_pairs(pattern)) }
  told
}

pub fn expect_as_told(pattern: Pattern, told: Leveled, body: [Capsule], height: F64, within: F64) {
  garment = settled(Garment(told.pattern, body, spacing))
  expect garment.tight_places() == told.tight_places

  hem = garment.hem() else panic("the new hem is named")
  expect hem.lowest == told.lowest and hem.highest == told.highest
  expect hem.points.all(point => point.at.y.is_near(height, within))
  if told.pattern != pattern { expect_only_a_new_hem(pattern, told.pattern) }
}

fn Pattern.arc(self, edge: Edge) -> Arc {
  outline = @pieces[edge.piece].outline
  is_forward = edge.to == (edge.from + 1) % outline.size
  bow = if is_forward { outline[edge.from].bow } else { -outline[edge.to].bow }
  Arc.new(outline[edge.from].at, outline[edge.to].at, bow)
}

fn Pattern.edges(self, piece: Int) -> List<Edge> {
  count = @pieces[piece].outline.size
  List.filled_by(count, from => Edge { piece, from, to: (from + 1) % count })
}

// Returns each two pieces that have the same outline and hem edges, the earlier one first.
pub fn like_pairs(pattern: Pattern) -> Set<(Int, Int)> {
  shapes = List.filled_by(pattern.pieces.size, piece => {
    (pattern.pieces[piece].outline, pattern.edges(piece).map(edge => pattern.is_hem(edge)))
  })

  var pairs = Set<(Int, Int)>()
  for b, shape in shapes {
    for a in 0..b {
      if shapes[a] == shape { _ = pairs.add((a, b)) }
    }
  }

  pairs
}

// Whether all of an edge is on an old one, or on the straight line from either of its ends, and
// runs the same way.
fn follows(made: Arc, given: Arc) -> Bool {
  [0.0, 0.3, 0.5, 1.0].all(fraction => {
    (spot, way) = (made.at(fraction), made.heading(fraction))
    is_on = given.distance_to(spot) < 1e-6 and way.dot(given.heading(given.nearest(spot))) > 0.999
    is_on or [(0.0, -1.0), (1.0, 1.0)].any(((end, sign)) => {
      (offset, heading) = (spot - given.at(end), given.heading(end))
      offset.cross(heading).abs() < 1e-6
        and offset.dot(heading) * sign > -1e-6
        and way.dot(heading) > 0.999
    })
  })
}

fn expect_only_a_new_hem(given: Pattern, made: Pattern) {
  expect made.pins == given.pins and made.pieces.size == given.pieces.size
  for index, piece in given.pieces {
    expect Piece { ..made.pieces[index], outline: piece.outline } == piece
    if not given.hem.any(edge => edge.piece == index) { expect made.pieces[index] == piece }

    sides = given.edges(index).filter(edge => not given.is_hem(edge))
    for edge in made.edges(index).filter(edge => not made.is_hem(edge)) {
      expect sides.any(side => follows(made.arc(edge), given.arc(side)))
    }
  }

  for seam in made.seams {
    (a, b) = (made.arc(seam.a), made.arc(seam.b))
    expect given.seams.any(before => {
      (old_a, old_b) = (given.arc(before.a), given.arc(before.b))
      ratio = if old_a.length().is_near(old_b.length(), 0.001) {
        1.0
      } else {
        old_a.length() / old_b.length()
      }

      (seam.a.piece, seam.b.piece) == (before.a.piece, before.b.piece)
        and follows(a, old_a)
        and follows(b, old_b)
        and a.length().is_near(b.length() * ratio, 0.001)
    })
  }

  for edge in made.hem {
    next = made.hem.first_where(other => other.piece == edge.piece and other.from == edge.to)
      else continue
    expect made.arc(edge).heading(1.0).dot(made.arc(next).heading(0.0))
      > F64(15.0).to_radians().cos()
  }
}

const straight = Skirt { hip: 1.06, hem: 1.06, length: 0.4 }

test "a skirt is shortened, lengthened or both, and is then left as it is" {
  set_time_limit(120s)
  height = each(0.78, 0.53, 0.64)
  var slanted = straight.pattern()
  slanted.pieces[0].outline[2].at.y -= 0.08
  slanted.pieces[1].outline[3].at.y -= 0.08

  made = leveled(slanted, height).pattern
  expect made != slanted and level_hem(made, figure, spacing, height).pattern == made
}

// Returns the straight skirt with these corners along its front's hem. Of the edges that they make,
// those in `named` are hem, counting from 0.
fn with_front_hem(corners: [(F64, F64)], named: [Int]) -> Pattern {
  var pattern = straight.pattern()
  for i, (x, y) in corners {
    pattern.pieces[0].outline.insert(3 + i, Corner { at: vec2(x, y) })
  }

  for edit seam in pattern.seams[..2] {
    seam.a = Edge { piece: 0, from: seam.a.from + corners.size, to: seam.a.to + corners.size }
  }

  pattern.hem = named.map(i => Edge { piece: 0, from: 2 + i, to: 3 + i }) + [pattern.hem[1]]
  pattern
}

test "a hem that steps up and down is leveled across its steps" {
  stepped = with_front_hem([(-0.1, -0.4), (-0.1, -0.3), (0.1, -0.3), (0.1, -0.4)], [0, 2, 4])
  made = leveled(stepped, each(0.6, 0.7, 0.8)).pattern
  expect made.edges(0).count(edge => not made.is_hem(edge)) == 5
}

test "a slit is lengthened, shortened or cut away" {
  (height, sides) = each((0.6, 7), (0.72, 7), (0.8, 5))
  made = leveled(with_front_hem([(-0.01, -0.4), (0.0, -0.3), (0.01, -0.4)], [0, 3]), height).pattern
  expect made.edges(0).count(edge => not made.is_hem(edge)) == sides
}

test "a square veil, whose whole outline is hem, is leveled all the way around" {
  set_time_limit(120s)
  crown = vec3(0.0, 1.7, 0.0)
  head = Capsule { from: vec3(0.0, 1.55, 0.0), to: vec3(0.0, 1.6, 0.0), radius: 0.1 }
  (height, way) = each((1.4, 1.0), (1.28, -1.0), (1.15, 1.0))
  outline = [(1.0, 1.0), (-1.0, 1.0), (-1.0, -1.0), (1.0, -1.0)].map(((x, y)) => {
    Corner { at: vec2(x * way, y) * 0.4 }
  })

  placement = Placement { at: crown, across: vec3(1.0, 0.0, 0.0), up: vec3(0.0, 0.0, -1.0) }
  var veil = Pattern {
    pieces: [Piece { outline, fabric: silk, placement }],
    pins: [Pin { piece: 0, at: vec2(0.0, 0.0), capsule: 0, to: crown }],
  }

  veil.hem = veil.edges(0)
  made = leveled(veil, height, within: 0.025, body: [head]).pattern
  expect made.hem == made.edges(0)
}

test "what can't be made can't be leveled" {
  expect level_hem(Pattern { pieces: [] }, figure, spacing, 0.6) fails :no_pieces
  expect level_hem(straight.pattern(), figure, 0.11, 0.6) fails :bad_spacing
  expect level_hem(straight.pattern(), [], spacing, 0.6) fails :bad_pin(0)
}

test "leveling needs a hem and a height" {
  expect level_hem(Pattern { ..straight.pattern(), hem: [] }, figure, spacing, 0.6) fails :no_hem
  for height in [0.0, 0.009, 51.0, F64.nan()] {
    expect level_hem(straight.pattern(), figure, spacing, height) fails :bad_height
  }

  expect level_hem(straight.pattern(), figure, spacing, 50.0) fails :cut_takes_pin(0)
}

test "a pin that's below the cut is named" {
  var pattern = straight.pattern()
  pattern.pins.push(Pin {
    piece: 0,
    at: vec2(0.0, -0.19),
    capsule: hips,
    to: vec3(0.0, 0.87, 0.127),
  })

  expect level_hem(pattern, figure, spacing, 0.96) fails :cut_takes_pin(8)
}

test "a skirt that tapers can't be lengthened past where its sides meet" {
  tapered = Skirt { ..straight, hem: 0.85, length: 0.3 }.pattern()
  expect level_hem(tapered, figure, spacing, 0.05) fails :lengthened_edges_cross(0)
}

test "a skirt can't be cut through a dart, or into a piece that has no hem" {
  var darted = straight.pattern()
  darted.pieces[0].outline += [(0.06, 0.0), (0.05, -0.2), (0.04, 0.0)].map(((x, y)) => {
    Corner { at: vec2(x, y) }
  })

  expect level_hem(darted, figure, spacing, 0.95) fails :cut_divides_piece(0)

  front_only = Pattern { ..straight.pattern(), hem: [straight.pattern().hem[0]] }
  expect level_hem(front_only, figure, spacing, 0.8) fails :cut_enters_piece(1)
  expect leveled(front_only, 0.55).pattern.pieces[1] == front_only.pieces[1]
}

test "cloth that's still falling after a minute can't be leveled" {
  placement = Placement {
    at: vec3(0.0, 50.0, 0.0),
    across: vec3(1.0, 0.0, 0.0),
    up: vec3(0.0, 0.0, 1.0),
  }

  scrap = Piece { ..panel(0.2, 0.2, 0.2, Fabric { ..silk, weight: 0.005 }), placement }
  pattern = Pattern { pieces: [scrap], hem: [Edge { piece: 0, from: 1, to: 2 }] }
  expect level_hem(pattern, [], 0.1, 0.5) fails :never_rests(false)
}

test "a stiff skirt whose few folds stand far out can't be leveled" {
  set_time_limit(120s)
  stiff = Skirt { hem: 3.0, length: 0.3, hip: 2.0, fabric: Fabric { ..wool, bending_length: 0.12 } }
  expect level_hem(stiff.pattern(), figure, 0.1, 0.8) fails :stays_uneven
}

test "a corner that flips up in one cut doesn't spoil the next" {
  var skirt = Skirt { hip: 1.1, hem: 1.42, length: 0.45, fabric: silk }.pattern()
  skirt.pieces[0].outline[1].bow = -0.01
  _ = leveled(skirt, 0.35)
}

type Hem = Int where 100 <= it <= 170  // These two are in centimeters.
type Height = Int where 35 <= it <= 85
type Few = Int where -3 <= it <= 3

test "any plain skirt is leveled, with curved, gathered or open sides and a slanted hem" (
  hem: Hem,
  height: Height,
  bow: Few,
  slant: Few,
  is_open: Bool,
  is_wool: Bool,
) {
  fabric = if is_wool { wool } else { silk }
  var skirt = Skirt { hip: 1.1, hem: cm(hem), length: 0.45, fabric }.pattern()
  skirt.pieces[0].outline[1].bow = 0.005 * F64(bow)
  skirt.pieces[1].outline[2].at.y += cm(slant)
  if is_open { _ = skirt.seams.pop() }
  _ = leveled(skirt, cm(height))
}
