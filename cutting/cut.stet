// Cuts one piece out as triangles, with a corner of one at each of its pins.

import vectors { vec2 }
import ../inputs/pattern { Pattern }
import ../inputs/problem { Problem }
import ../inputs/units { Flat, finest_detail }
import ./arc { edges_of }
import ./triangulation { Dot, Triangle, encloses, is_simple, triangulate }

// The spots on the outline come first, in its order. The triangles are counterclockwise.
pub data Cut { spots: List<Flat>, triangles: List<Triangle> }

// `outline` follows the piece's edges, and already has a spot for each pin that's on one.
// `spacers` are spots inside it that get a corner too.
pub fn cut(pattern: Pattern, piece: Size, outline: [Flat], spacers: [Flat], spacing: F64) -> Cut
    fails Problem {
  border = outline.map(to_dot)
  if not is_simple(border) { fail :crossed_outline(piece) }

  edges = edges_of(pattern.pieces[piece])
  var fixed = List<Flat>()
  for index, pin in pattern.pins {
    if pin.piece != piece or edges.any(edge => edge.distance_to(pin.at) <= finest_detail) {
      continue
    }

    if not encloses(border, to_dot(pin.at)) { fail :pin_off_piece(index) }
    if fixed.all(spot => (spot - pin.at).length() > finest_detail) { fixed.push(pin.at) }
  }

  for spacer in spacers {
    is_apart = fixed.all(spot => (spot - spacer).length() > finest_detail / 2.0)
    if is_apart and distance_to_outline(outline, spacer) > finest_detail / 2.0 {
      fixed.push(spacer)
    }
  }

  // A spot that's too near another would make a thin triangle.
  gap = 0.55 * spacing
  filling = lattice(outline, spacing).filter(spot => {
    encloses(border, to_dot(spot))
      and fixed.all(other => (other - spot).length() > gap)
      and distance_to_outline(outline, spot) > gap
  })

  made = triangulate(border, fixed.map(to_dot), filling.map(to_dot))
  Cut { spots: made.dots.map(to_flat), triangles: made.triangles }
}

// Returns the corners of the smallest upright rectangle around the outline.
pub fn bounds(outline: [Flat]) -> (Flat, Flat) {
  var low = outline[0], high = outline[0]
  for spot in outline { (low, high) = (low.min(spot), high.max(spot)) }
  (low, high)
}

// Returns the corners of equilateral triangles that cover the outline's bounds, a row at a time.
fn lattice(outline: [Flat], spacing: F64) -> List<Flat> {
  (low, high) = bounds(outline)
  var spots = List<Flat>(), y = high.y, is_shifted = false
  while y > low.y {
    var x = if is_shifted { low.x + spacing / 2.0 } else { low.x }
    while x < high.x {
      spots.push(vec2(x, y))
      x += spacing
    }

    y -= spacing * F64(0.75).sqrt()
    is_shifted = not is_shifted
  }

  spots
}

fn distance_to_outline(outline: [Flat], spot: Flat) -> F64 {
  var nearest = F64.infinity()
  for i, from in outline {
    side = outline[(i + 1) % outline.size] - from
    fraction = ((spot - from).dot(side) / side.length_squared()).clamp(0.0, 1.0)
    nearest = min(nearest, (from + side * fraction - spot).length_squared())
  }

  nearest.sqrt()
}

const dots_per_meter = 1e6

fn to_dot(spot: Flat) -> Dot { Dot { x: to_whole(spot.x), y: to_whole(spot.y) } }

fn to_whole(meters: F64) -> Int {
  (meters * dots_per_meter).round().to_int() else panic("the pattern's lengths were checked")
}

fn to_flat(dot: Dot) -> Flat { vec2(F64(dot.x), F64(dot.y)) / dots_per_meter }
