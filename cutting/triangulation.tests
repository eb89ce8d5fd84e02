// On a grid this small, dots are often in line with each other or on one circle.
type Small = Int where 0 <= it <= 6
type Corners = List<(Small, Small)> where it.size <= 7

fn dots(pairs: [(Int, Int)]) -> List<Dot> { pairs.map(((x, y)) => Dot { x, y }) }

// Triangles that all face up, and whose sides cancel out to leave the outline, cover it once.
fn expect_tiling(outline: [Dot], made: Triangulation) {
  var sides = Set<(Int, Int)>()
  for t in made.triangles {
    expect turn(made.dots[t[0]], made.dots[t[1]], made.dots[t[2]]) > 0
    for k in 0..3 { expect sides.add((t[k], t[(k + 1) % 3])) }
  }

  border = sides.filter(((a, b)) => not sides.has((b, a)))
  expect border.size == outline.size
  for (a, b) in border {
    expect max(a, b) < outline.size and (a - b).abs() % (outline.size - 2) <= 1
  }

  expect made.dots[..outline.size] == outline
  expect made.triangles.size == 2 * made.dots.size - outline.size - 2
}

test "an outline that crosses or touches itself isn't simple" {
  expect is_simple(dots([(0, 0), (2, 0), (4, 0), (4, 4), (0, 4)]))
  expect not is_simple(dots([(0, 0), (4, 4), (4, 0), (0, 4)]))
  expect not is_simple(dots([(0, 0), (4, 0), (4, 4), (2, 0), (0, 4)]))
  expect not is_simple(dots([(0, 0), (2, 0), (4, 0)]))
  expect not is_simple(dots([(0, 0), (0, 0), (4, 0), (0, 4)]))
}

test "a notch is left open, whichever way the outline runs" {
  var outline = dots([(0, 0), (60, 0), (60, 60), (40, 60), (30, 10), (20, 60), (0, 60)])
  if each(false, true) { outline.reverse() }

  expect encloses(outline, Dot { x: 10, y: 10 }) and not encloses(outline, Dot { x: 30, y: 40 })
  made = triangulate(outline, dots([(10, 30)]), dots([(50, 30), (30, 5)]))
  expect_tiling(outline, made)
  expect made.dots[outline.size] == Dot { x: 10, y: 30 }
}

test "any simple outline is covered exactly once" (corners: Corners) {
  // Corners that would spoil the outline are passed over, so that most runs have a long one.
  var outline = dots([(0, 0), (12, 0), (6, 6)])
  for (x, y) in corners {
    longer = outline + [Dot { x: 2 * x, y: 2 * y }]
    if is_simple(longer) { outline = longer }
  }

  var inside = List<Dot>()
  for i in 0..13 * 13 {
    dot = Dot { x: i % 13, y: i / 13 }
    is_on_outline = outline.any(a => a == dot) or List
      .filled_by(outline.size, k => k)
      .any(k => { is_between(outline[k], outline[(k + 1) % outline.size], dot) })
    if not is_on_outline and encloses(outline, dot) { inside.push(dot) }
  }

  expect_tiling(outline, triangulate(outline, inside[..inside.size / 2], inside[inside.size / 2..]))
}
