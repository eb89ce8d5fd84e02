// Divides a flat outline into triangles that are as near to equilateral as it allows. Coordinates
// are whole numbers, so every test of which side a dot lies on is exact.

// In micrometers. The range keeps `is_in_circle` inside an i128.
pub type Coordinate = Int where -500_000_000 <= it <= 500_000_000
pub data Dot { x: Coordinate, y: Coordinate }

// Three positions in a list of points.
pub type Triangle = [Size; 3]

// The triangles are counterclockwise.
pub data Triangulation { dots: List<Dot>, triangles: List<Triangle> }

// Returns twice the triangle's area, which is negative if it's clockwise.
pub fn turn(a: Dot, b: Dot, c: Dot) -> Int { (b.x - a.x) * (c.y - a.y) - (b.y - a.y) * (c.x - a.x) }

// Whether the outline encloses an area without crossing or touching itself.
pub fn is_simple(outline: [Dot]) -> Bool {
  count = outline.size
  if count < 3 { return false }

  for i, a in outline {
    b = outline[(i + 1) % count]
    for j, c in outline {
      if j == i or j == (i + 1) % count { continue }
      if is_between(a, b, c) or crosses(a, b, c, outline[(j + 1) % count]) { return false }
    }
  }

  true
}

// Whether a dot that isn't on the outline is inside it.
pub fn encloses(outline: [Dot], dot: Dot) -> Bool {
  var is_inside = false
  for i, a in outline {
    b = outline[(i + 1) % outline.size]
    if (a.y > dot.y) != (b.y > dot.y) and (turn(a, b, dot) > 0) == (b.y > a.y) {
      is_inside = not is_inside
    }
  }

  is_inside
}

// Triangulates a simple outline, which may run either way around, and distinct dots inside it. The
// result's dots are `outline`, `fixed` and `loose`, in that order. The loose ones may have moved.
pub fn triangulate(outline: [Dot], fixed: [Dot], loose: [Dot]) -> Triangulation {
  var net = Net { dots: outline + fixed + loose }
  net.clip_ears(outline.size)
  net.flip_until_delaunay(net.apexes.keys())

  for dot in outline.size..net.dots.size { net.insert(dot) }

  for _ in 0..smoothing_passes {
    net.smooth(outline.size + fixed.size)
    net.flip_until_delaunay(net.apexes.keys())
  }

  var triangles = List<Triangle>()
  for (a, b), c in net.apexes {
    if a < b and a < c { triangles.push([a, b, c]) }
  }

  triangles.sort_by(triangle => (triangle[0], triangle[1]))
  Triangulation { dots: net.dots, triangles }
}

const smoothing_passes = 4

type Net {
  dots: List<Dot>,

  // For each side of a triangle, taken counterclockwise, the corner that's opposite.
  apexes: Map<(Size, Size), Size> = Map(),

  // Every triangle that was ever added, oldest first, including those that have been removed.
  history: List<Triangle> = [],
}

fn Net.add(edit self, a: Size, b: Size, c: Size) {
  @apexes[(a, b)] = c
  @apexes[(b, c)] = a
  @apexes[(c, a)] = b
  @history.push([a, b, c])
}

// Triangulates the outline, which is the first `count` dots, by cutting off a corner at a time.
fn Net.clip_ears(edit self, count: Size) {
  var ring = List.filled_by(count, i => Size(i))
  if is_clockwise(@dots[..count]) { ring.reverse() }

  var at = 0, misses = 0
  while ring.size >= 3 {
    if misses > ring.size { panic("a simple outline always has a corner to cut off") }

    at %= ring.size
    a = ring[(at + ring.size - 1) % ring.size]
    b = ring[at]
    c = ring[(at + 1) % ring.size]
    is_ear = turn(@dots[a], @dots[b], @dots[c]) > 0
      and ring.all(dot => dot == a or dot == b or dot == c or not @covers([a, b, c], dot))

    if is_ear {
      @add(a, b, c)
      _ = ring.remove(at)
    }

    misses = if is_ear { 0 } else { misses + 1 }
    at += 1
  }
}

// Whether the dot is in the triangle or on its border.
fn Net.covers(self, triangle: Triangle, dot: Size) -> Bool {
  (a, b, c) = (@dots[triangle[0]], @dots[triangle[1]], @dots[triangle[2]])
  turn(a, b, @dots[dot]) >= 0 and turn(b, c, @dots[dot]) >= 0 and turn(c, a, @dots[dot]) >= 0
}

fn Net.insert(edit self, dot: Size) {
  // Dots come in rows, so the newest triangles are the likeliest.
  found = @history.last_where(t => @covers(t, dot) and @apexes.get((t[0], t[1])) == t[2])
    else panic("the dot is inside the outline")
  (a, b, c) = (found[0], found[1], found[2])

  // If the dot is on a side, one of these has no area, and a flip then removes it.
  @add(a, b, dot)
  @add(b, c, dot)
  @add(c, a, dot)
  @flip_until_delaunay([(a, b), (b, c), (c, a)])
}

// Swaps the diagonal between two triangles wherever that makes them fatter.
fn Net.flip_until_delaunay(edit self, take suspects: List<(Size, Size)>) {
  while suspects.pop() is some((a, b)) {
    c = @apexes.get((a, b)) else continue
    d = @apexes.get((b, a)) else continue
    if not is_in_circle(@dots[a], @dots[b], @dots[c], @dots[d]) { continue }

    _ = @apexes.swap_remove((a, b))
    _ = @apexes.swap_remove((b, a))
    @add(a, d, c)
    @add(d, b, c)
    suspects.extend([(a, d), (d, b), (b, c), (c, a)])
  }
}

// Moves each dot from `first` on to the middle of its neighbors, unless a triangle would turn over.
fn Net.smooth(edit self, first: Size) {
  var rims = List.filled(@dots.size, List<(Size, Size)>())
  for (a, b), c in @apexes { rims[a].push((b, c)) }

  for dot in first..@dots.size {
    rim = rims[dot]
    middle = Dot {
      x: rim.sum(side => @dots[side.0].x) / rim.size,
      y: rim.sum(side => @dots[side.0].y) / rim.size,
    }

    if rim.all(((b, c)) => turn(middle, @dots[b], @dots[c]) > 0) { @dots[dot] = middle }
  }
}

fn is_clockwise(outline: [Dot]) -> Bool {
  var area: i128 = 0
  for i in 2..outline.size { area += turn(outline[0], outline[i - 1], outline[i]) }
  area < 0
}

// Whether c is on the line from a to b, including its ends.
fn is_between(a: Dot, b: Dot, c: Dot) -> Bool {
  turn(a, b, c) == 0 and (c.x - a.x) * (c.x - b.x) + (c.y - a.y) * (c.y - b.y) <= 0
}

fn crosses(a: Dot, b: Dot, c: Dot, d: Dot) -> Bool {
  turn(a, b, c).sign() * turn(a, b, d).sign() < 0
    and turn(c, d, a).sign() * turn(c, d, b).sign() < 0
}

// Whether d is inside the circle through the counterclockwise a, b and c.
fn is_in_circle(a: Dot, b: Dot, c: Dot, d: Dot) -> Bool {
  squared_distance(a, d) * turn(d, b, c)
      + squared_distance(b, d) * turn(d, c, a)
      + squared_distance(c, d) * turn(d, a, b)
    > 0
}

fn squared_distance(a: Dot, b: Dot) -> i128 {
  (a.x - b.x) * (a.x - b.x) + (a.y - b.y) * (a.y - b.y)
}
