import vectors { vec2 }
import ../inputs/samples { panel, side_seam }
import ./hemline { Ends, match_ends }
import ./side { Side }
import ./templates { templates_of }

// Two panels that widen from 0.2 to 0.4 over a length of 0.5, with a seam between them.
fn pair() -> Pattern {
  Pattern {
    pieces: [panel(0.2, 0.4, 0.5), panel(0.2, 0.4, 0.5)],
    seams: [side_seam(0, 1)],
    hem: [Edge { piece: 0, from: 1, to: 2 }, Edge { piece: 1, from: 1, to: 2 }],
  }
}

// Draws a straight hem that's `rise` up the sides from each edge of the old one.
fn raised(pattern: Pattern, rise: F64, keeps_alike: Bool = false) -> Pattern {
  templates = templates_of(pattern, keeps_alike)
  hem = pattern.hem.filter(edge => templates[edge.piece] == edge.piece)
  var sides = hem.flat_map(edge => {
    [Edge { ..edge, to: edge.from - 1 }, Edge { ..edge, from: edge.to, to: edge.to + 1 }].map(
      first => Side(pattern, shared_courses(pattern, templates), first)
    )
  })

  for edit side in sides { side.raise(rise) }
  var hemlines = List.filled_by(hem.size, i => {
    (start, end) = (sides[2 * i], sides[2 * i + 1])
    Hemline(hem[i].piece, true, Ends { start, end }, [start.spot(), end.spot()])
  })

  match_ends(edit hemlines)
  recut(pattern, templates, hemlines).pattern
}

fn Pattern.arc(self, edge: Edge) -> Arc {
  arcs = edges_of(@pieces[edge.piece])
  if edge.to == (edge.from + 1) % arcs.size { arcs[edge.from] } else { arcs[edge.to].reversed() }
}

test "a straight side is shortened or lengthened by moving its corner" {
  (given, share) = (pair(), each(0.5, -0.5))
  made = raised(given, share * given.arc(given.seams[0].a).length())
  expect made.check() succeeds and made.seams.size == 1

  for piece in made.pieces {
    expect piece.outline[0] == given.pieces[0].outline[0]
    expect piece.outline.last() == given.pieces[0].outline[3]
    expect (piece.outline[1].at - vec2(0.1 * share - 0.2, 0.5 * share - 0.5)).length() < 1e-9
  }

  expect made.arc(made.seams[0].a).at(0.0) == vec2(0.1, 0.0)
  expect made.arc(made.seams[0].b).at(0.0) == vec2(-0.1, 0.0)
  expect made.hem.size == made.pieces.sum(piece => piece.outline.size - 3)
  expect made.hem.all(edge => made.arc(edge).at(0.5).y.is_near(0.5 * share - 0.5, 1e-9))
}

test "edges that match to a millimeter still do, however much they're lengthened" {
  var given = pair()
  given.pieces[1].outline[1].at.y += 0.0009
  made = raised(given, -2.0)
  [seam] = made.seams else panic("no seam is added")
  expect made.arc(seam.a).length().is_near(made.arc(seam.b).length(), 0.001)
}

test "a curved side that's shortened keeps its curve" {
  var given = pair()
  given.pieces[0].outline[2].bow = each(0.05, -0.03)
  made = raised(given, 0.2)
  (before, after) = (given.arc(given.seams[0].a), made.arc(made.seams[0].a))
  expect [0.25, 0.5, 1.0].all(fraction => before.distance_to(after.at(fraction)) < 1e-9)
  expect (before.length() - after.length()).is_near(0.2, 0.005)
}

test "a curved side is lengthened by a straight edge, which is sewn to one on its partner" {
  var given = pair()
  given.pieces[0].outline[2].bow = 0.02
  made = raised(given, -0.1)
  [kept, added] = made.seams else panic("a seam is added")
  expect made.arc(kept.a) == given.arc(given.seams[0].a)
  expect made.arc(kept.b) == given.arc(given.seams[0].b)

  for (above, below) in [(kept.a, added.a), (kept.b, added.b)] {
    expect above.to == below.from and made.arc(below).angle() == 0.0
    expect (made.arc(above).heading(1.0) - made.arc(below).heading(0.0)).length() < 1e-9
    expect made.arc(below).length().is_near(0.1, 0.001)
  }
}

test "corners, edges and seams that are below the cut go" {
  var given = pair()
  for edit piece in given.pieces {
    piece.outline.insert(3, Corner { at: vec2(0.2, -0.2) })
    piece.outline.insert(1, Corner { at: vec2(-0.2, -0.2) })
  }

  given.hem = given.hem.map(edge => Edge { ..edge, from: 2, to: 3 })
  given.seams = [1, 0].map(i => {
    Seam { a: Edge { piece: 0, from: 5 - i, to: 4 - i }, b: Edge { piece: 1, from: i, to: i + 1 } }
  })

  made = raised(given, 0.4)
  expect made.pieces.all(piece => piece.outline.all(corner => corner.at.y > -0.15))
  [seam] = made.seams else panic("one seam is left")
  expect made.arc(seam.a).at(0.0) == vec2(0.1, 0.0) and made.arc(seam.b).at(0.0) == vec2(-0.1, 0.0)
}

test "a piece with no hem isn't lengthened with its neighbor, and can't be cut with it" {
  given = Pattern { ..pair(), hem: [pair().hem[0]] }
  made = raised(given, -0.1)
  [seam] = made.seams else panic("the added edge isn't sewn")
  expect made.pieces[1] == given.pieces[1] and seam.b == given.seams[0].b
  expect made.arc(seam.a) == given.arc(given.seams[0].a)
  expect raised(given, 0.1) fails :cut_enters_piece(1)
}

fn Pattern.hem_corners(self, piece: Int) -> List<Int> {
  @hem.filter(edge => edge.piece == piece).map(edge => edge.from)
}

test "like pieces are cut from one template, and are still sewn together" {
  made = raised(pair(), each(0.2, -0.2), keeps_alike: true)
  expect made.check() succeeds and made.pieces[0].outline == made.pieces[1].outline
  expect made.hem_corners(0).size == made.pieces[0].outline.size - 3
  expect made.hem_corners(0) == made.hem_corners(1)

  [seam] = made.seams else panic("no seam is added")
  expect made.arc(seam.a).at(0.0) == vec2(0.1, 0.0) and made.arc(seam.b).at(0.0) == vec2(-0.1, 0.0)
  expect made.arc(seam.a).length().is_near(made.arc(seam.b).length(), 1e-9)
}

test "an edge that's added to one of two like pieces is added to the other, and to its partner" {
  var given = pair()
  given.pieces += [panel(0.3, 0.5, 0.5), panel(0.4, 0.6, 0.5)]
  given.pieces[3].outline[0].bow = 0.02
  given.seams = [side_seam(0, 2), side_seam(1, 3)]
  given.hem += [2, 3].map(piece => Edge { piece, from: 1, to: 2 })
  expect raised(given, -0.1).seams.size == 3

  made = raised(given, -0.1, keeps_alike: true)
  expect made.pieces[0].outline == made.pieces[1].outline and made.seams.size == 4
  for i, seam in given.seams {
    expect made.arc(made.seams[i].a) == given.arc(seam.a)
    expect made.arc(made.seams[i].b) == given.arc(seam.b)
  }
}

test "edges that match to a millimeter still do, when like pieces tie them to other lengths" {
  // These are the sides' lengths, in the order that the pieces are sewn into a row. Those
  // that are as long are alike.
  lengths = each([0.5, 0.5008, 0.5016, 0.5008, 0.5], [1.0, 1.0008, 1.0, 0.5, 0.5])
  pieces = lengths.map(length => panel(0.2, 0.2, length))
  given = Pattern {
    pieces,
    seams: List.filled_by(pieces.size - 1, i => side_seam(i, i + 1)),
    hem: List.filled_by(pieces.size, piece => Edge { piece, from: 1, to: 2 }),
  }

  made = raised(given, -1.0, keeps_alike: true)
  for i, seam in given.seams {
    gap = given.arc(seam.a).length() - given.arc(seam.b).length()
    (a, b) = (made.arc(made.seams[i].a).length(), made.arc(made.seams[i].b).length())
    expect if gap.abs() < 0.001 {
      a.is_near(b, 0.001)
    } else {
      max(a / b, b / a).is_near(2.0, 0.01)
    }
  }
}

test "three edges that are sewn into one line still match, however much they're lengthened" {
  given = Pattern {
    pieces: [0.5, 0.5008, 0.5016].map(length => panel(0.2, 0.2, length)),
    seams: [side_seam(0, 1), side_seam(2, 1)],
    hem: List.filled_by(3, piece => Edge { piece, from: 1, to: 2 }),
  }

  made = raised(given, -0.5)
  expect made.seams.all(seam => made.arc(seam.a).length().is_near(made.arc(seam.b).length(), 0.001))
}
