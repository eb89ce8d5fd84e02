// Leveling with like pieces kept alike. The viewer's skirts are in hosts/cpp/tests/leveling.cpp.

import vectors { vec2, vec3 }
import ../drape { level_hem }
import ../inputs/pattern { Corner, Edge, Pattern, Piece, Pin, Placement }
import ../inputs/samples { jersey, panel, side_seam, silk, upright }
import ./level { leveled, like_pairs }
import ./studio { Skirt, figure, spacing, torso }

// Panels that hang flat and clear of the body, each with its width and the height of its top.
fn banners(sizes: [(F64, F64)]) -> Pattern {
  var pattern = Pattern { pieces: [] }
  for piece, (width, top) in sizes {
    placement = Placement { ..upright, at: vec3(0.0, top, 0.3 + 0.1 * F64(piece)) }
    pattern.pieces.push(Piece { ..panel(width, width, 0.3), placement })
    pattern.hem.push(Edge { piece, from: 1, to: 2 })
    for corner in [0, 3] {
      at = pattern.pieces[piece].outline[corner].at
      pattern.pins.push(Pin { piece, at, capsule: torso, to: placement.place(at) })
    }
  }

  pattern
}

test "like pieces that hang at different heights are equally far out, whichever comes first" {
  var sizes = List.filled(each(2, 4), (0.2, 1.0))
  sizes[each(0, 1)].1 = each(1.04, 0.96)
  told = leveled(banners(sizes), 0.6, within: 0.021, keeps_alike: true)
  expect told.lowest < 0.581 and told.highest > 0.619
}

test "each set gets the line that suits it, and a piece that has no like gets its own" {
  set_time_limit(120s)
  sets = [1.0, 1.0, 1.0, 1.04].map(top => (0.2, top)) + [1.2, 1.2, 1.2, 1.16].map(top => (0.3, top))
  told = leveled(banners(sets + [(0.25, 0.9)]), 0.6, within: 0.021, keeps_alike: true)
  expect told.pattern.pieces[8].outline[1].at.y.is_near(-0.3, 0.002)
}

test "like pieces are refused if no one line will do for them all" {
  pair = banners([(0.2, 1.0), (0.2, 1.06)])
  expect level_hem(pair, figure, spacing, 0.6) succeeds
  expect level_hem(pair, figure, spacing, 0.6, keeps_alike: true) fails :stays_uneven
}

test "a pin that the shared line would take off is named" {
  var pair = banners([(0.2, 1.0), (0.2, 0.96)])
  at = pair.pieces[0].outline[0].at.mix(pair.pieces[0].outline[2].at, 0.5)
  pair.pins.push(Pin { piece: 0, at, capsule: torso, to: pair.pieces[0].placement.place(at) })
  expect level_hem(pair, figure, spacing, 0.84) succeeds
  expect level_hem(pair, figure, spacing, 0.84, keeps_alike: true) fails :cut_takes_pin(4)
}

const straight = Skirt { hip: 1.1, hem: 1.2, length: 0.4 }

test "a front and a back that hang differently are kept alike" {
  set_time_limit(120s)
  var skirt = straight.pattern()
  match each(0..3) {
    0 => skirt.pieces[1].fabric = jersey
    1 => _ = skirt.seams.pop()
    else => for edit pin in skirt.pins { pin.to.y += 0.15 * pin.to.z }
  }

  height = each(0.55, 0.75)
  expect like_pairs(level_hem(skirt, figure, spacing, height).pattern).is_empty()
  _ = leveled(skirt, height, within: 0.02, keeps_alike: true)
}

test "a slit goes from both pieces or from neither, though it's only below the cut in one" {
  set_time_limit(120s)
  var pair = banners([(0.3, 1.01), (0.3, 0.99)])
  slit = [(-0.01, -0.3), (0.0, -0.2), (0.01, -0.3)].map(((x, y)) => Corner { at: vec2(x, y) })
  for index, edit piece in pair.pieces {
    piece.outline = piece.outline[..2] + slit + piece.outline[2..]
    pair.hem.push(Edge { piece: index, from: 4, to: 5 })
  }

  (height, sides) = each((0.6, 5), (0.78, 5), (0.8, 3), (0.82, 3))
  made = leveled(pair, height, within: 0.012, keeps_alike: true).pattern
  expect made.pieces[1].outline.size - made.hem.count(edge => edge.piece == 1) == sides
}

test "like pieces that are sewn to unlike ones keep their seams, and a sash is left alone" {
  set_time_limit(120s)
  var row = banners([(0.2, 1.0), (0.3, 1.0), (0.2, 1.01), (0.25, 1.01), (0.2, 0.7)])
  _ = row.hem.pop()
  row.pieces[3].outline[0].bow = 0.01
  row.pieces[3].fabric = silk
  for left in [0, 2] {
    row.seams.push(side_seam(left, left + 1))
    (own, next) = (row.pieces[left], row.pieces[left + 1])
    at = own.placement.place(own.outline[3].at - next.outline[0].at)
    row.pieces[left + 1].placement.at = at
  }

  for edit pin in row.pins { pin.to = row.pieces[pin.piece].placement.place(pin.at) }
  (height, seams) = each((0.6, 4), (0.8, 2))
  expect leveled(row, height, within: 0.015, keeps_alike: true).pattern.seams.size == seams
}
