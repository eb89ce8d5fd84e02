// Leveling with like pieces kept alike. The viewer's skirts are in hosts/cpp/hem_tests.cpp.

import vectors { vec3 }
import ../drape { level_hem }
import ../inputs/pattern { Edge, Pattern, Piece, Pin, Placement }
import ../inputs/samples { panel, upright }
import ./level { leveled }
import ./studio { figure, spacing, torso }

// Panels that hang flat and clear of the body, each with its width and the height of its top.
fn banners(sizes: [(F64, F64)]) -> Pattern {
  var pattern = Pattern { pieces: [] }
  for piece, (width, top) in sizes {
    placement = Placement { ..upright, at: vec3(0.0, top, 0.3 + 0.1 * F64(piece)) }
    pattern.pieces.push(Piece { ..panel(width, width, 0.3), placement })
    pattern.hem.push(Edge { piece, from: 1, to: 2 })
    for corner in [0, 3] {
      at = pattern.pieces[piece].outline[corner].at
      pattern.pins.push(Pin { piece, at, capsule: torso, to: placement.place(at) })
    }
  }

  pattern
}

test "like pieces that hang at different heights are equally far out, whichever comes first" {
  var sizes = List.filled(each(2, 4), (0.2, 1.0))
  sizes[each(0, 1)].1 = each(1.04, 0.96)
  told = leveled(banners(sizes), 0.6, within: 0.021, keeps_alike: true)
  expect told.lowest < 0.581 and told.highest > 0.619
}

test "each set gets the line that suits it, and a piece that has no like gets its own" {
  set_time_limit(120s)
  sets = [1.0, 1.0, 1.0, 1.04].map(top => (0.2, top)) + [1.2, 1.2, 1.2, 1.16].map(top => (0.3, top))
  told = leveled(banners(sets + [(0.25, 0.9)]), 0.6, within: 0.021, keeps_alike: true)
  expect told.pattern.pieces[8].outline[1].at.y.is_near(-0.3, 0.002)
}

test "like pieces are refused if no one line will do for them all" {
  pair = banners([(0.2, 1.0), (0.2, 1.06)])
  expect level_hem(pair, figure, spacing, 0.6) succeeds
  expect level_hem(pair, figure, spacing, 0.6, keeps_alike: true) fails :stays_uneven
}

test "a pin that the shared line would take off is named" {
  var pair = banners([(0.2, 1.0), (0.2, 0.96)])
  at = pair.pieces[0].outline[0].at.mix(pair.pieces[0].outline[2].at, 0.5)
  pair.pins.push(Pin { piece: 0, at, capsule: torso, to: pair.pieces[0].placement.place(at) })
  expect level_hem(pair, figure, spacing, 0.84) succeeds
  expect level_hem(pair, figure, spacing, 0.84, keeps_alike: true) fails :cut_takes_pin(4)
}
