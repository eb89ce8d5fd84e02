// Leveling a hem. The viewer's skirts are tried from C++, in hosts/cpp/hem_tests.cpp.

import vectors { vec2, vec3 }
import ../drape { Garment, Leveled, level_hem }
import ../inputs/pattern { Pattern, Pin }
import ./studio { Skirt, figure, hips, spacing }

// Levels a pattern, and expects rule 14 to hold.
pub fn leveled(pattern: Pattern, height: F64, within: F64 = 0.01) -> Pattern {
  told = level_hem(pattern, figure, spacing, height)
  var garment = Garment(told.pattern, figure, spacing)
  expect garment.settle(60.0) == :settled and garment.tight_places() == told.tight_places

  hem = garment.hem() else panic("the new hem is named")
  expect hem.lowest == told.lowest and hem.highest == told.highest
  expect hem.points.all(point => point.at.y.is_near(height, within))
  told.pattern
}

const straight = Skirt { hip: 1.06, hem: 1.06, length: 0.4 }

test "a skirt is shortened, lengthened or both, and is then left as it is" {
  set_time_limit(120s)
  height = each(0.8, 0.55, 0.66)
  var slanted = straight.pattern()
  slanted.pieces[0].outline[2].at.y -= 0.08
  slanted.pieces[1].outline[3].at.y -= 0.08

  made = leveled(slanted, height - 0.02)
  expect made != slanted and level_hem(made, figure, spacing, height - 0.02).pattern == made
}

test "what can't be made can't be leveled" {
  expect level_hem(Pattern { pieces: [] }, figure, spacing, 0.6) fails :no_pieces
  expect level_hem(straight.pattern(), figure, 0.11, 0.6) fails :bad_spacing
  expect level_hem(straight.pattern(), [], spacing, 0.6) fails :bad_pin(0)
}

test "leveling needs a hem and a height" {
  expect level_hem(Pattern { ..straight.pattern(), hem: [] }, figure, spacing, 0.6) fails :no_hem
  for height in [0.0, 0.009, 51.0, F64.nan()] {
    expect level_hem(straight.pattern(), figure, spacing, height) fails :bad_height
  }

  expect level_hem(straight.pattern(), figure, spacing, 50.0) fails :cut_takes_pin(0)
}

test "a pin that's below the cut is named" {
  var pattern = straight.pattern()
  pattern.pins.push(Pin {
    piece: 0,
    at: vec2(0.0, -0.19),
    capsule: hips,
    to: vec3(0.0, 0.87, 0.127),
  })

  expect level_hem(pattern, figure, spacing, 0.96) fails :cut_takes_pin(8)
}

test "a skirt that tapers can't be lengthened past where its sides meet" {
  tapered = Skirt { ..straight, hem: 0.85, length: 0.3 }.pattern()
  expect level_hem(tapered, figure, spacing, 0.05) fails :lengthened_edges_cross(0)
}
