import math { pi }
import vectors { vec2 }

test "a half circle bows to the right of its chord" {
  arc = Arc.new(vec2(-1.0, 0.0), vec2(1.0, 0.0), 1.0)
  expect arc.length().is_near(pi, 1e-12) and arc.angle().is_near(pi, 1e-12)
  expect (arc.at(0.5) - vec2(0.0, -1.0)).length() < 1e-12
  expect (arc.at(0.25) + vec2(1.0, 1.0) * F64(0.5).sqrt()).length() < 1e-12
}

test "no spot on an arc is nearer than the nearest" (x: i8, y: i8, bow: i8) {
  arc = Arc.new(vec2(-10.0, 5.0), vec2(30.0, 20.0), F64(bow))
  spot = vec2(F64(x), F64(y))
  for i in 0..=50 {
    expect arc.distance_to(spot) <= (arc.at(F64(i) / 50.0) - spot).length() + 1e-9
  }
}

test "an arc heads toward its next spot" (bow: i8, along: u8) {
  arc = Arc.new(vec2(-10.0, 5.0), vec2(30.0, 20.0), F64(bow))
  fraction = F64(along) / 255.0
  onward = (arc.at(fraction + 1e-6) - arc.at(fraction)).normalize_or_zero()
  expect (arc.heading(fraction) - onward).length() < 1e-4
}
