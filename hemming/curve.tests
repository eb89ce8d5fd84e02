import math { tau }
import vectors { vec2 }
import ../inputs/samples { panel }
import ../inputs/units { turned }

// Marks along an arc about the origin, which wander in and out by `depth` every `fold` meters.
fn marks_around(radius: F64, angle: F64, depth: F64 = 0.0, fold: F64 = 0.25) -> List<Flat> {
  List.filled_by(101, i => {
    bearing = angle * F64(i) / 100.0
    turned(vec2(radius + depth * (tau * bearing * radius / fold).sin(), 0.0), bearing)
  })
}

fn Curve.edges(self) -> List<Arc> {
  corners = @corners() else panic("the curve is smooth")
  ends = corners[1..].map(corner => corner.at) + [@at(1.0)]
  List.filled_by(corners.size, i => Arc.new(corners[i].at, ends[i], corners[i].bow))
}

test "a straight line stays straight, however its marks are spaced" {
  marks = [0.0, 0.0, 0.01, 0.4, 0.41, 1.0].map(x => vec2(x, 0.5 * x))
  curve = Curve.through(marks)
  expect (curve.at(0.0) - marks[0]).length() < 1e-9 and (curve.at(1.0) - marks[5]).length() < 1e-9
  expect curve.edges().all(edge => edge.at(0.5).y.is_near(0.5 * edge.at(0.5).x, 1e-9))
}

test "an arc keeps its radius, and is cut with no sharp corner" {
  (radius, angle) = (each(0.1, 0.3, 1.5), each(0.3, -1.2, 6.0))
  edges = Curve.through(marks_around(radius, angle)).edges()
  for i, edge in edges {
    expect [0.0, 0.3, 1.0].all(fraction => edge.at(fraction).length().is_near(radius, 0.003))
    if i > 0 {
      expect edges[i - 1].heading(1.0).dot(edge.heading(0.0)) > 0.999
    }
  }
}

test "a curve doesn't follow single folds" {
  curve = Curve.through(marks_around(0.8, 2.0, depth: 0.02, fold: each(0.1, 0.25)))
  for i in 2..=18 { expect curve.at(F64(i) / 20.0).length().is_near(0.8, 0.003) }
}

test "a curve can be taken to other ends" {
  (from, to) = (vec2(0.52, 0.0), turned(vec2(0.52, 0.0), 0.5))
  curve = Curve.through(marks_around(0.5, 0.5)).between(from, to)
  expect (curve.at(0.0) - from).length() < 1e-12 and (curve.at(1.0) - to).length() < 1e-12
  expect curve.at(0.5).length().is_near(0.52, 0.001)
}

expect Curve.through([vec2(0.1, 0.2)]).corners() is none
expect Curve.through([vec2(0.0, 0.0), vec2(0.5, 0.0), vec2(0.0, 0.0)]).corners() is none

test "a hem is smooth until it turns by more than 15 degrees" {
  degrees = each(14.0, 16.0, -16.0)
  var piece = panel(0.4, 0.4, 0.5)
  piece.outline.insert(2, Corner { at: vec2(0.0, -0.5 - 0.2 * (degrees / 2.0).to_radians().tan()) })
  hem = [Edge { piece: 0, from: 1, to: 2 }, Edge { piece: 0, from: 3, to: 2 }]
  expect has_smooth_hem(Pattern { pieces: [piece], hem }) == (degrees == 14.0)
  expect has_smooth_hem(Pattern { pieces: [piece], hem: [hem[0]] })
}
