// Hangs a costume's pattern pieces on a mannequin, and says where the hem falls and where the
// garment pulls. Lengths are in meters, y is up, and the floor is at y = 0.

part trials

import ./body/capsule { Capsule }
import ./body/mannequin { Mannequin }
import ./body/motion { Pose, checked_poses }
import ./cloth/cloth { Air, Cloth }
import ./cloth/dressing { Dressing, dress }
import ./cloth/stage { Stage }
import ./cloth/stillness { Stillness, watch_interval }
import ./cloth/weave { Weave }
import ./cutting/mesh { Mesh }
import ./fitting/catching { is_caught }
import ./fitting/fit { Fit }
import ./fitting/shape { Hem, Shape, hem_of, shape_of }
import ./fitting/tightness { TightPlace, are_ranked, tight_places }
import ./hemming/recut { are_cut_alike, is_recut_from }
import ./hemming/templates { are_alike, has_hem, templates_of }
import ./inputs/pattern { Pattern }
import ./inputs/problem { Problem }
import ./inputs/units { finest_detail, max_length }

// A side for the triangles that shows a skirt's folds, and runs at about the speed of real cloth.
export const usual_spacing: F64 = 0.025

// The longest time that one call may cover.
export const max_seconds: F64 = 3600.0

// A garment on its mannequin.
pub type Garment {
  mesh: Mesh,
  gives: List<F64>,  // One for each of the mesh's triangles.
  stage: Stage,
  poses: List<Pose>,
  cloth: Cloth,
  dressings: List<Dressing>,
  stillness: Stillness = Stillness(),
  // It's found once, as the cloth comes to rest, since that can be slow.
  rests_caught: Bool = false,
}
  claim @poses.size == @stage.mannequin.capsules.size

  // Cloth only counts as at rest while it's where it was seen to stay.
  claim if @stillness.is_still() { @stillness.has_stayed(@cloth.positions) }

  claim if @stillness.is_still() { @rests_caught == is_caught(@mesh, @stage, @cloth, @poses) }

  // Pins hold.
  claim @stage.mannequin.holds(@cloth.positions, @poses)

pub type State =
  // It's still on the move.
  | moving

  // It's at rest and outside the body, and won't stir until the mannequin does.
  | settled

  // It's at rest, but some of it is caught in the body, as when a piece was placed through a leg,
  // or on it, as when an inseam can't get between the thighs.
  | snagged

// Cuts a pattern into triangles whose sides are about `spacing`, sews it, and puts it on a
// mannequin. It hasn't come to rest yet. Every capsule starts in the pose that leaves it where it
// is.
export fn Garment.new(pattern: Pattern, capsules: [Capsule], spacing: F64) -> Garment
    fails Problem {
  claim if succeeds {
    every index, pin in pattern.pins {
      result.stage.mannequin.anchors.get(result.mesh.pin_nodes[index]) is some(anchor)
        and anchor.capsule == pin.capsule
        and not (anchor.place - pin.to).length() > 0.001
    }
  }

  // Each triangle is judged against its own shape on the flat pattern, and its own fabric's give.
  claim if succeeds {
    every index, triangle in result.mesh.triangles {
      result.stage.weave.patches[index].is_cut_as(
        result.mesh.nodes_of(triangle),
        result.mesh.spots_of(triangle),
      )
    }
  }

  claim if succeeds {
    result.gives.size == result.mesh.triangles.size
      and every index, triangle in result.mesh.triangles {
        identical(
          result.gives[index],
          pattern.pieces[result.mesh.vertices[triangle[0]].piece].fabric.give,
        )
      }
  }

  claim if succeeds { identical(result.stage.mannequin.capsules, capsules) }

  mesh = Mesh(pattern, spacing)
  mannequin = Mannequin(capsules, pattern.pins, mesh.pin_nodes)
  poses = List.filled(capsules.size, Pose.identity())
  mannequin.check_pins(poses)

  fabrics = pattern.pieces.map(piece => piece.fabric)
  stage = Stage { weave: Weave(mesh, fabrics), mannequin }
  gives = mesh.triangles.map(triangle => fabrics[mesh.piece_of(triangle)].give)
  (cloth, dressings) = dress(stage, mesh, pattern, gives, poses)
  Garment { mesh, gives, stage, poses, cloth, dressings }
}

// Moves the mannequin to `poses`, which has one for each capsule, while `seconds` pass. A move
// that would be faster than `max_body_speed` is given longer. The body turns the shorter way, and
// its limbs go around with it.
export fn Garment.step(edit self, poses: [Pose], seconds: F64) fails Problem {
  claim if fails { identical(self, old self) }
  claim identical(@stage, old @stage) and identical(@mesh, old @mesh)
  claim identical(@gives, old @gives)
  claim if succeeds {
    asked = checked_poses(poses, (old @poses).size)
    identical(asked, @poses) or asked == @poses
  }

  // It's only refused for a bad time, a bad pose or a buried pin.
  claim succeeds
    == (0.0 <= seconds <= max_seconds
      and checked_poses(poses, (old @poses).size) returns asked
      and (old @stage).mannequin.check_pins(asked) returns _)

  // Any change of pose wakes the cloth, so it's never called settled on a body that has moved on.
  claim if succeeds and checked_poses(poses, (old @poses).size) != old @poses {
    @state() == :moving
  }

  claim identical(@body(), (old self).body()) or @state() == :moving

  // Cloth that's at rest lies still for as long as the pose is held.
  claim if (old @stillness).is_still() and @poses == old @poses { identical(self, old self) }

  if not 0.0 <= seconds <= max_seconds { fail :bad_time }
  next = checked_poses(poses, @poses.size)
  @stage.mannequin.check_pins(next)

  if next == @poses {
    @wait(seconds)
  } else {
    @stage.advance(edit @cloth, @poses, next, seconds, Air {})
    @poses = next
    @stillness = Stillness()
  }
}

// Holds the pose until the cloth comes to rest, or for `seconds` if it doesn't.
export fn Garment.settle(edit self, seconds: F64) -> State fails Problem {
  claim fails == not 0.0 <= seconds <= max_seconds
  claim if fails or (old @stillness).is_still() { identical(self, old self) }
  claim identical(@stage, old @stage) and identical(@poses, old @poses)
  claim identical(@mesh, old @mesh) and identical(@gives, old @gives)
  claim if succeeds { result == @state() }

  if not 0.0 <= seconds <= max_seconds { fail :bad_time }

  @wait(seconds)
  @state()
}

export fn Garment.state(self) -> State {
  claim (result != :moving) == @stillness.is_still()

  // Settled cloth, as it's shown, is outside the body and isn't caught on it. Any other is snagged.
  claim if result != :moving and @shape() returns shape and @body() returns body {
    (result == :settled)
      == (shape.is_clear_of(body) and not is_caught(@mesh, @stage, @cloth, @poses))
  }

  if not @stillness.is_still() { return :moving }
  if @is_outside_body() and not @rests_caught { :settled } else { :snagged }
}

export fn Garment.shape(self) -> Shape {
  claim identical(result.triangles, @mesh.triangles) and result.points.size == @mesh.vertices.size
  claim every i, vertex in @mesh.vertices {
    result.points[i].piece == vertex.piece
      and identical(result.points[i].spot, vertex.spot)
      and identical(result.points[i].at, @cloth.positions[vertex.node])
  }

  // Pins hold in what's shown.
  claim every i, vertex in @mesh.vertices {
    if @stage.mannequin.anchors.get(vertex.node) is some(anchor) {
      identical(result.points[i].at, @poses[anchor.capsule].transform_point(anchor.place))
    }
  }

  shape_of(@mesh, @cloth.positions)
}

// Returns none if the pattern names no edges as its hem.
export fn Garment.hem(self) -> Hem? {
  claim (result is none) == @mesh.hem.is_empty()

  // The hem is the cloth that's shown.
  claim if result is some(hem) and @shape() returns shape {
    hem.points.size == @mesh.hem.size
      and every i, vertex in @mesh.hem { identical(hem.points[i], shape.points[vertex]) }
  }

  claim if result is some(hem) and hem.points.all(point => point.at.y.is_finite()) {
    hem.points.all(point => hem.lowest <= point.at.y <= hem.highest)
      and hem.points.any(point => point.at.y == hem.lowest)
      and hem.points.any(point => point.at.y == hem.highest)
  }

  hem_of(@mesh, @cloth.positions)
}

// Returns the places where the body or the pins stretch the cloth further than it gives, worst
// first. It can take as long as a step of a few tenths of a second, or of a second or two if the
// garment's weight has dragged it.
export fn Garment.tight_places(self) -> List<TightPlace> {
  // The stretch is measured on copies of the cloth in which the pins still hold. Each triangle
  // that's past its give there is reported, and no other.
  claim if Fit.find(@stage, @cloth, @dressings, @poses, @gives) returns found
      and found.stretches(@stage.weave) returns measured {
    @stage.mannequin.holds(found.eased, @poses)
      and (every dragged in found.dragged { @stage.mannequin.holds(dragged.weightless, @poses) })
      and are_ranked(result, @mesh, measured)
      and every index, stretch in measured {
        (stretch > @gives[index]) == result.any(place => place.triangles.has(index))
      }
  }

  // The fit check adds no stretch of its own to a garment that's within its give, both as it's
  // shown and as it was put on.
  claim if @stage.weave.is_within(@gives, @cloth.positions)
      and every dressing in @dressings { @stage.weave.is_within(@gives, dressing.positions) } {
    result.is_empty()
  }

  fit = Fit.find(@stage, @cloth, @dressings, @poses, @gives)
  shown = @cloth.positions
  tight_places(@mesh, @gives, fit.stretches(@stage.weave), shown, fit.worn(shown), @body())
}

// Returns the capsules as they're posed now.
export fn Garment.body(self) -> List<Capsule> {
  claim result.size == @poses.size
  claim every i, capsule in @stage.mannequin.capsules {
    identical(result[i].radius, capsule.radius)
      and identical(result[i].from, @poses[i].transform_point(capsule.from))
      and identical(result[i].to, @poses[i].transform_point(capsule.to))
  }

  @stage.mannequin.posed(@poses)
}

// A pattern whose hem is level. The rest is what it shows once it's been put on and has settled.
pub data Leveled { pattern: Pattern, lowest: F64, highest: F64, tight_places: List<TightPlace> }

// Recuts a pattern so that its hem hangs at `height` on the mannequin as it's given. That's to
// within 1 cm, or 2.5 cm where folds are deep. It hangs the garment up to eight times.
//
// With `keeps_alike`, pieces that have the same outline and hem edges still do once they're recut.
// The line that they share may leave the hem out by up to 2.5 cm.
export fn level_hem(
  pattern: Pattern,
  capsules: [Capsule],
  spacing: F64,
  height: F64,
  keeps_alike: Bool = false,
) -> Leveled fails Problem {
  // Put on afresh, the pattern settles and shows just what the caller was told.
  claim if succeeds {
    Garment(result.pattern, capsules, spacing) returns fresh
      and rested(fresh) returns worn
      and worn.state() == :settled
      and identical(worn.tight_places(), result.tight_places)
      and worn.hem() is some(hem)
      and identical(hem.lowest, result.lowest)
      and identical(hem.highest, result.highest)
  }

  claim if succeeds {
    height - result.lowest <= 0.025 and result.highest - height <= 0.025
  }

  claim if succeeds { is_recut_from(result.pattern, pattern) }
  claim if succeeds { Garment(pattern, capsules, spacing) returns _ }
  claim if succeeds { not pattern.hem.is_empty() and 0.01 <= height <= 50.0 }

  // Like pieces come back as they were, or are cut alike. One with no hem is never recut.
  claim if succeeds and keeps_alike and not identical(result.pattern, pattern) {
    every a in 0..pattern.pieces.size, b in 0..pattern.pieces.size {
      if has_hem(pattern, a) and has_hem(pattern, b) and are_alike(pattern, a, b) {
        are_cut_alike(result.pattern, a, b)
      }
    }
  }

  // A pattern that's already level isn't refused or changed.
  claim if 0.01 <= height <= 50.0
      and not pattern.hem.is_empty()
      and Garment(pattern, capsules, spacing) returns fresh
      and rested(fresh) returns worn
      and worn.state() == :settled
      and worn.hem() is some(hem)
      and height - hem.lowest <= 0.01
      and hem.highest - height <= 0.01 {
    succeeds and identical(result.pattern, pattern)
  }

  garment = Garment(pattern, capsules, spacing)
  if pattern.hem.is_empty() { fail :no_hem }
  if not 0.01 <= height <= max_length { fail :bad_height }

  given = Trial(pattern, garment, is_recut: false)
  best = if given.is_level_at(height) {
    given
  } else {
    given.best_recut(templates_of(pattern, keeps_alike), capsules, spacing, height)
  }

  Leveled {
    pattern: best.pattern,
    lowest: best.hem.lowest,
    highest: best.hem.highest,
    tight_places: best.garment.tight_places(),
  }
}

// Says what's wrong, in words for the designer.
export fn explain(problem: Problem) -> Text { "{problem}" }

// Cloth that's at rest is left alone, so it lies exactly still and costs nothing.
fn Garment.wait(edit self, seconds: F64) {
  claim if (old @stillness).is_still() { identical(self, old self) }
  claim identical(@stage, old @stage) and identical(@poses, old @poses)

  var left = seconds
  while left > 0.0 and not @stillness.is_still() {
    interval = min(left, watch_interval)
    @stage.advance(edit @cloth, @poses, @poses, interval, Air {})
    @stillness.watch(@cloth.positions, interval)
    @rests_caught = @stillness.is_still() and is_caught(@mesh, @stage, @cloth, @poses)
    left -= interval
  }
}

// Two pins that are close together on the body take the straight side between them slightly into
// it, so that much is allowed.
fn Garment.is_outside_body(self) -> Bool {
  body = @body()
  @mesh.triangles.all(triangle => {
    corners = @mesh.nodes_of(triangle).map(node => @cloth.positions[node])
    body.all(
      capsule => capsule.triangle_clearance(corners[0], corners[1], corners[2]) >= -finest_detail
    )
  })
}
