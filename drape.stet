// Hangs a costume's pattern pieces on a mannequin, and says where the hem falls and where the
// garment pulls. Lengths are in meters, y is up, and the floor is at y = 0.

import ./body/capsule { Capsule }
import ./body/mannequin { Mannequin }
import ./body/motion { Pose, checked_poses }
import ./cloth/cloth { Air, Cloth }
import ./cloth/dressing { dress }
import ./cloth/stage { Stage }
import ./cloth/stillness { Stillness, watch_interval }
import ./cloth/weave { Weave }
import ./cutting/mesh { Mesh }
import ./fitting/shape { Hem, Shape, hem_of, shape_of }
import ./fitting/tightness { TightPlace, forced_stretches, tight_places }
import ./inputs/pattern { Pattern }
import ./inputs/problem { Problem }
import ./inputs/units { finest_detail }

// A side for the triangles that shows a skirt's folds, and runs at about the speed of real cloth.
export const usual_spacing: F64 = 0.025

// The longest time that one call may cover.
export const max_seconds: F64 = 3600.0

// A garment on its mannequin.
pub type Garment {
  mesh: Mesh,
  gives: List<F64>,  // One for each of the mesh's triangles.
  stage: Stage,
  poses: List<Pose>,
  cloth: Cloth,
  stillness: Stillness = Stillness(),
}
  // Pins hold.
  claim @stage.mannequin.holds(@cloth.positions, @poses)

pub type State =
  // It's still on the move.
  | moving

  // It's at rest and outside the body, and won't stir until the mannequin does.
  | settled

  // It's at rest, but some of it is caught in the body, as when a piece was placed through a leg.
  | snagged

// Cuts a pattern into triangles whose sides are about `spacing`, sews it, and puts it on a
// mannequin. It hasn't fallen yet. Every capsule starts in the pose that leaves it where it is.
export fn Garment.new(pattern: Pattern, capsules: [Capsule], spacing: F64) -> Garment
    fails Problem {
  claim if succeeds {
    every index, pin in pattern.pins {
      result.stage.mannequin.anchors.get(result.mesh.pin_nodes[index]) is some(anchor)
        and anchor.capsule == pin.capsule
        and not (anchor.place - pin.to).length() > 0.001
    }
  }

  mesh = Mesh(pattern, spacing)
  mannequin = Mannequin(capsules, pattern.pins, mesh.pin_nodes)
  poses = List.filled(capsules.size, Pose.identity())
  mannequin.check_pins(poses)

  fabrics = pattern.pieces.map(piece => piece.fabric)
  stage = Stage { weave: Weave(mesh, fabrics), mannequin }
  gives = mesh.triangles.map(triangle => fabrics[mesh.piece_of(triangle)].give)
  cloth = dress(stage, mesh, pattern, gives, poses)
  Garment { mesh, gives, stage, poses, cloth }
}

// Moves the mannequin to `poses`, which has one for each capsule, while `seconds` pass. A move
// that would be faster than `max_body_speed` is given longer. Each capsule turns the shorter way.
export fn Garment.step(edit self, poses: [Pose], seconds: F64) fails Problem {
  claim if fails { identical(self, old self) }
  claim identical(@stage, old @stage)
  claim if succeeds {
    asked = checked_poses(poses, (old @poses).size)
    identical(asked, @poses) or asked == @poses
  }

  // Cloth that's at rest lies still for as long as the pose is held.
  claim if (old @stillness).is_still() and @poses == old @poses { identical(self, old self) }

  if not 0.0 <= seconds <= max_seconds { fail :bad_time }
  next = checked_poses(poses, @poses.size)
  @stage.mannequin.check_pins(next)

  if next == @poses {
    @wait(seconds)
  } else {
    @stage.advance(edit @cloth, @poses, next, seconds, Air {})
    @poses = next
    @stillness = Stillness()
  }
}

// Holds the pose until the cloth comes to rest, or for `seconds` if it doesn't.
export fn Garment.settle(edit self, seconds: F64) -> State fails Problem {
  claim fails == not 0.0 <= seconds <= max_seconds
  claim if fails or (old @stillness).is_still() { identical(self, old self) }
  claim identical(@stage, old @stage) and identical(@poses, old @poses)

  if not 0.0 <= seconds <= max_seconds { fail :bad_time }

  @wait(seconds)
  @state()
}

export fn Garment.state(self) -> State {
  claim (result != :moving) == @stillness.is_still()

  if not @stillness.is_still() { :moving } else if @is_outside_body() { :settled } else { :snagged }
}

export fn Garment.shape(self) -> Shape { shape_of(@mesh, @cloth.positions) }

// Returns none if the pattern names no edges as its hem.
export fn Garment.hem(self) -> Hem? { hem_of(@mesh, @cloth.positions) }

// Returns the places where the body or the pins stretch the cloth further than it gives, worst
// first. It can take as long as a step of a few tenths of a second.
export fn Garment.tight_places(self) -> List<TightPlace> {
  stretches = forced_stretches(@stage, @cloth, @poses, @gives)
  tight_places(@mesh, @gives, stretches, @cloth.positions, @body())
}

// Returns the capsules as they're posed now.
export fn Garment.body(self) -> List<Capsule> { @stage.mannequin.posed(@poses) }

// Says what's wrong, in words for the designer.
export fn explain(problem: Problem) -> Text { "{problem}" }

// Cloth that's at rest is left alone, so it lies exactly still and costs nothing.
fn Garment.wait(edit self, seconds: F64) {
  claim if (old @stillness).is_still() { identical(self, old self) }
  claim identical(@stage, old @stage) and identical(@poses, old @poses)

  var left = seconds
  while left > 0.0 and not @stillness.is_still() {
    interval = min(left, watch_interval)
    @stage.advance(edit @cloth, @poses, @poses, interval, Air {})
    @stillness.watch(@cloth.positions, interval)
    left -= interval
  }
}

// Two pins that are close together on the body take the straight side between them slightly into
// it, so that much is allowed.
fn Garment.is_outside_body(self) -> Bool {
  body = @body()
  @mesh.triangles.all(triangle => {
    corners = @mesh.nodes_of(triangle).map(node => @cloth.positions[node])
    body.all(
      capsule => capsule.triangle_clearance(corners[0], corners[1], corners[2]) >= -finest_detail
    )
  })
}
