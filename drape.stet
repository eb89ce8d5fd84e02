// Hangs a costume's pattern pieces on a mannequin, and says where the hem falls and where the
// garment pulls. Lengths are in meters, y is up, and the floor is at y = 0.

import ./body/capsule { Capsule }
import ./body/mannequin { Mannequin }
import ./body/motion { Pose, checked_poses }
import ./cloth/cloth { Air, Cloth }
import ./cloth/dressing { dress }
import ./cloth/stage { Stage }
import ./cloth/weave { Weave }
import ./cutting/mesh { Mesh }
import ./cutting/triangulation { Triangle }
import ./inputs/pattern { Pattern }
import ./inputs/problem { Problem }
import ./inputs/units { Flat, Point }

// A side for the triangles that shows a skirt's folds, and runs at about the speed of real cloth.
export const usual_spacing: F64 = 0.025

// The longest time that one call may cover.
export const max_seconds: F64 = 3600.0

// A garment on its mannequin.
pub type Garment { mesh: Mesh, stage: Stage, poses: List<Pose>, cloth: Cloth }

// Where a spot of a flat piece is in the room.
pub data ClothPoint { piece: Size, spot: Flat, at: Point }

// The triangles hold positions in `points`, and are counterclockwise from the cloth's right side.
// Each piece has its own points, so a seam has two at each place. Only `at` ever changes.
pub data Shape { points: List<ClothPoint>, triangles: List<Triangle> }

// Cuts a pattern into triangles whose sides are about `spacing`, sews it, and puts it on a
// mannequin. It hasn't fallen yet. Every capsule starts in the pose that leaves it where it is.
export fn Garment.new(pattern: Pattern, capsules: [Capsule], spacing: F64) -> Garment
    fails Problem {
  mesh = Mesh(pattern, spacing)
  mannequin = Mannequin(capsules, pattern.pins, mesh.pin_nodes)
  poses = List.filled(capsules.size, Pose.identity())
  mannequin.check_pins(poses)

  stage = Stage { weave: Weave(mesh, pattern.pieces.map(piece => piece.fabric)), mannequin }
  cloth = dress(stage, mesh, pattern.pieces, poses)
  Garment { mesh, stage, poses, cloth }
}

// Moves the mannequin to `poses`, which has one for each capsule, while `seconds` pass. A move
// that would be faster than `max_body_speed` is given longer. Each capsule turns the shorter way.
export fn Garment.step(edit self, poses: [Pose], seconds: F64) fails Problem {
  if not 0.0 <= seconds <= max_seconds { fail :bad_time }
  next = checked_poses(poses, @poses.size)
  @stage.mannequin.check_pins(next)

  @stage.advance(edit @cloth, @poses, next, seconds, Air {})
  @poses = next
}

export fn Garment.shape(self) -> Shape {
  points = @mesh.vertices.map(vertex => {
    ClothPoint { piece: vertex.piece, spot: vertex.spot, at: @cloth.positions[vertex.node] }
  })

  Shape { points, triangles: @mesh.triangles }
}

// Returns the capsules as they're posed now.
export fn Garment.body(self) -> List<Capsule> { @stage.mannequin.posed(@poses) }
