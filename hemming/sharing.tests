import math { tau }
import vectors { vec2, vec3 }
import ../cutting/mesh { Mesh }
import ../inputs/pattern { Corner, Edge, Pattern, Piece, Placement, Seam }
import ../inputs/samples { upright, wool }
import ../inputs/units { Point, turned }
import ./chalk { chalk }
import ./hemline { match_ends }
import ./recut { recut }
import ./steps { with_steps_in_hem }

type Small = Int where -6 <= it <= 6
type Eighth = Int where 0 <= it <= 7

fn eighth(piece: Int, from: Eighth) -> Edge { Edge { piece, from, to: (from + 1) % 8 } }

// Nothing is simulated. The pieces hang flat and tilted, or straight down from their middles.
test "like stars are refused or get one outline and hem, whichever slits and steps they lose" (
  corners: [(Small, Bool); 8],
  hangs: [(Small, Small); 3],
  sewn: (Eighth, Eighth)?,
  height: Small,
  is_veil: Bool,
) {
  outline = List.filled_by(8, i => {
    Corner { at: turned(vec2(0.2 + 0.02 * F64(corners[i].0), 0.0), tau * F64(i) / 8.0) }
  })

  var pattern = Pattern { pieces: [] }
  for piece, (drop, tilt) in hangs {
    at = upright.at + vec3(0.0, 0.01 * F64(drop), 0.0)
    placement = Placement { ..upright, at, up: vec3(0.05 * F64(tilt), 1.0, 0.05 * F64(tilt)) }
    pattern.pieces.push(Piece { outline, fabric: wool, placement })
    for from in 0..8 {
      if from == 5 or corners[from].1 { pattern.hem.push(eighth(piece, from)) }
    }
  }

  if sewn is some((a, b)) {
    pattern.seams.push(Seam { a: eighth(0, a), b: eighth(1, b) })
  }

  mesh = Mesh(pattern, 0.05)
  var positions = List.filled(mesh.node_count, Point.zero())
  for vertex in mesh.vertices {
    spot = if is_veil { vec2(0.0, -vertex.spot.length()) } else { vertex.spot }
    positions[vertex.node] = pattern.pieces[vertex.piece].placement.place(spot)
  }

  templates: List<Size> = [0, 0, 0]
  made = {
    var lines =
      chalk(with_steps_in_hem(pattern), templates, mesh, positions, 0.82 + 0.02 * F64(height))
    match_ends(edit lines)
    recut(pattern, templates, lines).pattern
  } catch _ {
    return
  }

  hems = [0, 1, 2].map(piece => made.hem.filter(edge => edge.piece == piece).map(edge => edge.from))
  expect not hems[0].is_empty() and hems.all(hem => hem == hems[0])
  expect made.pieces.all(piece => piece.outline == made.pieces[0].outline)
}
