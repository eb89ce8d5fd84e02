// A hem may step up from one of its edges to the next, by an edge that isn't named as hem. That
// edge has no place in a level hem, so it goes with the old one.

import ../cutting/arc { edges_of }
import ../inputs/pattern { Edge, Pattern }

// Returns the pattern with any such steps named as hem.
pub fn with_steps_in_hem(pattern: Pattern) -> Pattern {
  var hem = copy pattern.hem
  for piece, cloth in pattern.pieces {
    arcs = edges_of(cloth)
    for i, arc in arcs {
      (before, after) = ((i + arcs.size - 1) % arcs.size, (i + 1) % arcs.size)
      edge = Edge { piece, from: i, to: after }
      is_between_hems = pattern.is_hem(Edge { piece, from: before, to: i })
        and pattern.is_hem(Edge { piece, from: after, to: (after + 1) % arcs.size })
      is_sewn = pattern.seams.any(
        seam => [seam.a, seam.b].any(own => own == edge or own == edge.reversed())
      )

      // The outline turns one way onto a step, and back again. It goes on around any other edge.
      turns_back = arcs[before].heading(1.0).cross(arc.heading(0.0))
          * arc.heading(1.0).cross(arcs[after].heading(0.0))
        < 0.0
      if is_between_hems and turns_back and not is_sewn { hem.push(edge) }
    }
  }

  Pattern { ..pattern, hem }
}
