// Finds the pieces that are cut from one template. A list of templates has, for each piece, the
// first piece that shares its template. Only that one is given hemlines, and the rest follow it.

import graph { UnionFind }
import ../cutting/stitches { sewn_lines }
import ../inputs/pattern { Edge, Pattern }
import ../inputs/problem { Problem }

// A piece has a template of its own unless `keeps_alike` is set, and it has a hem.
pub fn templates_of(pattern: Pattern, keeps_alike: Bool) -> List<Size> {
  List.filled_by(pattern.pieces.size, piece => {
    if keeps_alike and pattern.hem.any(edge => edge.piece == piece) {
      for first in 0..piece {
        if is_like(pattern, first, piece) { return first }
      }
    }

    piece
  })
}

fn is_like(pattern: Pattern, a: Size, b: Size) -> Bool {
  outline = pattern.pieces[a].outline
  if outline != pattern.pieces[b].outline { return false }

  for from in 0..outline.size {
    edge = Edge { piece: a, from, to: (from + 1) % outline.size }
    if pattern.is_hem(edge) != pattern.is_hem(Edge { ..edge, piece: b }) { return false }
  }

  true
}

// Returns `sewn_lines`, but with one number for each edge of a template, whichever piece it's on.
// Edges that share a number have to be cut at the same place, since they're sewn together, or are
// cut together, or are joined by a chain of those.
pub fn shared_lines(pattern: Pattern, templates: [Size]) -> List<List<Size>> fails Problem {
  lines = sewn_lines(pattern)
  var shared = UnionFind()
  for piece, template in templates {
    for i, line in lines[piece] { _ = shared.union(line, lines[template][i]) }
  }

  leaders = shared.labels(lines.sum(own => own.size))
  lines.map(own => own.map(line => leaders[line]))
}
