// Finds the pieces that are cut from one template. A list of templates has, for each piece, the
// first piece that shares its template. Only that one is given hemlines, and the rest follow it.

import ../cutting/lines { Courses, all_edges, courses_of }
import ../inputs/pattern { Edge, Pattern }
import ../inputs/problem { Problem }

// Whether two pieces have the same outline, and the same edges of each are in the hem.
pub spec fn are_alike(pattern: Pattern, a: Size, b: Size) -> Bool {
  count = pattern.pieces[a].outline.size
  pattern.pieces[a].outline == pattern.pieces[b].outline and every from in 0..count {
    pattern.is_hem(Edge { piece: a, from, to: (from + 1) % count })
      == pattern.is_hem(Edge { piece: b, from, to: (from + 1) % count })
  }
}

pub spec fn has_hem(pattern: Pattern, piece: Size) -> Bool {
  any edge in pattern.hem { edge.piece == piece }
}

// A piece has a template of its own unless `keeps_alike` is set, and it has a hem.
pub fn templates_of(pattern: Pattern, keeps_alike: Bool) -> List<Size> {
  claim result.size == pattern.pieces.size
  claim every a in 0..result.size, b in 0..result.size {
    if keeps_alike and has_hem(pattern, a) and has_hem(pattern, b) and are_alike(pattern, a, b) {
      result[a] == result[b]
    }
  }

  // No other pieces share one.
  claim every piece, template in result {
    template == piece or (keeps_alike and are_alike(pattern, template, piece))
  }

  List.filled_by(pattern.pieces.size, piece => {
    is_shared = keeps_alike and pattern.hem.any(edge => edge.piece == piece)
    if is_shared { first_like(pattern, piece) } else { piece }
  })
}

spec fn is_first_like(pattern: Pattern, first: Size, piece: Size) -> Bool {
  first <= piece < pattern.pieces.size
    and (first == piece or are_alike(pattern, first, piece))
    and every earlier in 0..first { not are_alike(pattern, earlier, piece) }
}

fn first_like(pattern: Pattern, piece: Size) -> Size {
  claim if piece < pattern.pieces.size { is_first_like(pattern, result, piece) }

  for first in 0..piece {
    if is_like(pattern, first, piece) { return first }
  }

  piece
}

fn is_like(pattern: Pattern, a: Size, b: Size) -> Bool {
  claim result == are_alike(pattern, a, b)

  outline = pattern.pieces[a].outline
  if outline != pattern.pieces[b].outline { return false }

  for from in 0..outline.size {
    edge = Edge { piece: a, from, to: (from + 1) % outline.size }
    if pattern.is_hem(edge) != pattern.is_hem(Edge { ..edge, piece: b }) { return false }
  }

  true
}

// Puts an edge of a template on one line, whichever piece it's on. Edges that share a course have
// to be cut at the same place, since they're sewn together, or are cut together, or are joined by a
// chain of those.
pub fn shared_courses(pattern: Pattern, templates: [Size]) -> Courses fails Problem {
  ties = all_edges(pattern).map(edge => (edge, Edge { ..edge, piece: templates[edge.piece] }))
  courses_of(pattern, ties)
}
