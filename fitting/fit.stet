// The fit check, which finds how much a garment's cut stretches each of its triangles.
//
// Stretch is measured against the flat pattern. Seams can't open and cloth can't sink into the
// body, so whatever the pattern lacks has to show up as stretch. To leave out any other stretch,
// it's measured on an eased copy of the cloth. Cloth that its weight has dragged gets its own copy.

import ../body/motion { Pose }
import ../cloth/cloth { Cloth }
import ../cloth/dressing { Dressing }
import ../cloth/stage { Stage }
import ../cloth/weave { Weave }
import ../inputs/units { Point }
import ./dragging { Dragged }
import ./easing { eased_positions }

// `eased` has a position for each node, and starts from the cloth that's shown.
pub data Fit { eased: List<Point>, dragged: List<Dragged> }

// `gives` has one for each triangle.
pub fn Fit.find(
  stage: Stage,
  cloth: Cloth,
  dressings: [Dressing],
  poses: [Pose],
  gives: [F64],
) -> Fit {
  claim if stage.mannequin.holds(cloth.positions, poses) {
    stage.mannequin.holds(result.eased, poses)
  }

  claim every dragged in result.dragged { stage.mannequin.holds(dragged.weightless, poses) }
  claim if stage.weave.is_within(gives, cloth.positions)
      and every dressing in dressings { stage.weave.is_within(gives, dressing.positions) } {
    identical(result.eased, cloth.positions) and result.dragged.is_empty()
  }

  eased = eased_positions(stage, cloth, poses, gives)
  dragged =
    dressings.filter_map(dressing => Dragged.find(dressing, stage, cloth, eased, poses, gives))
  Fit { eased, dragged }
}

// Returns how much each triangle is stretched where it's judged.
pub fn Fit.stretches(self, weave: Weave) -> List<F64> {
  claim result.size == weave.patches.size
  claim every index, patch in weave.patches {
    identical(result[index], patch.stretch(@eased))
      or any dragged in @dragged { identical(result[index], patch.stretch(dragged.weightless)) }
  }

  weave.patches.map(patch => {
    dragged = @dragged.first_where(own => patch.nodes.any(node => own.belongs_at.has(node)))
      else return patch.stretch(@eased)
    patch.stretch(dragged.weightless)
  })
}

// Returns where each node is worn. That's where it's shown, unless it has been dragged there.
pub fn Fit.worn(self, shown: [Point]) -> List<Point> {
  var worn = copy shown
  for dragged in @dragged {
    for node, position in dragged.belongs_at { worn[node] = position }
  }

  worn
}
