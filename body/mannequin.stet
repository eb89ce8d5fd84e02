// The mannequin as it was first given, and the pins that are stuck in it.

import ../inputs/pattern { Pin }
import ../inputs/problem { Problem }
import ../inputs/units { Point, finest_detail }
import ./capsule { Capsule }
import ./motion { Pose, posed }

// Where one of the pattern's pins holds a node, before its capsule is posed.
pub data Anchor { pin: Size, capsule: Size, place: Point }

pub type Mannequin {
  pub readonly capsules: List<Capsule>,
  pub readonly anchors: Map<Size, Anchor>,  // By node.
}

// `nodes` has the node under each pin.
pub fn Mannequin.new(capsules: [Capsule], pins: [Pin], nodes: [Size]) -> Mannequin fails Problem {
  // No pin is dropped, or moved to another capsule or by more than a millimeter.
  claim if succeeds {
    every index, pin in pins {
      result.anchors.get(nodes[index]) is some(anchor)
        and anchor.capsule == pin.capsule
        and not (anchor.place - pin.to).length() > 0.001
    }
  }

  if capsules.find_where(capsule => not capsule.is_in_range()) is some(index) {
    fail :bad_capsule(index)
  }

  var anchors = Map<Size, Anchor>()
  for index, pin in pins {
    if not 0 <= pin.capsule < capsules.size { fail :bad_pin(index) }

    // It's natural to pin both sides of a seam, which is one node.
    held = anchors.get_or_insert(nodes[index], Anchor {
      pin: index,
      capsule: pin.capsule,
      place: pin.to,
    })

    if held.capsule != pin.capsule or (held.place - pin.to).length() > finest_detail {
      fail :pins_disagree(index)
    }
  }

  Mannequin { capsules, anchors }
}

pub fn Anchor.posed(self, poses: [Pose]) -> Point { poses[@capsule].transform_point(@place) }

// Whether every pinned node is exactly where its capsule's pose takes the pin.
pub spec fn Mannequin.holds(self, positions: [Point], poses: [Pose]) -> Bool {
  every node, anchor in @anchors {
    node < positions.size
      and anchor.capsule < poses.size
      and identical(positions[node], poses[anchor.capsule].transform_point(anchor.place))
  }
}

pub fn Mannequin.posed(self, poses: [Pose]) -> List<Capsule> {
  List.filled_by(@capsules.size, i => posed(@capsules[i], poses[i]))
}

// A pin that's meant to be right on the surface may be rounded to this far under it.
const rounding = 1e-5

// Refuses poses in which a pin couldn't hold unless its cloth were in the body or the floor.
pub fn Mannequin.check_pins(self, poses: [Pose]) fails Problem {
  claim if @posed(poses) returns body {
    fails == any _, anchor in @anchors {
      place = anchor.posed(poses)
      place.y < -0.00001 or any capsule in body { capsule.clearance(place) < -0.00001 }
    }
  }

  body = @posed(poses)
  for _, anchor in @anchors {
    place = anchor.posed(poses)
    if place.y < -rounding or body.any(capsule => capsule.clearance(place) < -rounding) {
      fail :buried_pin(anchor.pin)
    }
  }
}
