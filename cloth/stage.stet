// Moves the cloth and the mannequin on together.

import ../body/mannequin { Mannequin }
import ../body/motion { Pose, motions_between, posed }
import ../inputs/units { Point }
import ./cloth { Air, Cloth }
import ./contact { Contacts, Solid, Standoff }
import ./gliding { Gliding, nowhere }
import ./weave { Weave }

// The parts that never change.
pub data Stage {
  weave: Weave,
  mannequin: Mannequin,
  standoff: Standoff = :clear,
  gliding: Gliding = nowhere,
}

// In meters per second. A limb that moved much faster would burst through the cloth.
export const max_body_speed: F64 = 5.0

const ticks_between_searches = 16

// Moves the mannequin steadily between two poses, and the cloth with it. That takes `seconds`,
// unless it would be faster than `max_body_speed` or shorter than a tick.
pub fn Stage.advance(self, edit cloth: Cloth, from: [Pose], to: [Pose], seconds: F64, air: Air) {
  claim @mannequin.holds(cloth.positions, to)

  capsules = @mannequin.capsules
  (motions, travel) = (motions_between(capsules, from, to), @travel(from, to))
  duration = max(max(seconds, @weave.tick), travel / max_body_speed)
  ticks = (duration / @weave.tick).ceil().to_int() else panic("the time and the poses were checked")
  tick = duration / F64(ticks)

  cloth.held_for = if from == to { cloth.held_for + duration } else { 0.0 }

  is_pinned = List.filled_by(cloth.positions.size, node => @mannequin.anchors.has(node))
  var poses = copy from, solids = @mannequin.posed(from).map(capsule => Solid { capsule })
  for first in 0..ticks by ticks_between_searches {
    // This allows for the cloth to speed up. If it does so more, it's pushed out a little late.
    closing_speed = cloth.top_speed() + travel / duration + 1.0
    margin = closing_speed * tick * F64(ticks_between_searches)
    contacts = Contacts.find(edit cloth, @weave, is_pinned, solids, margin, @standoff)

    for done in first..min(first + ticks_between_searches, ticks) {
      for i, motion in motions {
        fraction = F64(done + 1) / F64(ticks)
        poses[i] = motion.at(fraction)
        capsule = posed(capsules[i], poses[i])
        velocity = (capsule.from - solids[i].capsule.from) / tick
        solids[i] = Solid { capsule, velocity, spin: motion.spin_at(fraction) / duration }
      }

      cloth.drift(@weave, air, tick)
      contacts.resolve(edit cloth, @weave, solids, tick, @gliding)
      @hold_pins(edit cloth, poses, solids)
    }
  }

  // This way the pins don't depend on how the last tick's fraction was rounded.
  @hold_pins(edit cloth, to, solids)
}

// Returns how far the mannequin's fastest point goes between two poses, if it keeps its top speed.
pub fn Stage.travel(self, from: [Pose], to: [Pose]) -> F64 {
  var most = 0.0
  for i, motion in motions_between(@mannequin.capsules, from, to) {
    most = max(most, motion.travel(@mannequin.capsules[i]))
  }

  most
}

fn Stage.hold_pins(self, edit cloth: Cloth, poses: [Pose], solids: [Solid]) {
  claim @mannequin.holds(cloth.positions, poses)

  for node, anchor in @mannequin.anchors {
    place = anchor.posed(poses)
    cloth.put(node, place, solids[anchor.capsule].velocity_at(place))
  }
}
