// A part that's too small doesn't get a part that has room reported as tight.

import vectors { vec3 }
import ../body/capsule { Capsule }
import ../drape { Garment }
import ../inputs/samples { silk, wool }
import ./studio { Skirt, figure, is_outside, spacing }

// The figure's legs measure 0.70 around both. These knees stand out from them, and measure 0.76.
const knees = [0.08, -0.08].map(x => {
  Capsule { from: vec3(x, 0.7, 0.0), to: vec3(x, 0.52, 0.0), radius: 0.07 }
})

// These are in centimeters. The waist and the hips always have room, and the hem never has.
type RoomyWaist = Int where 73 <= it <= 80
type RoomyHips = Int where 112 <= it <= 125
type NarrowHem = Int where 58 <= it <= 66
type Length = Int where 48 <= it <= 70

type PinCount = Int where 0 <= it <= 4

test "a skirt that's only too small at the hem is only tight on the legs" (
  waist: RoomyWaist,
  hip: RoomyHips,
  hem: NarrowHem,
  length: Length,
  is_wool: Bool,
  pins_per_piece: PinCount,
  has_knees: Bool,
) {
  skirt = Skirt {
    waist: 0.01 * F64(waist),
    hip: 0.01 * F64(hip),
    hem: 0.01 * F64(hem),
    length: 0.01 * F64(length),
    fabric: if is_wool { wool } else { silk },
    pins_per_piece,
  }

  var garment = Garment(skirt.pattern(), if has_knees { figure + knees } else { figure }, spacing)
  expect garment.settle(60.0) == :settled and is_outside(garment)

  places = garment.tight_places()
  expect not places.is_empty() and places.all(place => place.highest < 0.78)
}
