// Why a call was refused. A number is a position, from 0, in the list that the caller gave.
pub type Problem =
  | no_pieces
  | bad_spacing
  | too_much_cloth
  | bad_outline(piece: Size)
  | crossed_outline(piece: Size)
  | bad_fabric(piece: Size)
  | bad_placement(piece: Size)
  | bad_seam(seam: Size)
  | twisted_seam(seam: Size)
  | bad_hem(edge: Size)
  | bad_pin(pin: Size)
  | pin_off_piece(pin: Size)
  | pins_disagree(pin: Size)
  | buried_pin(pin: Size)
  | bad_capsule(capsule: Size)
  | wrong_pose_count
  | bad_pose(capsule: Size)
  | bad_time
  | no_hem
  | bad_height
  | cut_takes_pin(pin: Size)
  | cut_takes_piece(piece: Size)
  | cut_divides_piece(piece: Size)
  | cut_enters_piece(piece: Size)
  | lengthened_edges_cross(piece: Size)
  | snags(is_recut: Bool)
  | never_rests(is_recut: Bool)
  | stays_uneven

pub Problem is Shown {
  fn text(self) -> Text {
    match self {
      :no_pieces => "the pattern has no pieces"
      :bad_spacing => "the spacing has to be from 5 mm to 10 cm"
      :too_much_cloth => "the pieces are too large for this spacing (are they in meters?)"
      :bad_outline(piece) =>
        "piece {piece} needs three or more corners, from 1 mm apart to 50 m from its origin"
      :crossed_outline(piece) => "the outline of piece {piece} crosses or touches itself"
      :bad_fabric(piece) => "the fabric of piece {piece} has a property that's out of range"
      :bad_placement(piece) =>
        "piece {piece} needs a place within 50 m, two different directions and a curl within range"
      :bad_seam(seam) => "seam {seam} doesn't join two different edges"
      :twisted_seam(seam) => "seam {seam} would sew an edge to itself, back to front"
      :bad_hem(edge) => "part {edge} of the hem isn't an edge of a piece"
      :bad_pin(pin) => "pin {pin} names no piece or capsule, or has a place that isn't within 50 m"
      :pin_off_piece(pin) => "pin {pin} misses its piece"
      :pins_disagree(pin) => "pin {pin} and an earlier one hold the same spot in different places"
      :buried_pin(pin) => "pin {pin} would be inside the body or under the floor"
      :bad_capsule(capsule) =>
        "capsule {capsule} needs ends within 50 m and a radius of 1 mm to 50 m"
      :wrong_pose_count => "there has to be one pose for each capsule"
      :bad_pose(capsule) => "pose {capsule} needs a quaternion of length 1 and a shift within 50 m"
      :bad_time => "the time has to be from 0 to 3,600 seconds"
      :no_hem => "the pattern names no hem"
      :bad_height => "the height has to be from 1 cm to 50 m"
      :cut_takes_pin(pin) => "the cut would take off pin {pin}"
      :cut_takes_piece(piece) => "the cut would take off all of piece {piece}"
      :cut_divides_piece(piece) => "the cut would divide piece {piece}"
      :cut_enters_piece(piece) => "the cut would enter piece {piece}, where it has no hem"
      :lengthened_edges_cross(piece) => "lengthening piece {piece} would make its edges cross"
      :snags(is_recut) => "the garment is snagged {version(is_recut)}"
      :never_rests(is_recut) => "the garment doesn't come to rest {version(is_recut)}"
      :stays_uneven => "the hem can't be brought within 2.5 cm of the height"
    }
  }
}

fn version(is_recut: Bool) -> Str {
  if is_recut { "as it's recut" } else { "as it's given" }
}
