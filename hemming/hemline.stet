// A new hem, drawn across a flat piece.

import ./curve { Curve }
import ./side { Side }

// It runs the way that the outline does. So `start` goes up against the outline, and `end` with it.
// All of the outline between the places where it meets those two is cut away.
pub data Hemline { start: Side, end: Side, curve: Curve }

pub fn Hemline.piece(self) -> Int { @start.first_edge().piece }

pub fn Hemline.is_lengthened(self) -> Bool { @start.rise() < 0.0 or @end.rise() < 0.0 }
