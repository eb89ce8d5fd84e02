// Lengths are in meters. In the room, y is up and the floor is at y = 0.

import vectors { Vec2, Vec3 }

// A place or a direction in the room.
pub type Point = Vec3<F64>

pub const up = Point { x: 0.0, y: 1.0, z: 0.0 }

// A place or a direction on a flat pattern piece.
pub type Flat = Vec2<F64>

// Angles on a piece are in radians, counterclockwise.
pub fn turned(way: Flat, angle: F64) -> Flat { way.rotate(Flat { x: angle.cos(), y: angle.sin() }) }
pub fn turn_between(from: Flat, to: Flat) -> F64 { from.cross(to).atan2(from.dot(to)) }

// No coordinate or length may be larger. This also catches a pattern that's in millimeters.
export const max_length: F64 = 50.0

// A pattern's details are only kept down to this size.
export const finest_detail: F64 = 0.001

// These are all false for a NaN.
pub fn is_length(length: F64) -> Bool { length.abs() <= max_length }
pub fn is_on_table(flat: Flat) -> Bool { is_length(flat.x) and is_length(flat.y) }
pub fn is_in_room(point: Point) -> Bool { is_on_table(point.xz()) and is_length(point.y) }
