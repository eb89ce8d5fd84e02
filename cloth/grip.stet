// How cloth resists sliding over what it touches.

pub data Grip {
  // Coulomb's coefficient.
  friction: F64,

  // Taut cloth digs into a body, and holds far better than its friction alone. Without this, a
  // slippery skirt that's too small would ride up until it fitted. It starts when the node's
  // acceleration into a capsule, times the capsule's radius, is more than this.
  digs_in_at: F64 = F64.infinity(),

  // In meters per second.
  max_slip: F64 = F64.infinity(),
}

// The coefficient of friction for the pressure beyond `digs_in_at`. With much more, a close-fitting
// skirt would jam on the hips as it's put on.
const dug_in_friction = 1.0

// Returns how much of a node's sliding speed is taken away in a tick, in which a surface has
// `stopped` that much of its speed inward. `radius` is the surface's, or 0 for the floor.
pub inline fn Grip.braking(self, sliding: F64, stopped: F64, radius: F64, seconds: F64) -> F64 {
  excess = stopped * radius - @digs_in_at * seconds
  dug_in = if excess > 0.0 { dug_in_friction * excess / radius } else { 0.0 }
  min(sliding, max(max(@friction * stopped, dug_in), sliding - @max_slip))
}
