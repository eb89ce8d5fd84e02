// Where the cloth is and how it's moving. It's moved on in ticks that are shorter than a tug takes
// to cross a triangle, so nothing has to be solved, and it rests only where its forces balance.

import ../inputs/units { Point }
import ./grip { Grip }
import ./weave { Weave, look_ahead }

pub type Cloth {
  pub readonly positions: List<Point>,
  velocities: List<Point>,
  pub squared_standoffs: List<F64>,  // See contact.stet.
  pub held_for: F64 = 0.0,  // The seconds since the body last moved, or the cloth was stopped.

  // These two are only kept to save making them in each tick.
  ahead: List<Point>,
  forces: List<Point>,
}

// What the cloth is moving through.
pub data Air {
  gravity: F64 = 1.0,       // As a part of the real thing.
  extra_drag: F64 = 0.0,    // Per second.
  speed_limit: F64 = 30.0,  // In meters per second. It keeps cloth from jumping through a limb.
}

pub fn Cloth.new(positions: [Point]) -> Cloth {
  zeros = List.filled(positions.size, Point.zero())
  squared_standoffs = List.filled(positions.size, 0.0)
  Cloth { positions, velocities: zeros, squared_standoffs, ahead: zeros, forces: zeros }
}

// Moves the cloth on by at most the weave's tick, as if nothing held it or were in its way.
pub fn Cloth.drift(edit self, weave: Weave, air: Air, seconds: F64) {
  for i, node in weave.nodes {
    @ahead[i] = @positions[i] + @velocities[i] * (look_ahead * seconds)
    @forces[i] = Point { x: 0.0, y: -node.weight * air.gravity, z: 0.0 }
  }

  weave.add_forces(@ahead, edit @forces)

  for i, node in weave.nodes {
    kept = 1.0 - (node.drag + air.extra_drag) * seconds
    var velocity = @velocities[i] * kept + @forces[i] * (node.mobility * seconds)
    if velocity.length_squared() > air.speed_limit * air.speed_limit {
      velocity *= air.speed_limit / velocity.length()
    }

    @velocities[i] = velocity
    @positions[i] += velocity * seconds
  }
}

pub fn Cloth.put(edit self, node: Size, position: Point, velocity: Point) {
  @positions[node] = position
  @velocities[node] = velocity
}

pub fn Cloth.fling(edit self, node: Size, velocity: Point) { @velocities[node] = velocity }

// Where a node has gone into something. `velocity` and `radius` are those of its surface.
pub data Touch { outward: Point, depth: F64, velocity: Point, radius: F64 }

// Lifts a node out. Friction holds it exactly still, until it's pulled hard enough to slide.
pub inline fn Cloth.push_out(edit self, node: Size, touch: Touch, grip: Grip, seconds: F64) {
  relative = @velocities[node] - touch.velocity
  sinking = -relative.dot(touch.outward)
  sliding = relative + touch.outward * sinking

  // Only the speed that took it in is stopped. Depth from any other cause mustn't fling it out.
  stopped = max(0.0, min(sinking, touch.depth / seconds))
  speed = sliding.length()
  braking = grip.braking(speed, stopped, touch.radius, seconds)
  braked = if braking < speed { sliding * (braking / speed) } else { sliding }

  @velocities[node] += touch.outward * stopped - braked
  @positions[node] += touch.outward * touch.depth - braked * seconds
}

// Does the same as if the surface ran along the unit vector `way`, and moved along it with the
// node. So how far the node goes that way is left to the cloth around it.
pub fn Cloth.push_out_across(
  edit self,
  way: Point,
  node: Size,
  touch: Touch,
  grip: Grip,
  seconds: F64,
) {
  across = touch.outward - way * touch.outward.dot(way)
  straight = Touch {
    ..touch,
    outward: across / across.length(),
    depth: touch.depth / across.length(),
    velocity: touch.velocity + way * (@velocities[node] - touch.velocity).dot(way),
  }

  @push_out(node, straight, grip, seconds)
}

pub fn Cloth.stop(edit self) {
  @velocities.fill(Point.zero())
  @held_for = 0.0
}

pub fn Cloth.top_speed(self) -> F64 {
  var top = 0.0
  for velocity in @velocities { top = max(top, velocity.length_squared()) }
  top.sqrt()
}
