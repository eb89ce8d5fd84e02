import vectors { vec3 }

// Watches a point for ten seconds, and returns whether it was ever taken to be still.
fn ever_seems_still(place_at: fn(F64) -> F64) -> Bool {
  var stillness = Stillness()
  for frame in 0..600 {
    stillness.watch([Point.zero(), vec3(place_at(F64(frame) / 60.0), 0.0, 0.0)], 1.0 / 60.0)
    if stillness.is_still() { return true }
  }

  false
}

expect ever_seems_still(time => (-time).exp())
expect not ever_seems_still(time => 0.001 * (3.0 * time).sin())
expect not ever_seems_still(time => 0.0003 * time)
