// What's known of a tile's lanes, from its first one.

part of tile

pub proof fn lane_is_between(ramps: Ramps, column: Column, k: Lane) {
  claim ramps.least(column) <= ramps.lane(column, k) <= ramps.greatest(column)
  claim ramps.greatest(column) - ramps.least(column) == ramps.greatest(0) - ramps.least(0)

  prove min(0, ramps.step * 3) <= ramps.step * (k % side) <= max(0, ramps.step * 3) by {
    cases k % side
  }

  prove min(ramps.starts[0], ramps.starts[3])
      <= ramps.starts[k / side]
      <= max(ramps.starts[0], ramps.starts[3]) by {
    cases k / side
  }
}

proof fn lane_fits(ramps: Ramps, column: Int, k: Lane) {
  require ramps.is_within(max_pixels, column)

  claim ramps.lane(column, k).abs() <= (max_pixels + 16) * one

  prove (ramps.step * (k % side)).abs() <= 6 * one
  prove (ramps.starts[k / side] - ramps.starts[0]).abs() <= 9 * one
}

// A sum that fits is right, even if its parts have wrapped.
proof fn wrapped_sum(a: Length, b: Length, c: i32) {
  require (a + b + Int(c)).abs() < 1 << 31

  claim Int(i32.wrap(a) +% i32.wrap(b) +% c) == a + b + Int(c)
}
