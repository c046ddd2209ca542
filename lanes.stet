// Builds vectors, a lane at a time. In a `simd fn`, each of these loops becomes vector
// instructions. `arrays.map` won't do, as it computes its first item apart from the rest.

import masks

pub const lanes = 16

pub type Lane = Int where 0 <= it < lanes
pub type Words = [u32; lanes]
pub type Floats = [F32; lanes]

pub inline fn words(of: fn(Lane) -> u32) -> Words {
  var vector = [u32(0); lanes]
  for k in 0..lanes { vector[k] = of(k) }
  vector
}

pub inline fn floats(of: fn(Lane) -> F32) -> Floats {
  var vector = [F32(0); lanes]
  for k in 0..lanes { vector[k] = of(k) }
  vector
}

pub inline fn all(holds: fn(Lane) -> Bool) -> Bool { masks.bitmask_x16(holds) == 0xffff }

// A sum and a difference that each caller has to prove in range, so that they cost no guard.
pub inline fn plus(a: u32, b: u32) -> u32 {
  proved require Int(a) + Int(b) <= u32.max_value()

  a +% b
}

pub inline fn less(a: u32, b: u32) -> u32 {
  proved require a >= b

  a -% b
}

// The least of a tile's four corners, in every lane.
pub inline fn least_corner(tile: Words) -> Words {
  opposite = words(k => tile[lanes - 1 - k])
  diagonals = words(k => min(tile[k], opposite[k]))
  (first, second) = (words(_ => diagonals[0]), words(_ => diagonals[3]))
  words(k => min(first[k], second[k]))
}

// Looks up each index's low five bits.
pub inline fn pick_32(table: [u32; 32], indexes: Words) -> Words {
  words(k => table[Int(indexes[k] & 31)])
}

// The same for six bits, and for seven.
pub inline fn pick_64(table: [Words; 4], indexes: Words) -> Words {
  low = pick_from(table[0], table[1], indexes)
  high = pick_from(table[2], table[3], indexes)
  words(k => if indexes[k] & 32 == 0 { low[k] } else { high[k] })
}

pub inline fn pick_128(table: [Words; 8], indexes: Words) -> Words {
  low = pick_64([table[0], table[1], table[2], table[3]], indexes)
  high = pick_64([table[4], table[5], table[6], table[7]], indexes)
  words(k => if indexes[k] & 64 == 0 { low[k] } else { high[k] })
}

inline fn pick_from(low: Words, high: Words, indexes: Words) -> Words {
  words(k => if indexes[k] & 16 == 0 {
    low[Int(indexes[k] & 15)]
  } else {
    high[Int(indexes[k] & 15)]
  })
}

// Unlike `min` and `max`, these have no case for NaN, so each is one instruction.
pub inline fn least(a: F32, b: F32) -> F32 {
  if a < b { a } else { b }
}

pub inline fn most(a: F32, b: F32) -> F32 {
  if a > b { a } else { b }
}
