// Builds vectors, a lane at a time. In a `simd fn`, each of these loops becomes vector
// instructions. `arrays.map` won't do, as it computes its first item apart from the rest.

pub const lanes = 16

pub type Lane = Int where 0 <= it < lanes
pub type Words = [u32; lanes]
pub type Floats = [F32; lanes]

pub inline fn words(of: fn(Lane) -> u32) -> Words {
  var vector = [u32(0); lanes]
  for k in 0..lanes { vector[k] = of(k) }
  vector
}

pub inline fn floats(of: fn(Lane) -> F32) -> Floats {
  var vector = [F32(0); lanes]
  for k in 0..lanes { vector[k] = of(k) }
  vector
}
