// Mixes sixteen pixels at once. Each loop here is one vector instruction, or none.

part proofs/color

import ./lanes { Lane, Words, lanes, words }

pub type Pixels = Words

// A share, in 256ths.
pub type Weight = u32 where it <= 256
pub type Weights = [Weight; lanes]

// The same bytes as a block of pixels, as two numbers for each.
type Halves = [i16; 2 * lanes]

// Blue and red, and green and alpha, with room to be multiplied.
type Channels { low: Halves, high: Halves }
  claim are_bytes(@low) and are_bytes(@high)

spec fn are_bytes(numbers: Halves) -> Bool {
  every k in 0..2 * lanes { 0 <= numbers[k] <= 255 }
}

// The nearest weight to a share of 0 to 1. Anything beyond counts as none or all.
pub inline fn weight(share: F32) -> Weight { u32((share * 256.0 + 0.5).to_int_clamped(0, 256)) }

pub inline fn weights(of: fn(Lane) -> Weight) -> Weights {
  var shares: Weights = [0; lanes]
  for k in 0..lanes { shares[k] = of(k) }
  shares
}

// Goes from `a` to `b`.
pub inline fn mix(a: Pixels, b: Pixels, shares: Weights) -> Pixels {
  claim never panics

  factors = halves(words(k => minus(shares[k]) * 0x1_0001))
  join(toward(split(a), split(b), factors))
}

// Takes a share of each pixel's light away, and leaves its alpha.
pub inline fn darken(pixels: Pixels, shades: Weights) -> Pixels {
  dim(pixels, words(k => light(shades[k])))
}

// The light that a shade leaves, in 32,768ths. One short of all still rounds to the same byte.
pub type Light = u32 where it < 32_768

pub inline fn light(shade: Weight) -> Light { min(32_768 - shade * 128, 32_767) }

pub type Lights = u32 where are_lights(it)

// Whether both halves of a word are `Light`s.
pub inline fn are_lights(word: u32) -> Bool { word & 0x8000_8000 == 0 }

// Like `darken`, given a `Light` in the low half of each lane. The high half may hold another.
pub inline fn dim(pixels: Pixels, lights: Words) -> Pixels {
  proved require every k in 0..lanes { are_lights(lights[k]) }

  claim never panics

  Channels { low, high } = split(pixels)
  given = halves(lights)
  var doubled = [i16(0); 2 * lanes]
  for k in 0..2 * lanes { doubled[k] = given[k - k % 2] }
  with_alpha = halves(words(k => lights[k] | 0x7fff_0000))
  prove every k in 0..2 * lanes { given[k] >= 0 and with_alpha[k] >= 0 } by {
    lights_are_positive(lights[k / 2])
  }

  prove every k in 0..2 * lanes { doubled[k] >= 0 }
  join(Channels { low: dimmed(low, doubled), high: dimmed(high, with_alpha) })
}

// Blends the four pixels around each position, which is in 256ths of a pixel. Of the two rows
// there, one is even and one is odd, and each comes as its left and right pixels. Taking them that
// way, and not as upper and lower, halves the rows that each has to be picked from.
pub inline fn blend(even: [Pixels; 2], odd: [Pixels; 2], across: Words, down: Words) -> Pixels {
  claim never panics

  sideways = halves(words(k => (across[k] & 255) * 0x80_0080))
  prove every k in 0..2 * lanes { sideways[k] >= 0 } by { doubled_fraction(across[k / 2]) }
  on_even = between(split(even[0]), split(even[1]), sideways)
  on_odd = between(split(odd[0]), split(odd[1]), sideways)

  // An odd row sets the sign bit, so this is how far past the nearest even row each position is.
  past_even = halves(words(k => (down[k] & 511) * 0x80_0080))
  var factors = [i16(0); 2 * lanes]
  for k in 0..2 * lanes { factors[k] = min(past_even[k], 0 -% past_even[k]) }
  join(toward(on_even, on_odd, factors))
}

// Like `between`, for factors that are negated.
inline fn toward(from: Channels, to: Channels, factors: Halves) -> Channels {
  proved require every k in 0..2 * lanes { factors[k] <= 0 }

  Channels {
    low: add_share(from.low, difference(from.low, to.low), factors),
    high: add_share(from.high, difference(from.high, to.high), factors),
  }
}

inline fn between(from: Channels, to: Channels, factors: Halves) -> Channels {
  proved require every k in 0..2 * lanes { factors[k] >= 0 }

  Channels {
    low: add_share(from.low, difference(to.low, from.low), factors),
    high: add_share(from.high, difference(to.high, from.high), factors),
  }
}

inline fn dimmed(bytes: Halves, factors: Halves) -> Halves {
  proved require are_bytes(bytes), every k in 0..2 * lanes { factors[k] >= 0 }

  claim are_bytes(result)

  times(bytes, factors)
}

// A factor counts 32,768ths, so 16 bits can hold minus one but not one.
inline fn minus(share: Weight) -> u32 { (0 -% share * 128) & 0xffff }

// Channels are bytes, and factors are at most one, so these three claim that nothing wraps.
inline fn add_share(base: Halves, amounts: Halves, factors: Halves) -> Halves {
  proved require are_bytes(base), every k in 0..2 * lanes { -255 <= amounts[k] <= 255 }

  claim every k in 0..2 * lanes {
    Int(result[k]) == Int(base[k]) + part_of(amounts[k], factors[k])
  }

  shares = times(amounts, factors)
  var sums = [i16(0); 2 * lanes]
  for k in 0..2 * lanes { sums[k] = base[k] +% shares[k] }
  sums
}

inline fn times(amounts: Halves, factors: Halves) -> Halves {
  proved require every k in 0..2 * lanes { -255 <= amounts[k] <= 255 }

  claim every k in 0..2 * lanes { Int(result[k]) == part_of(amounts[k], factors[k]) }

  var rounded = [i16(0); 2 * lanes]
  for k in 0..2 * lanes {
    rounded[k] = i16.wrap((i32(amounts[k]) * i32(factors[k]) + 0x4000) >> 15)
  }

  rounded
}

inline fn difference(a: Halves, b: Halves) -> Halves {
  proved require are_bytes(a), are_bytes(b)

  claim every k in 0..2 * lanes { Int(result[k]) == Int(a[k]) - Int(b[k]) }

  var gaps = [i16(0); 2 * lanes]
  for k in 0..2 * lanes { gaps[k] = a[k] -% b[k] }
  gaps
}

inline fn split(pixels: Pixels) -> Channels {
  pairs = halves(pixels)
  var low = [i16(0); 2 * lanes], high = [i16(0); 2 * lanes]
  for k in 0..2 * lanes { low[k] = pairs[k] & 255 }
  for k in 0..2 * lanes { high[k] = i16(u16.wrap(pairs[k]) >> 8) }
  Channels { low, high }
}

inline fn join(channels: Channels) -> Pixels {
  var pairs = [u16(0); 2 * lanes], pixels = [u32(0); lanes]
  for k in 0..2 * lanes {
    pairs[k] = u16.wrap(channels.low[k]) | (u16.wrap(channels.high[k]) <<% 8)
  }

  for k in 0..lanes {
    pixels[k] = u32(pairs[2 * k]) | (u32(pairs[2 * k + 1]) << 16)
  }

  pixels
}

inline fn halves(wholes: Words) -> Halves {
  claim every k in 0..2 * lanes { result[k] == half(wholes[k / 2], k % 2 == 1) }

  var pairs = [i16(0); 2 * lanes]
  for k in 0..lanes {
    pairs[2 * k] = i16.wrap(wholes[k])
    pairs[2 * k + 1] = i16.wrap(wholes[k] >> 16)
  }

  pairs
}

spec fn half(whole: u32, is_high: Bool) -> i16 {
  i16.wrap(if is_high { whole >> 16 } else { whole })
}

// So many 32,768ths of an amount, to the nearest whole number.
spec fn part_of(amount: i16, factor: i16) -> Int {
  spec whole = if factor >= 0 { Int(amount) } else { -Int(amount) }

  claim min(whole, 0) <= result <= max(whole, 0)
  claim if factor == 0 { result == 0 }

  (Int(amount) * Int(factor) + 0x4000) >> 15
}
