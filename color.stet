// Mixes sixteen pixels at once. Each loop here is one vector instruction, or none.

import ./lanes { Lane, Words, lanes, words }

pub type Pixels = Words

// A share, in 256ths.
pub type Weight = u32 where it <= 256
pub type Weights = [Weight; lanes]

// The same bytes as a block of pixels, as two numbers for each.
type Halves = [i16; 2 * lanes]

// Blue and red, and green and alpha, with room to be multiplied.
type Channels { even: Halves, odd: Halves }

pub inline fn weights(of: fn(Lane) -> Weight) -> Weights {
  var shares: Weights = [0; lanes]
  for k in 0..lanes { shares[k] = of(k) }
  shares
}

// Goes from `a` to `b`.
pub inline fn mix(a: Pixels, b: Pixels, shares: Weights) -> Pixels {
  (from, to) = (split(a), split(b))
  factors = halves(words(k => minus(shares[k]) * 0x1_0001))
  join(Channels {
    even: add_share(from.even, difference(from.even, to.even), factors),
    odd: add_share(from.odd, difference(from.odd, to.odd), factors),
  })
}

// Takes a share of each pixel's light away, and leaves its alpha.
pub inline fn darken(pixels: Pixels, shades: Weights) -> Pixels {
  light = split(pixels)
  factors = words(k => minus(shades[k]))
  join(Channels {
    even: add_share(light.even, light.even, halves(words(k => factors[k] | (factors[k] << 16)))),
    odd: add_share(light.odd, light.odd, halves(factors)),
  })
}

// Blends the four pixels around each position: upper left and right, and then lower left and right.
// Positions are in 256ths of a pixel, and only their fractions count.
pub inline fn blend(near: [Pixels; 4], across: Words, down: Words) -> Pixels {
  sideways = fractions(across)
  above = between(split(near[0]), split(near[1]), sideways)
  below = between(split(near[2]), split(near[3]), sideways)
  join(between(above, below, fractions(down)))
}

inline fn between(from: Channels, to: Channels, factors: Halves) -> Channels {
  Channels {
    even: add_share(from.even, difference(to.even, from.even), factors),
    odd: add_share(from.odd, difference(to.odd, from.odd), factors),
  }
}

// A factor counts 32,768ths, so 16 bits can hold minus one but not one.
inline fn minus(share: Weight) -> u32 { (0 -% share * 128) & 0xffff }

inline fn fractions(positions: Words) -> Halves {
  halves(words(k => (positions[k] & 255) * 0x80_0080))
}

// Adds each amount times its factor, to the nearest. Channels are bytes, so nothing here wraps.
inline fn add_share(base: Halves, amounts: Halves, factors: Halves) -> Halves {
  var shares = [i16(0); 2 * lanes], sums = [i16(0); 2 * lanes]
  for k in 0..2 * lanes {
    shares[k] = i16.wrap((i32(amounts[k]) * i32(factors[k]) + 0x4000) >> 15)
  }

  for k in 0..2 * lanes { sums[k] = base[k] +% shares[k] }
  sums
}

inline fn difference(a: Halves, b: Halves) -> Halves {
  var gaps = [i16(0); 2 * lanes]
  for k in 0..2 * lanes { gaps[k] = a[k] -% b[k] }
  gaps
}

inline fn split(pixels: Pixels) -> Channels {
  pairs = halves(pixels)
  var even = [i16(0); 2 * lanes], odd = [i16(0); 2 * lanes]
  for k in 0..2 * lanes { even[k] = pairs[k] & 255 }
  for k in 0..2 * lanes { odd[k] = i16(u16.wrap(pairs[k]) >> 8) }
  Channels { even, odd }
}

inline fn join(channels: Channels) -> Pixels {
  var pairs = [u16(0); 2 * lanes], pixels = [u32(0); lanes]
  for k in 0..2 * lanes {
    pairs[k] = u16.wrap(channels.even[k]) | (u16.wrap(channels.odd[k]) <<% 8)
  }

  for k in 0..lanes {
    pixels[k] = u32(pairs[2 * k]) | (u32(pairs[2 * k + 1]) << 16)
  }

  pixels
}

inline fn halves(wholes: Words) -> Halves {
  var pairs = [i16(0); 2 * lanes]
  for k in 0..lanes {
    pairs[2 * k] = i16.wrap(wholes[k])
    pairs[2 * k + 1] = i16.wrap(wholes[k] >> 16)
  }

  pairs
}
