// Reads a picture between its pixels, a tile at a time.
//
// However the paper is turned, a tile's pixels come from a small patch of it. Loading that patch
// and shuffling it is several times faster than gathering them one by one.
//
// Positions here are in 256ths of a pixel, from the center of the first.

import ./color { Pixels, blend }
import ./lanes { Words, all, lanes, least_corner, pick_32, pick_64, plus, words }
import ./paper { Places }
import ./picture { Picture, Side, max_side }

// A patch is this many rows high. It's as wide as that for flat paper, and twice as wide for paper
// that may be squeezed.
pub const side = 8

// Where a tile is in a picture. Its positions count from the pixel at `patch` if it fits in one.
pub data Spot { across: Words, down: Words, patch: Int? }

// Whether all that's read for it is inside the picture.
pub spec fn Spot.is_in(self, picture: Picture) -> Bool {
  if @patch is some(start) {
    0 <= start <= picture.pixels.size - (side - 1) * picture.width - 2 * side
      and every k in 0..lanes {
        @across[k] <= (2 * side - 1) * 256 and @down[k] <= (side - 1) * 256
      }
  } else {
    every k in 0..lanes {
      @across[k] <= (picture.width - 1) * 256 and @down[k] <= (picture.height - 1) * 256
    }
  }
}

// Reads at places that are given in pixels. Past an edge, it gets the pixel that's on the edge.
pub inline fn sample(picture: Picture, places: Places) -> Pixels {
  fetch(picture, locate(picture, places))
}

// The first half of `sample`, which doesn't wait for the picture's memory.
pub inline fn locate(picture: Picture, places: Places) -> Spot {
  claim result.is_in(picture)
  claim never panics

  (width, height) = (picture.width, picture.height)
  across = words(k => min(position(places.x[k]), u32(width - 1) * 256))
  down = words(k => min(position(places.y[k]), u32(height - 1) * 256))
  left = first_pixel(across, max(width - 2 * side, 0))
  top = first_pixel(down, max(height - side, 0))

  // A position that's before the patch wraps around, and so doesn't fit in it.
  patch_x = words(k => across[k] -% left[k])
  patch_y = words(k => down[k] -% top[k])
  fits = all(k => (patch_x[k] <= (2 * side - 1) * 256) & (patch_y[k] <= (side - 1) * 256))
  if fits and width >= 2 * side and height >= side {
    Spot { across: patch_x, down: patch_y, patch: Int(top[0] >> 8) * width + Int(left[0] >> 8) }
  } else {
    Spot { across, down, patch: none }
  }
}

pub inline fn prefetch(picture: Picture, spot: Spot) {
  proved require spot.is_in(picture)

  start = spot.patch else return
  for row in 0..side {
    picture.pixels.prefetch(start + row * picture.width + 2 * side - 1)
  }
}

pub inline fn fetch(picture: Picture, spot: Spot) -> Pixels {
  proved require spot.is_in(picture)

  claim never panics

  start = spot.patch else return gather(picture, spot.across, spot.down)
  patch = picture.pixels[start..start + (side - 1) * picture.width + 2 * side]
  from_wide(patch, picture.width, spot.across, spot.down)
}

// The nearest position to a place. The limits are constants because the conversion is only
// vectorized then.
inline fn position(place: F32) -> u32 {
  u32((place * 256.0 - 127.5).to_int_clamped(0, max_side * 256))
}

// Where a patch should start, in every lane.
inline fn first_pixel(positions: Words, last_start: Int) -> Words {
  least = least_corner(positions)
  words(k => min(least[k] & ~255, u32(last_start) * 256))
}

// Reads positions of up to 7 pixels each way, from rows that start `stride` apart. At exactly 7,
// the neighbor that's picked is the wrong pixel, but it gets no share.
pub inline fn from_square(patch: [u32], stride: Side, across: Words, down: Words) -> Pixels {
  require patch.size == (side - 1) * stride + side
  proved require every k in 0..lanes {
    across[k] <= (side - 1) * 256 and down[k] <= (side - 1) * 256
  }

  var even = [u32(0); 4 * side], odd = [u32(0); 4 * side]
  for pair in 0..4 {
    for k in 0..side { even[pair * side + k] = patch[2 * pair * stride + k] }
    for k in 0..side { odd[pair * side + k] = patch[(2 * pair + 1) * stride + k] }
  }

  at_even = words(k => ((across[k] >> 8) & 7) | ((plus(down[k], 256) >> 6) & ~7))
  at_odd = words(k => ((across[k] >> 8) & 7) | ((down[k] >> 6) & ~7))
  blend(
    [pick_32(even, at_even), pick_32(even, words(k => plus(at_even[k], 1)))],
    [pick_32(odd, at_odd), pick_32(odd, words(k => plus(at_odd[k], 1)))],
    across,
    down,
  )
}

// The same for positions of up to 15 pixels across.
inline fn from_wide(patch: [u32], stride: Side, across: Words, down: Words) -> Pixels {
  require patch.size == (side - 1) * stride + 2 * side
  proved require every k in 0..lanes {
    across[k] <= (2 * side - 1) * 256 and down[k] <= (side - 1) * 256
  }

  var even = [[u32(0); lanes]; 4], odd = [[u32(0); lanes]; 4]
  for pair in 0..4 {
    for k in 0..lanes { even[pair][k] = patch[2 * pair * stride + k] }
    for k in 0..lanes { odd[pair][k] = patch[(2 * pair + 1) * stride + k] }
  }

  at_even = words(k => ((across[k] >> 8) & 15) | ((plus(down[k], 256) >> 5) & ~15))
  at_odd = words(k => ((across[k] >> 8) & 15) | ((down[k] >> 5) & ~15))
  blend(
    [pick_64(even, at_even), pick_64(even, words(k => plus(at_even[k], 1)))],
    [pick_64(odd, at_odd), pick_64(odd, words(k => plus(at_odd[k], 1)))],
    across,
    down,
  )
}

inline fn gather(picture: Picture, across: Words, down: Words) -> Pixels {
  proved require Spot { across, down, patch: none }.is_in(picture)

  claim never panics

  (last_x, last_y, stride) = (u32(picture.width - 1), u32(picture.height - 1), u32(picture.width))
  pixels = picture.pixels[..]
  left = words(k => across[k] >> 8)
  right = words(k => min(left[k] + 1, last_x))
  even = words(k => min(((down[k] >> 8) + 1) & ~1, last_y) * stride)
  odd = words(k => min((down[k] >> 8) | 1, last_y) * stride)
  prove every k in 0..lanes { left[k] < picture.width and right[k] < picture.width }
  prove every k in 0..lanes { even[k] <= pixels.size - picture.width }
  prove every k in 0..lanes { odd[k] <= pixels.size - picture.width }
  blend(
    [words(k => pixels[even[k] + left[k]]), words(k => pixels[even[k] + right[k]])],
    [words(k => pixels[odd[k] + left[k]]), words(k => pixels[odd[k] + right[k]])],
    across,
    down,
  )
}
