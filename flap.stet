// Paints the flap, which is the paper that has come over the top and lies face down.

part proofs/flap

import cpu/simd
import ./color { mix }
import ./fold { one }
import ./lanes { Lane, lanes, words }
import ./paper { Places }
import ./patch
import ./picture { Picture, Side }
import ./ramp { Column, Span }
import ./sheet { Sheet }
import ./strip { StripTracks }
import ./tile { StripRamps, Stepper }

// A fixed-point place, less this, rounds down to the nearest 256th from the first pixel's center.
const to_position = one / 2 - one / 512

// Rounding to an F32 moves a fixed-point place by less than this.
const slack = 256

// How many pixels ahead along the row the paper is fetched into the cache.
const lead = 48

// Paints tiles that the flap covers completely.
pub simd fn paint(edit rows: [u32], tiles: Span, track: StripTracks, sheet: Sheet, back: Picture) {
  proved require track.can_step(tiles), track.lie_flat(sheet, tiles), sheet.fits(back)
  proved require tile.are_in(tiles, 2 * back.width), rows.size <= tile.side * 2 * back.width

  claim tile.keeps(rows, old rows, 2 * back.width, tiles.start, tiles.end)
  claim never panics

  simd.enable_gathers()
  if tiles.is_empty() { return }
  var x = Stepper.new(track.x, tiles.start), y = Stepper.new(track.y, tiles.start)
  (width, pixels) = (back.width, back.pixels[..])
  patch_size = (patch.side - 1) * width + patch.side

  // The back is the front's mirror image. A tile reaches under 5 pixels from these, at any angle.
  var left = width * one - track.x.greatest(tiles.start) - to_position - slack
  var top = track.y.least(tiles.start) - to_position - slack
  ahead = ((lead * track.y.step) >> 16) * width - ((lead * track.x.step) >> 16) + patch.side / 2

  for column in tiles.start..tiles.end by tile.side {
    invariant column % tile.side == 0
    invariant x.is_at(track.x, column) and y.is_at(track.y, column)
    invariant left == width * one - track.x.greatest(column) - to_position - slack
    invariant top == track.y.least(column) - to_position - slack

    start = (top >> 16) * width + (left >> 16)
    if 0 <= start <= pixels.size - patch_size {
      for row in 0..patch.side { pixels.prefetch(start + ahead + row * width) }
      prove every k in 0..lanes { is_in_patch(left, F32(width * one) - F32(x.values[k])) } by {
        lane_is_in_patch(track.x, width, tiles, column, k, x.values[k])
      }

      prove every k in 0..lanes { is_in_patch(top, F32(y.values[k])) } by {
        lane_is_in_patch(track.y, sheet.height, tiles, column, k, y.values[k])
      }

      across = words(k => within(left, F32(width * one) - F32(x.values[k])))
      down = words(k => within(top, F32(y.values[k])))
      painted = patch.from_square(pixels[start..start + patch_size], width, across, down)
      tile.store(edit rows, 2 * width, column, painted)
    } else {
      places = Places { x: x.lengths(), y: y.lengths() }
      tile.store(edit rows, 2 * width, column, patch.sample(back, places.behind(sheet)))
    }

    x.advance()
    y.advance()
    left -= tile.side * track.x.step
    top += tile.side * track.y.step
  }
}

// The position of a fixed-point place, in a patch that starts at the pixel that holds `start`.
inline fn within(start: Int, place: F32) -> u32 {
  proved require is_in_patch(start, place)

  // A patch may start before the page, so its origin may wrap, but the difference is exact.
  claim Int(result) == (place.to_int_clamped(0, 1 << 30) - (start >> 16) * one - to_position) / 256
  claim result <= (patch.side - 1) * 256

  (u32(place.to_int_clamped(0, 1 << 30)) -% u32.wrap((start & -one) + to_position)) >> 8
}

spec fn is_in_patch(start: Int, place: F32) -> Bool {
  0 <= place.to_int_clamped(0, 1 << 30) - start - to_position <= 5 * one + 2 * slack
}

// Blends the flap's edge into what's already there.
pub simd fn paint_edge(
  edit rows: [u32],
  tiles: Span,
  track: StripTracks,
  sheet: Sheet,
  back: Picture,
) {
  proved require track.can_step(tiles)
  proved require tile.are_in(tiles, 2 * back.width), rows.size <= tile.side * 2 * back.width

  claim tile.keeps(rows, old rows, 2 * back.width, tiles.start, tiles.end)
  claim never panics

  simd.enable_gathers()
  if tiles.is_empty() { return }
  var x = Stepper.new(track.x, tiles.start), y = Stepper.new(track.y, tiles.start)
  for column in tiles.start..tiles.end by tile.side {
    invariant column % tile.side == 0
    invariant x.is_at(track.x, column) and y.is_at(track.y, column)

    places = Places { x: x.lengths(), y: y.lengths() }
    under = tile.load(rows, 2 * back.width, column)
    painted = mix(under, patch.sample(back, places.behind(sheet)), places.cover(sheet))
    tile.store(edit rows, 2 * back.width, column, painted)
    x.advance()
    y.advance()
  }
}
