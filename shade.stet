// Paints the shadows of the lifted paper, and the pages that they fall on.

import cpu/simd
import ./color { Pixels, darken, weight, weights }
import ./curves { table_index, table_steps }
import ./fold { Fold, one }
import ./lanes { Floats, all, floats, words }
import ./paper { Places }
import ./picture { Picture }
import ./ramp { Span }
import ./shadow { Shadow }
import ./strip { Strip }
import ./tile { Ramps, Stepper }

// Darkens pixels by the square of their distance from the paper.
pub inline fn darkened(pixels: Pixels, cast: Shadow, squared: Floats) -> Pixels {
  reach = F32(cast.reach) / F32(one)
  scale = F32(table_steps) / (reach * reach)
  darken(
    pixels,
    weights(k => weight(cast.strength * curves.falloff[table_index(squared[k] * scale)])),
  )
}

// Paints tiles of the open book in the flap's shadow. `left` and `right` are its pages' same rows.
pub simd fn under_flap(
  edit rows: [u32],
  tiles: Span,
  strip: Strip,
  cast: Shadow,
  page: Picture,
  left: [u32],
  right: [u32],
) {
  simd.enable_gathers()
  if tiles.is_empty() { return }
  width = page.width
  var x = Stepper.new(strip.flap.x, tiles), y = Stepper.new(strip.flap.y, tiles)
  for column in tiles.start..tiles.end by tile.side {
    tile.prefetch_below(rows, 2 * width, column)
    under = if column >= width {
      tile.prefetch_below(right, width, column - width)
      tile.load(right, width, column - width)
    } else if column + tile.side <= width {
      tile.prefetch_below(left, width, column)
      tile.load(left, width, column)
    } else {
      (before, after) = (tile.load(left, width, column), tile.load(right, width, column - width))
      words(k => before[k] | after[k])
    }

    squared = Places { x: x.lengths(), y: y.lengths() }.squared_distance(page)
    tile.store(edit rows, 2 * width, column, darkened(under, cast, squared))
    x.advance()
    y.advance()
  }
}

// Paints the next page in the roll's shadow. Lanes that are before the axis keep what they have.
pub simd fn past_roll(edit rows: [u32], strip: Strip, fold: Fold, page: Picture, next: [u32]) {
  simd.enable_gathers()
  tiles = strip.roll_shadow
  if tiles.is_empty() { return }
  (width, cast, radius) = (page.width, shadow.of_roll(fold), i32(fold.radius))
  var x = Stepper.new(strip.rim.x, tiles), y = Stepper.new(strip.rim.y, tiles)
  var depth = Stepper.new(strip.depth, tiles)
  for column in tiles.start..tiles.end by tile.side {
    beside = Places { x: x.lengths(), y: y.lengths() }.squared_distance(page)
    apart = floats(k => F32(depth.values[k] -% radius) * (1.0 / F32(one)))
    tile.prefetch_below(rows, 2 * width, column)
    tile.prefetch_below(next, width, column - fold.sheet.left_edge())
    under = tile.load(next, width, column - fold.sheet.left_edge())
    var painted = darkened(under, cast, floats(k => beside[k] + apart[k] * apart[k]))
    if not all(k => depth.values[k] >= 0) {
      flat = tile.load(rows, 2 * width, column)
      painted = words(k => if depth.values[k] >= 0 { painted[k] } else { flat[k] })
    }

    tile.store(edit rows, 2 * width, column, painted)
    x.advance()
    y.advance()
    depth.advance()
  }
}
