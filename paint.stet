// The inner loops, which each paint one kind of span.

import cpu/simd
import ./block { Lengths, repaint, steps, weight }
import ./color { Pixels, Weights, darken, mix, weights }
import ./curves { table_steps }
import ./fold { Fold, one }
import ./lanes { Floats, floats, lanes }
import ./patch { sample }
import ./picture { Picture }
import ./ramp { Ramp, Span }
import ./row { Row, Track }
import ./shadow { Shadow }

// Casts the shadow of the paper that's on `track`, from `apart` farther away.
pub simd fn shade(
  edit out: [u32],
  span: Span,
  cast: Shadow,
  track: Track,
  apart: Ramp,
  page: Picture,
) {
  simd.enable_gathers()
  repaint(edit out, span, (column, under) => {
    shadowed(
      under,
      cast,
      page,
      steps(track.x, column),
      steps(track.y, column),
      steps(apart, column),
    )
  })
}

// Darkens pixels by how near the paper is. It's as far away as (x, y) is from the page, and another
// `apart` at right angles to that.
pub inline fn shadowed(
  pixels: Pixels,
  cast: Shadow,
  page: Picture,
  x: Lengths,
  y: Lengths,
  apart: Lengths,
) -> Pixels {
  reach = F32(cast.reach) / F32(one)
  scale = F32(table_steps) / (reach * reach)
  (width, height, strength) = (F32(page.width), F32(page.height), cast.strength)
  var shades: Weights = [0; lanes]
  for k in 0..lanes {
    across = most(most(-x[k], x[k] - width), 0.0)
    down = most(most(-y[k], y[k] - height), 0.0)
    squared = across * across + down * down + apart[k] * apart[k]
    shades[k] = weight(strength * curves.falloff[table_index(squared * scale)])
  }

  darken(pixels, shades)
}

// The nearest entry of a curve table. Past its end, the last entry holds.
pub inline fn table_index(position: F32) -> Int { (position + 0.5).to_int_clamped(0, table_steps) }

// Reads what's printed behind the given positions on the front.
pub inline fn sample_back(back: Picture, x: Lengths, y: Lengths) -> Pixels {
  var mirrored = [F32(0); lanes]
  for k in 0..lanes { mirrored[k] = F32(back.width) - x[k] }
  sample(back, mirrored, y)
}

// How much of a pixel is on the page, if its center is at (x, y).
pub inline fn cover(page: Picture, x: Lengths, y: Lengths) -> Weights {
  within = inset(page, x, y)
  weights(k => weight(within[k] + 0.5))
}

// How far inside the page's nearest edge each place is.
pub inline fn inset(page: Picture, x: Floats, y: Floats) -> Floats {
  (width, height) = (F32(page.width), F32(page.height))
  floats(k => least(least(x[k], width - x[k]), least(y[k], height - y[k])))
}

// Unlike `min` and `max`, these have no case for NaN, so each is one instruction.
pub inline fn least(a: F32, b: F32) -> F32 {
  if a < b { a } else { b }
}

pub inline fn most(a: F32, b: F32) -> F32 {
  if a > b { a } else { b }
}
