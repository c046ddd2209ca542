// The inner loops, which each paint one kind of span.

import math { pi }
import cpu/simd
import ./block { Lengths, repaint, steps, weight }
import ./color { Pixels, Weights, darken, mix, weights }
import ./curves { table_steps }
import ./fold { Fold, one }
import ./lanes { floats, lanes }
import ./patch { sample }
import ./picture { Picture }
import ./ramp { Ramp, Span }
import ./row { Row, Track }
import ./shadow { Shadow }

// Casts the shadow of the paper that's on `track`, from `apart` farther away.
pub simd fn shade(
  edit out: [u32],
  span: Span,
  cast: Shadow,
  track: Track,
  apart: Ramp,
  page: Picture,
) {
  simd.enable_gathers()
  repaint(edit out, span, (column, under) => {
    shadowed(
      under,
      cast,
      page,
      steps(track.x, column),
      steps(track.y, column),
      steps(apart, column),
    )
  })
}

// Paints the cylinder over the next page. Its lower half shows the front of the sheet, wherever
// the upper half doesn't cover that with the back.
pub simd fn curl(edit out: [u32], row: Row, fold: Fold, front: Picture, back: Picture) {
  simd.enable_gathers()
  radius = F32(fold.radius) / F32(one)
  steps_per_pixel = F32(table_steps) / radius
  (normal_x, normal_y) = (F32(fold.normal_x) / F32(one), F32(fold.normal_y) / F32(one))
  (flap_shadow, roll_shadow) = (shadow.of_flap(fold), shadow.of_roll(fold))

  repaint(edit out, row.curled, (column, under) => {
    depth = steps(row.depth, column)
    axis_x = steps(row.axis.x, column)
    axis_y = steps(row.axis.y, column)

    var entries = [u32(0); lanes]
    for k in 0..lanes {
      entries[k] = curves.cylinder[table_index(depth[k] * steps_per_pixel)]
    }

    var lower_x = [F32(0); lanes], lower_y = [F32(0); lanes]
    var upper_x = [F32(0); lanes], upper_y = [F32(0); lanes]
    for k in 0..lanes {
      lower = radius * curves.angle(entries[k])
      upper = radius * F32(pi) - lower
      (lower_x[k], lower_y[k]) = (axis_x[k] + normal_x * lower, axis_y[k] + normal_y * lower)
      (upper_x[k], upper_y[k]) = (axis_x[k] + normal_x * upper, axis_y[k] + normal_y * upper)
    }

    var paper =
      darken(sample_back(back, upper_x, upper_y), weights(k => curves.outside_shade(entries[k])))
    on_back = cover(back, upper_x, upper_y)
    var gaps: u32 = 0
    for k in 0..lanes { gaps |= 256 - on_back[k] }

    // Along most of the roll the back hides the front, which then needn't be read.
    if gaps != 0 {
      inside =
        shadowed(sample(front, lower_x, lower_y), flap_shadow, back, upper_x, upper_y, [0.0; lanes])
      paper = mix(darken(inside, weights(k => curves.inside_shade(entries[k]))), paper, on_back)
    }

    past_roll = floats(k => most(depth[k] - radius, 0.0))
    var shown = cover(front, lower_x, lower_y)
    for k in 0..lanes { shown[k] = min(shown[k], weight(radius + 0.5 - depth[k])) }
    mix(shadowed(under, roll_shadow, front, lower_x, lower_y, past_roll), paper, shown)
  })
}

// Darkens pixels by how near the paper is. It's as far away as (x, y) is from the page, and another
// `apart` at right angles to that.
inline fn shadowed(
  pixels: Pixels,
  cast: Shadow,
  page: Picture,
  x: Lengths,
  y: Lengths,
  apart: Lengths,
) -> Pixels {
  reach = F32(cast.reach) / F32(one)
  scale = F32(table_steps) / (reach * reach)
  (width, height, strength) = (F32(page.width), F32(page.height), cast.strength)
  var shades: Weights = [0; lanes]
  for k in 0..lanes {
    across = most(most(-x[k], x[k] - width), 0.0)
    down = most(most(-y[k], y[k] - height), 0.0)
    squared = across * across + down * down + apart[k] * apart[k]
    shades[k] = weight(strength * curves.falloff[table_index(squared * scale)])
  }

  darken(pixels, shades)
}

// The nearest entry of a curve table. Past its end, the last entry holds.
inline fn table_index(position: F32) -> Int { (position + 0.5).to_int_clamped(0, table_steps) }

// Reads what's printed behind the given positions on the front.
pub inline fn sample_back(back: Picture, x: Lengths, y: Lengths) -> Pixels {
  var mirrored = [F32(0); lanes]
  for k in 0..lanes { mirrored[k] = F32(back.width) - x[k] }
  sample(back, mirrored, y)
}

// How much of a pixel is on the page, if its center is at (x, y).
pub inline fn cover(page: Picture, x: Lengths, y: Lengths) -> Weights {
  (width, height) = (F32(page.width), F32(page.height))
  var shares: Weights = [0; lanes]
  for k in 0..lanes {
    shares[k] = weight(least(least(x[k], width - x[k]), least(y[k], height - y[k])) + 0.5)
  }

  shares
}

// Unlike `min` and `max`, these have no case for NaN, so each is one instruction.
inline fn least(a: F32, b: F32) -> F32 {
  if a < b { a } else { b }
}

inline fn most(a: F32, b: F32) -> F32 {
  if a > b { a } else { b }
}
