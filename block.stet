// Works on sixteen neighboring pixels at once. Each loop over `lanes` becomes vector instructions.

import ./color { Pixels, Weight }
import ./fold { one }
import ./lanes { Floats, lanes }
import ./ramp { Ramp, Span }

// Positions or distances, in pixels.
pub type Lengths = Floats

// These leave room for a block's last lane in 32 bits. A span never strays that far from the page.
type Start = i32 where -32_700 * one <= it <= 32_700 * one
type Step = i32 where -2 * one <= it <= 2 * one

// Replaces each block of `span` by what `paint` makes of its first column and its pixels. The last
// block may be padded, and its extra lanes are thrown away.
pub inline fn repaint(edit row: [u32], span: Span, paint: fn(Int, Pixels) -> Pixels) {
  require 0 <= span.start, span.end <= row.size

  var x = span.start
  while x < span.end {
    count = min(lanes, span.end - x)
    var under = [u32(0); lanes]
    if count == lanes {
      for k in 0..lanes { under[k] = row[x + k] }
    } else {
      var padded = [u32(0); lanes]
      padded[..count].copy_from(row[x..x + count])
      under = copy padded
    }

    painted = paint(x, under)
    if count == lanes {
      for k in 0..lanes { row[x + k] = painted[k] }
    } else {
      row[x..x + count].copy_from(painted[..count])
    }

    x += count
  }
}

// Steps along a ramp from column `x`.
pub inline fn steps(ramp: Ramp, x: Int) -> Lengths {
  start: Start = i32(ramp.at(x))
  step: Step = i32(ramp.step)
  var lengths = [F32(0); lanes]
  for k in 0..lanes { lengths[k] = F32(start + step * i32(k)) * (1.0 / F32(one)) }
  lengths
}

// The nearest weight to a share of 0 to 1. Anything beyond counts as none or all.
pub inline fn weight(share: F32) -> Weight { u32((share * 256.0 + 0.5).to_int_clamped(0, 256)) }
