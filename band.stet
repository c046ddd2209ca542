// Divides sixteen rows into spans at once, with a row in each lane. row.stet is the plain version.

import math { pi }
import ./fold { Fold, one }
import ./lanes { Lane, Words, lanes, words }
import ./ramp { Ramp, Span }
import ./row { Row, Track, arc }
import ./shadow

// A span for each row. One that's empty may end before it starts.
pub data Spans { starts: Words, ends: Words }

pub inline fn Spans.row(self, k: Lane) -> Span {
  Span { start: @starts[k], end: max(@starts[k], @ends[k]) }
}

// A ramp for each row.
pub data Slopes { starts: [Int; lanes], step: Int }
pub data Tracks { x: Slopes, y: Slopes }

// These are as in a `Row`. Lanes that would be below the frame repeat its last row.
pub data Band {
  depth: Slopes,
  flap: Tracks,
  axis: Tracks,
  rim: Tracks,
  flat: Spans,
  reversed: Spans,
  curled: Spans,
  revealed: Spans,
  flap_shadow: Spans,
  roll_shadow: Spans,
  // The columns at which the flap's x, and its y, are at least half a pixel inside the page. The
  // flap would cover those that are in both, if it went on past the axis.
  flap_x_inside: Spans,
  flap_y_inside: Spans,
  rim_inside: Spans,
  // The part of `curled` that's a pixel or more inside the roll's soft outline.
  within_outline: Spans,
}

pub inline fn Band.of(fold: Fold, top: Int) -> Band {
  require 0 <= top < fold.sheet.height

  tested claim every k in 0..lanes {
    result.has_row(k, Row.of(fold, min(top + k, fold.sheet.height - 1)))
  }

  var ys = [0; lanes], depths = [0; lanes]
  for k in 0..lanes { ys[k] = min(top + k, fold.sheet.height - 1) }
  first = fold.depth(0, 0) + ((fold.normal_x + fold.normal_y) >> 1)
  for k in 0..lanes { depths[k] = first + fold.normal_y * ys[k] }

  depth = Slopes { starts: depths, step: fold.normal_x }
  flap = tracks(fold, ys, depth, arc(fold, pi), 2)
  rim = tracks(fold, ys, depth, arc(fold, pi / 2.0), 1)
  columns = Spans { starts: words(_ => 0), ends: words(_ => u32(2 * fold.sheet.width)) }
  (outline, roll_reach) = (fold.radius + one / 2, shadow.of_roll(fold).reach)
  flat = by_depth(fold, depth, -far, 0, columns)
  Band {
    depth,
    flap,
    axis: tracks(fold, ys, depth, 0, 1),
    rim,
    flat,
    reversed: flap.on_page(fold, one / 2, flat),
    curled: by_depth(fold, depth, 0, outline, columns),
    revealed: by_depth(fold, depth, outline, far, columns),
    flap_shadow: flap.on_page(fold, shadow.of_flap(fold).reach, flat),
    roll_shadow: rim.on_page(
      fold,
      roll_reach,
      by_depth(fold, depth, outline, fold.radius + roll_reach, columns),
    ),
    flap_x_inside: flap.x.on_side(fold.sheet.width, -one / 2, columns),
    flap_y_inside: flap.y.on_side(fold.sheet.height, -one / 2, columns),
    within_outline: by_depth(fold, depth, 0, fold.radius - one, columns),
    rim_inside: rim.on_page(fold, 0, columns),
  }
}

spec fn Band.has_row(self, k: Lane, plain: Row) -> Bool {
  @depth.row(k) == plain.depth
    and @flap.row(k) == plain.flap
    and @axis.row(k) == plain.axis
    and @rim.row(k) == plain.rim
    and is_same(@flat.row(k), plain.flat)
    and is_same(@reversed.row(k), plain.reversed)
    and is_same(@curled.row(k), plain.curled)
    and is_same(@revealed.row(k), plain.revealed)
    and is_same(@flap_shadow.row(k), plain.flap_shadow)
    and is_same(@roll_shadow.row(k), plain.roll_shadow)
}

spec fn is_same(a: Span, b: Span) -> Bool { a == b or (a.is_empty() and b.is_empty()) }
spec fn Slopes.row(self, k: Lane) -> Ramp { Ramp { start: @starts[k], step: @step } }
spec fn Tracks.row(self, k: Lane) -> Track { Track { x: @x.row(k), y: @y.row(k) } }

// No pixel is this deep, either way.
const far = 1 << 40

inline fn by_depth(fold: Fold, depth: Slopes, low: Int, high: Int, spans: Spans) -> Spans {
  depth.between(low, high, spans, is_rising: fold.sheet.corner.is_right)
}

inline fn Tracks.on_page(self, fold: Fold, margin: Int, spans: Spans) -> Spans {
  @y.on_side(fold.sheet.height, margin, @x.on_side(fold.sheet.width, margin, spans))
}

inline fn Slopes.on_side(self, length: Int, margin: Int, spans: Spans) -> Spans {
  @between(-margin, length * one + margin, spans, is_rising: @step >= 0)
}

// A level ramp is taken as barely rising or falling, which decides where an empty span is.
inline fn Slopes.between(self, low: Int, high: Int, spans: Spans, is_rising: Bool = true) -> Spans {
  per_step = if @step != 0 { 1.0 / F64(@step) } else if is_rising { 1e6 } else { -1e6 }
  starts = @crossings(if is_rising { low } else { high }, per_step)
  ends = @crossings(if is_rising { high } else { low }, per_step)
  Spans {
    starts: words(k => min(max(starts[k], spans.starts[k]), spans.ends[k])),
    ends: words(k => min(ends[k], spans.ends[k])),
  }
}

// The first column at which each ramp has crossed `limit`. A ramp is a whole number at every
// column, so it passes half under the limit well clear of one, and rounding can't change the
// answer.
inline fn Slopes.crossings(self, limit: Int, per_step: F64) -> Words {
  level = F64(limit) - 0.5
  words(k => u32(((level - F64(@starts[k])) * per_step + 1.0).to_int_clamped(0, 65_536)))
}

inline fn tracks(fold: Fold, ys: [Int; lanes], depth: Slopes, ahead: Int, mirrors: Int) -> Tracks {
  var xs = [0; lanes], downs = [0; lanes]
  left = one / 2 - fold.sheet.left_edge() * one
  for k in 0..lanes {
    moved = ahead - mirrors * depth.starts[k]
    xs[k] = left + row.times(fold.normal_x, moved)
    downs[k] = one / 2 + ys[k] * one + row.times(fold.normal_y, moved)
  }

  step = -mirrors * fold.normal_x
  Tracks {
    x: Slopes { starts: xs, step: one + row.times(fold.normal_x, step) },
    y: Slopes { starts: downs, step: row.times(fold.normal_y, step) },
  }
}
