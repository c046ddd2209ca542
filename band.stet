// Divides sixteen rows into spans at once, with a row in each lane. row.stet is the plain version.

part proofs/band

import math { pi }
import ./fold { Component, Fold, one }
import ./lanes { Lane, lanes }
import ./picture { Side }
import ./ramp { Length, Limit, Ramp, Span, Step, max_column }
import ./row { Arc, Mirrors, Row, Track, arc }
import ./shadow

pub type Bound = u32 where it <= max_column
pub type Bounds = [Bound; lanes]

pub inline fn bounds(of: fn(Lane) -> Bound) -> Bounds {
  var columns: Bounds = [0; lanes]
  for k in 0..lanes { columns[k] = of(k) }
  columns
}

// A span for each row. One that's empty may end before it starts.
pub data Spans { starts: Bounds, ends: Bounds }

pub inline fn Spans.row(self, k: Lane) -> Span {
  claim never panics

  Span { start: @starts[k], end: max(@starts[k], @ends[k]) }
}

// A `Ramp` for each row, and a `Track` for each.
pub data BandRamps { starts: [Length; lanes], step: Step }
pub data BandTracks { x: BandRamps, y: BandRamps }

// These are as in a `Row`. Lanes that would be below the frame repeat its last row.
pub data Band {
  depth: BandRamps,
  flap: BandTracks,
  axis: BandTracks,
  rim: BandTracks,
  flat: Spans,
  reversed: Spans,
  curled: Spans,
  revealed: Spans,
  flap_shadow: Spans,
  roll_shadow: Spans,
  // The columns at which the flap's x, and its y, are at least half a pixel inside the page. The
  // flap would cover those that are in both, if it went on past the axis.
  flap_x_inside: Spans,
  flap_y_inside: Spans,
  rim_inside: Spans,
  // The part of `curled` that's a pixel or more inside the roll's soft outline.
  within_outline: Spans,
}

pub inline fn Band.of(fold: Fold, top: Int) -> Band {
  require 0 <= top < fold.sheet.height

  claim every k in 0..lanes {
    result.row(k).follows(fold, min(top + k, fold.sheet.height - 1))
  }

  claim every k in 0..lanes {
    every x: Int { result.row(k).sorts_by_depth(fold, x) }
  }

  claim every k in 0..lanes {
    every x: Int { result.row(k).sorts_by_flap(fold, x) }
  }

  claim every k in 0..lanes {
    every x: Int { result.row(k).sorts_by_rim(fold, x) }
  }

  claim result.is_in(2 * fold.sheet.width)
  claim result.flap.x.is_on_side(fold.sheet.width, result.flap_x_inside)
  claim result.flap.y.is_on_side(fold.sheet.height, result.flap_y_inside)
  claim result.is_of(fold, top)
  claim never panics

  var ys: Ys = [0; lanes]
  for k in 0..lanes { ys[k] = min(top + k, fold.sheet.height - 1) }
  depth = depths(fold, ys)
  flap = tracks(fold, ys, depth, arc(fold, pi), 2)
  rim = tracks(fold, ys, depth, arc(fold, pi / 2.0), 1)
  columns = Spans { starts: bounds(_ => 0), ends: bounds(_ => u32(2 * fold.sheet.width)) }
  (outline, roll_reach) = (fold.radius + one / 2, shadow.of_roll(fold).reach)
  flat = by_depth(fold, depth, -far, 0, columns)
  Band {
    depth,
    flap,
    axis: tracks(fold, ys, depth, 0, 1),
    rim,
    flat,
    reversed: flap.on_page(fold, one / 2, flat),
    curled: by_depth(fold, depth, 0, outline, columns),
    revealed: by_depth(fold, depth, outline, far, columns),
    flap_shadow: flap.on_page(fold, shadow.of_flap(fold).reach, flat),
    roll_shadow: rim.on_page(
      fold,
      roll_reach,
      by_depth(fold, depth, outline, fold.radius + roll_reach, columns),
    ),
    flap_x_inside: flap.x.on_side(fold.sheet.width, -one / 2, columns),
    flap_y_inside: flap.y.on_side(fold.sheet.height, -one / 2, columns),
    within_outline: by_depth(fold, depth, 0, fold.radius - one, columns),
    rim_inside: rim.on_page(fold, 0, columns),
  }
}

// Whether it has the ramps and the spans of the rows from `top` down.
pub spec fn Band.is_of(self, fold: Fold, top: Int) -> Bool {
  opaque

  @is_in(2 * fold.sheet.width)
    and @flap.x.is_on_side(fold.sheet.width, @flap_x_inside)
    and @flap.y.is_on_side(fold.sheet.height, @flap_y_inside)
    and (every k in 0..lanes { @row(k).follows(fold, min(top + k, fold.sheet.height - 1)) })
    and (every k in 0..lanes {
      every x: Int { @row(k).sorts_by_depth(fold, x) }
    })
    and (every k in 0..lanes {
      every x: Int { @row(k).sorts_by_flap(fold, x) }
    })
    and (every k in 0..lanes {
      every x: Int { @row(k).sorts_by_rim(fold, x) }
    })
}

pub spec fn Band.is_in(self, width: Int) -> Bool {
  @flat.are_in(width)
    and @reversed.are_in(width)
    and @curled.are_in(width)
    and @revealed.are_in(width)
    and @flap_shadow.are_in(width)
    and @roll_shadow.are_in(width)
}

// Each of a band's rows is the plain one.
pub proof fn rows_are_plain(fold: Fold, top: Int, k: Lane) {
  require 0 <= top < fold.sheet.height

  claim Band.of(fold, top).has_row(k, Row.of(fold, min(top + k, fold.sheet.height - 1)))

  (fast, plain) = (Band.of(fold, top).row(k), Row.of(fold, min(top + k, fold.sheet.height - 1)))
  same_columns(fast.flat, plain.flat)
  same_columns(fast.reversed, plain.reversed)
  same_columns(fast.curled, plain.curled)
  same_columns(fast.revealed, plain.revealed)
  same_columns(fast.flap_shadow, plain.flap_shadow)
  same_columns(fast.roll_shadow, plain.roll_shadow)
}

// Every pixel is in exactly one of its row's three spans, and no gap opens on the far side of the
// spine.
pub proof fn rows_are_whole(fold: Fold, top: Int, k: Lane, x: Int) {
  require 0 <= top < fold.sheet.height, 0 <= x < 2 * fold.sheet.width

  spec found = Band.of(fold, top).row(k)

  claim Int(found.flat.has(x)) + Int(found.curled.has(x)) + Int(found.revealed.has(x)) == 1
  claim if (x < fold.sheet.width) == fold.sheet.corner.is_right { found.flat.has(x) }

  rows_are_plain(fold, top, k)
}

proof fn same_columns(a: Span, b: Span) {
  require every x: Int { a.has(x) == b.has(x) }

  claim is_same(a, b)
}

pub spec fn Band.row(self, k: Lane) -> Row {
  Row {
    depth: @depth.row(k),
    flap: @flap.row(k),
    axis: @axis.row(k),
    rim: @rim.row(k),
    flat: @flat.row(k),
    reversed: @reversed.row(k),
    curled: @curled.row(k),
    revealed: @revealed.row(k),
    flap_shadow: @flap_shadow.row(k),
    roll_shadow: @roll_shadow.row(k),
  }
}

spec fn Band.has_row(self, k: Lane, plain: Row) -> Bool {
  @depth.row(k) == plain.depth
    and @flap.row(k) == plain.flap
    and @axis.row(k) == plain.axis
    and @rim.row(k) == plain.rim
    and is_same(@flat.row(k), plain.flat)
    and is_same(@reversed.row(k), plain.reversed)
    and is_same(@curled.row(k), plain.curled)
    and is_same(@revealed.row(k), plain.revealed)
    and is_same(@flap_shadow.row(k), plain.flap_shadow)
    and is_same(@roll_shadow.row(k), plain.roll_shadow)
}

spec fn is_same(a: Span, b: Span) -> Bool { a == b or (a.is_empty() and b.is_empty()) }
spec fn BandRamps.row(self, k: Lane) -> Ramp { Ramp { start: @starts[k], step: @step } }
spec fn BandTracks.row(self, k: Lane) -> Track { Track { x: @x.row(k), y: @y.row(k) } }

// No pixel is this deep, either way.
const far = 1 << 40

inline fn by_depth(fold: Fold, depth: BandRamps, low: Limit, high: Limit, spans: Spans) -> Spans {
  proved require depth.step == fold.normal_x

  depth.between(low, high, spans, is_rising: fold.sheet.corner.is_right)
}

inline fn BandTracks.on_page(self, fold: Fold, margin: Length, spans: Spans) -> Spans {
  @y.on_side(fold.sheet.height, margin, @x.on_side(fold.sheet.width, margin, spans))
}

inline fn BandRamps.on_side(self, length: Side, margin: Length, spans: Spans) -> Spans {
  @between(-margin, length * one + margin, spans, is_rising: @step >= 0)
}

// A level ramp is taken as barely rising or falling, which decides where an empty span is.
inline fn BandRamps.between(
  self,
  low: Limit,
  high: Limit,
  spans: Spans,
  is_rising: Bool = true,
) -> Spans {
  proved require if is_rising { @step >= 0 } else { @step <= 0 }

  claim every k in 0..lanes {
    every x: Int {
      result.row(k).has(x) == (spans.row(k).has(x) and low <= @starts[k] + @step * x < high)
    }
  }

  claim every k in 0..lanes { max(result.starts[k], result.ends[k]) <= spans.ends[k] }

  starts = @crossings(if is_rising { low } else { high }, is_rising)
  ends = @crossings(if is_rising { high } else { low }, is_rising)
  Spans {
    starts: bounds(k => min(max(starts[k], spans.starts[k]), spans.ends[k])),
    ends: bounds(k => min(ends[k], spans.ends[k])),
  }
}

inline fn BandRamps.crossings(self, limit: Limit, is_rising: Bool) -> Bounds {
  proved require if is_rising { @step >= 0 } else { @step <= 0 }

  claim every k in 0..lanes { is_crossing(result[k], @starts[k], @step, limit, is_rising) }

  per_step = inverse(@step, is_rising)
  var columns: Bounds = [0; lanes]
  for k in 0..lanes {
    proof crossing_is_exact(@starts[k], @step, limit, is_rising)
    columns[k] = crossing(@starts[k], limit, per_step)
  }

  columns
}

// Whether `column` is the first at which a ramp has crossed `limit`.
spec fn is_crossing(column: Int, start: Int, step: Int, limit: Int, is_rising: Bool) -> Bool {
  every x in 0..max_column { (x >= column) == ((start + step * x >= limit) == is_rising) }
}

// Stands in for 1 / 0. `crossing` multiplies it by at least a half, and has to come out before the
// first column or past the last. So anything well over twice `max_column` will do.
const level_inverse = 1e6

inline fn inverse(step: Step, is_rising: Bool) -> F64 {
  if step != 0 { 1.0 / F64(step) } else if is_rising { level_inverse } else { -level_inverse }
}

inline fn crossing(start: Length, limit: Limit, per_step: F64) -> Bound {
  u32(((F64(limit) - 0.5 - F64(start)) * per_step + 1.0).to_int_clamped(0, max_column))
}

// A ramp is a whole number at every column, so it passes half under the limit well clear of one,
// and rounding can't change the answer.
proof fn crossing_is_exact(start: Length, step: Step, limit: Limit, is_rising: Bool) {
  require if is_rising { step >= 0 } else { step <= 0 }

  spec column = Int(crossing(start, limit, inverse(step, is_rising)))

  claim is_crossing(column, start, step, limit, is_rising)

  if step > 0 {
    prove column == max_column or start + step * column >= limit
    prove column == 0 or start + step * (column - 1) < limit
  } else if step < 0 {
    prove column == max_column or start + step * column < limit
    prove column == 0 or start + step * (column - 1) >= limit
  } else {
    prove column == (if (start >= limit) == is_rising { 0 } else { max_column })
  }
}

// The row of the frame that's in each lane.
type Y = Int where 0 <= it < picture.max_side
type Ys = [Y; lanes]

inline fn depths(fold: Fold, ys: Ys) -> BandRamps {
  proved require every k in 0..lanes { ys[k] < fold.sheet.height }

  claim result.step == fold.normal_x
  claim every k in 0..lanes { result.starts[k] == row.depth_along(fold, ys[k]).start }

  var starts: [Length; lanes] = [0; lanes]
  first = fold.depth(0, 0) + ((fold.normal_x + fold.normal_y) >> 1)
  for k in 0..lanes { starts[k] = first + fold.normal_y * ys[k] }
  BandRamps { starts, step: fold.normal_x }
}

inline fn tracks(fold: Fold, ys: Ys, depth: BandRamps, ahead: Arc, mirrors: Mirrors) -> BandTracks {
  proved require every k in 0..lanes {
    ys[k] < fold.sheet.height and depth.starts[k] == row.depth_along(fold, ys[k]).start
  }

  claim every k in 0..lanes { result.row(k) == row.track(fold, ys[k], ahead, mirrors) }

  var xs: [Length; lanes] = [0; lanes], downs: [Length; lanes] = [0; lanes]
  left = one / 2 - fold.sheet.left_edge() * one
  for k in 0..lanes {
    moved = ahead - mirrors * depth.starts[k]
    xs[k] = left + row.times(fold.normal_x, moved)
    downs[k] = one / 2 + ys[k] * one + row.times(fold.normal_y, moved)
  }

  step = -mirrors * fold.normal_x
  BandTracks {
    x: BandRamps { starts: xs, step: one + row.times(fold.normal_x, step) },
    y: BandRamps { starts: downs, step: row.times(fold.normal_y, step) },
  }
}
