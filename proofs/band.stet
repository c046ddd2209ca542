// Why a band's ramps can be stepped over its spans in 32 bits.

part of band

// No ramp is more than this many pixels from 0, on a span that's painted by it.
pub const max_stray = 24_000

pub spec fn BandRamps.stays_within(self, pixels: Int, spans: Spans) -> Bool {
  every k in 0..lanes {
    every x: Int {
      if spans.row(k).has(x) { -pixels * one <= @starts[k] + @step * x <= pixels * one }
    }
  }
}

spec fn BandRamps.stays_near(self, spans: Spans) -> Bool { @stays_within(max_stray, spans) }

spec fn is_near(followed: Ramp, x: Int) -> Bool {
  -max_stray * one <= followed.start + followed.step * x <= max_stray * one
}

spec fn BandTracks.stays_near(self, spans: Spans) -> Bool {
  @x.stays_near(spans) and @y.stays_near(spans)
}

pub spec fn Band.stays_near(self) -> Bool {
  @flap.stays_near(@flap_shadow)
    and @axis.stays_near(@curled)
    and @depth.stays_near(@curled)
    and @rim.stays_near(@roll_shadow)
    and @depth.stays_near(@roll_shadow)
}

pub spec fn BandRamps.is_gradual(self, first: Int) -> Bool {
  0 <= first < lanes - 3
    and ramp.are_gradual(@starts[first], @starts[first + 1], @starts[first + 2], @starts[first + 3])
}

spec fn BandTracks.is_gradual(self, first: Int) -> Bool {
  @x.is_gradual(first) and @y.is_gradual(first)
}

pub spec fn Band.is_gradual(self, first: Int) -> Bool {
  @depth.is_gradual(first)
    and @flap.is_gradual(first)
    and @axis.is_gradual(first)
    and @rim.is_gradual(first)
}

pub spec fn Spans.are_in(self, width: Int) -> Bool {
  every k in 0..lanes { @starts[k] <= width and @ends[k] <= width }
}

// Whether a strip can be made of four of its rows.
pub spec fn Band.is_ready(self, first: Int) -> Bool {
  @is_gradual(first)
    and @stays_near()
    and @depth.starts[first].abs() <= 1 << 33
    and every k in 0..lanes { @flap_shadow.row(k).holds(@reversed.row(k)) }
}

pub proof fn can_be_tiled(found: Band, fold: Fold, top: Int, first: Int) {
  require found.is_of(fold, top), 0 <= first < lanes - 3

  claim found.is_gradual(first)
  claim found.stays_near()
  claim found.depth.starts[first].abs() <= 1 << 33 by {
    prove found.row(first).follows(fold, min(top + first, fold.sheet.height - 1))
  }

  claim every k in 0..lanes { found.flap_shadow.row(k).holds(found.reversed.row(k)) } by {
    shadow_holds_flap(found.row(k), fold)
  }

  band_is_gradual(found, fold, top, first)
  prove every k in 0..lanes {
    every x: Int { row_is_near(found.row(k), x) }
  } by {
    if 0 <= x <= max_column {
      row_stays_near(found.row(k), fold, min(top + k, fold.sheet.height - 1), x)
    }
  }
}

proof fn shadow_holds_flap(found: Row, fold: Fold) {
  require every x: Int { found.sorts_by_flap(fold, x) }

  claim found.flap_shadow.holds(found.reversed)

  prove found.sorts_by_flap(fold, found.reversed.start)
  prove found.sorts_by_flap(fold, found.reversed.end - 1)
}

spec fn row_is_near(found: Row, x: Int) -> Bool {
  (if found.flap_shadow.has(x) { is_near(found.flap.x, x) and is_near(found.flap.y, x) })
    and (if found.curled.has(x) { is_near(found.axis.x, x) and is_near(found.axis.y, x) })
    and (if found.roll_shadow.has(x) { is_near(found.rim.x, x) and is_near(found.rim.y, x) })
    and (if found.curled.has(x) or found.roll_shadow.has(x) { is_near(found.depth, x) })
}

proof fn row_stays_near(found: Row, fold: Fold, y: Int, x: ramp.Column) {
  require found.follows(fold, y)
  require found.sorts_by_depth(fold, x), found.sorts_by_flap(fold, x), found.sorts_by_rim(fold, x)

  claim row_is_near(found, x)

  if found.curled.has(x) { axis_stays_near(fold, y, x) }
}

// A pixel of the roll is over the turning page, and within a radius of the axis.
proof fn axis_stays_near(fold: Fold, y: Int, x: Int) {
  require 0 <= y < fold.sheet.height, 0 <= x < 2 * fold.sheet.width
  require 0 <= row.depth_along(fold, y).start + fold.normal_x * x <= 4097 * one

  claim is_near(row.track(fold, y, 0, 1).x, x) and is_near(row.track(fold, y, 0, 1).y, x)

  prove Row.of(fold, y).sorts_by_depth(fold, x)
  prove 0 <= x - fold.sheet.left_edge() < fold.sheet.width

  product_stays_near(fold.normal_x, -row.depth_along(fold, y).start, -fold.normal_x, x)
  product_stays_near(fold.normal_y, -row.depth_along(fold, y).start, -fold.normal_x, x)
}

// No point of the frame is farther from the axis than this.
type Depth = Int where -(1 << 33) <= it <= 1 << 33

proof fn product_stays_near(normal: Component, start: Depth, step: Component, x: Int) {
  require 0 <= x < 32_768, (start + step * x).abs() <= 4097 * one

  claim (row.times(normal, start) + row.times(normal, step) * x).abs() <= 4098 * one

  (value, error) = (start + step * x, row.times(normal, step) * one - normal * step)
  prove -one / 2 <= error <= one / 2
}

proof fn band_is_gradual(found: Band, fold: Fold, top: Int, first: Int) {
  require 0 <= first < lanes - 3
  require every k in 0..lanes {
    found.row(k).follows(fold, min(top + k, fold.sheet.height - 1))
  }

  claim found.is_gradual(first)

  last = fold.sheet.height - 1
  prove found.row(first).follows(fold, min(top + first, last))
  prove found.row(first + 1).follows(fold, min(top + first + 1, last))
  prove found.row(first + 2).follows(fold, min(top + first + 2, last))
  prove found.row(first + 3).follows(fold, min(top + first + 3, last))
  depths_are_gradual(found.depth, fold, top, first)
  tracks_are_gradual(found.flap, fold, top, first, arc(fold, pi), 2)
  tracks_are_gradual(found.axis, fold, top, first, 0, 1)
  tracks_are_gradual(found.rim, fold, top, first, arc(fold, pi / 2.0), 1)
}

proof fn depths_are_gradual(found: BandRamps, fold: Fold, top: Int, first: Int) {
  require 0 <= top + first, 0 <= first < lanes - 3
  require every k in first..first + 4 {
    found.row(k) == row.depth_along(fold, min(top + k, fold.sheet.height - 1))
  }

  claim found.is_gradual(first)
}

proof fn tracks_are_gradual(
  found: BandTracks,
  fold: Fold,
  top: Int,
  first: Int,
  ahead: Arc,
  mirrors: Mirrors,
) {
  require 0 <= top + first, 0 <= first < lanes - 3
  require every k in first..first + 4 {
    found.row(k) == row.track(fold, min(top + k, fold.sheet.height - 1), ahead, mirrors)
  }

  claim found.is_gradual(first)

  across = (fold.normal_x * (-mirrors * fold.normal_y)) >> 16
  down = one + ((fold.normal_y * (-mirrors * fold.normal_y)) >> 16)
  prove every k in first..first + 3 {
    moves_by(found.x.starts[k], found.x.starts[k + 1], across)
      and moves_by(found.y.starts[k], found.y.starts[k + 1], down)
  } by {
    if top + k + 1 < fold.sheet.height { next_track(fold, top + k, ahead, mirrors) }
  }
}

// A row is the one above it again, or has moved by that amount, give or take the rounding.
spec fn moves_by(above: Int, below: Int, amount: Int) -> Bool {
  below == above or amount <= below - above <= amount + 1
}

proof fn next_track(fold: Fold, y: Int, ahead: Arc, mirrors: Mirrors) {
  require 0 <= y < fold.sheet.height - 1

  spec above = row.track(fold, y, ahead, mirrors)
  spec below = row.track(fold, y + 1, ahead, mirrors)
  spec moved = -mirrors * fold.normal_y

  claim moves_by(above.x.start, below.x.start, (fold.normal_x * moved) >> 16)
  claim moves_by(above.y.start, below.y.start, one + ((fold.normal_y * moved) >> 16))
}

pub spec fn BandRamps.is_on_side(self, length: Int, spans: Spans) -> Bool {
  every k in 0..lanes {
    every x: Int {
      if spans.row(k).has(x) { 0 <= @starts[k] + @step * x <= length * one }
    }
  }
}

// Whether the values on any one tile of a strip are within five pixels of each other.
pub spec fn BandRamps.is_compact(self, first: Int) -> Bool {
  0 <= first < lanes - 3
    and (@starts[first + 3] - @starts[first]).abs() + 3 * @step.abs() <= 5 * one
}

// The flap is a reflection of the page, so it's turned but not squeezed.
pub proof fn flap_is_compact(found: Band, fold: Fold, top: Int, first: Int) {
  require found.is_of(fold, top), 0 <= first < lanes - 3

  claim found.flap.x.is_compact(first) and found.flap.y.is_compact(first)

  across = (fold.normal_x * (-2 * fold.normal_y)) >> 16
  down = one + ((fold.normal_y * (-2 * fold.normal_y)) >> 16)
  prove every k in first..first + 3 {
    moves_by(found.flap.x.starts[k], found.flap.x.starts[k + 1], across)
      and moves_by(found.flap.y.starts[k], found.flap.y.starts[k + 1], down)
  } by {
    prove found.row(k).follows(fold, min(top + k, fold.sheet.height - 1))
    prove found.row(k + 1).follows(fold, min(top + k + 1, fold.sheet.height - 1))
    if top + k + 1 < fold.sheet.height { next_track(fold, top + k, arc(fold, pi), 2) }
  }

  prove across.abs() + found.flap.x.step.abs() <= 3 * one / 2 + 4
      and down.abs() + found.flap.y.step.abs() <= 3 * one / 2 + 4 by {
    prove found.row(first).follows(fold, min(top + first, fold.sheet.height - 1))
    double_angle(fold.normal_x, fold.normal_y)
    double_angle(fold.normal_y, fold.normal_x)
  }
}

// The cosine and the sine of twice a normal's angle add up to at most one and a half.
proof fn double_angle(a: Component, b: Component) {
  require a * a + b * b <= (one + 64) * (one + 64)

  claim (one * one - 2 * a * a).abs() + (2 * a * b).abs() <= 3 * one * one / 2

  square_is_positive(2 * a + 5 * b)
  square_is_positive(2 * a - 5 * b)
}

proof fn square_is_positive(n: Int) { claim n * n >= 0 }
