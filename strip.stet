// Joins the spans of four rows into spans of tiles.

import ./band { Band, Slopes, Spans, flap_is_compact, max_stray }
import ./fold { Fold, one }
import ./lanes { lanes }
import ./ramp { Length, Span }
import ./sheet { Sheet }
import ./tile { Ramps, side }

pub data Tracks { x: Ramps, y: Ramps }

pub spec fn Tracks.can_step(self, tiles: Span) -> Bool { @x.can_step(tiles) and @y.can_step(tiles) }

pub spec fn Tracks.lie_flat(self, sheet: Sheet, tiles: Span) -> Bool {
  @x.lie_flat(sheet.width, tiles) and @y.lie_flat(sheet.height, tiles)
}

pub type Strip {
  pub readonly depth: Ramps,
  pub readonly flap: Tracks,
  pub readonly axis: Tracks,
  pub readonly rim: Tracks,
  // The tiles that the flap touches, and those that it covers completely.
  pub readonly reversed: Span,
  pub readonly hidden: Span,
  // The tiles that the cylinder touches, and those that are wholly within its soft outline.
  pub readonly curled: Span,
  pub readonly within_outline: Span,
  // The tiles that a shadow can reach.
  pub readonly flap_shadow: Span,
  pub readonly roll_shadow: Span,
  // The tiles in which the flap's x is on the page, its y is, and both of the rim's are.
  pub readonly flap_x_inside: Span,
  pub readonly flap_y_inside: Span,
  pub readonly rim_inside: Span,
}
  claim @flap.can_step(@flap_shadow)
  claim @axis.can_step(@curled) and @depth.can_step(@curled)
  claim @rim.can_step(@roll_shadow) and @depth.stay_within(max_stray + 20, @roll_shadow)
  claim @flap_shadow.holds(@reversed) and @reversed.holds(@hidden)
  claim @depth.starts[0].abs() <= 1 << 33
  claim tile.are_whole(@flap_x_inside)
    and tile.are_whole(@flap_y_inside)
    and tile.are_whole(@rim_inside)

// Whether all that it paints is in the fold's frame, its curled tiles are near the cylinder, and
// its hidden ones are under the flap.
pub spec fn Strip.suits(self, fold: Fold) -> Bool {
  width = 2 * fold.sheet.width
  @depth.stay_within(fold.radius / one + 22, @curled)
    and @flap.lie_flat(fold.sheet, @hidden)
    and tile.are_in(@flap_shadow, width)
    and tile.are_in(@reversed, width)
    and tile.are_in(@hidden, width)
    and tile.are_in(@curled, width)
    and tile.are_in(@roll_shadow, width)
}

pub spec fn Strip.paints(self, x: Int) -> Bool {
  @flap_shadow.has(x) or @curled.has(x) or @roll_shadow.has(x)
}

// A strip's first row, in its band.
pub type First = Int where 0 <= it <= lanes - side

pub inline fn Strip.of(band: Band, first: First) -> Strip {
  proved require band.is_ready(first)

  claim never panics
  claim result.flap_shadow == tile.over(in_any(band.flap_shadow, first))
  claim result.reversed == tile.over(in_any(band.reversed, first))
  claim result.curled == tile.over(in_any(band.curled, first))
  claim result.roll_shadow == tile.over(in_any(band.roll_shadow, first))
  claim are_rows_of(result.depth, band.depth, first)
  claim are_rows_of(result.flap.x, band.flap.x, first)
    and are_rows_of(result.flap.y, band.flap.y, first)
  claim in_all(band.flap_x_inside, first).holds(result.hidden)
  claim in_all(band.flap_y_inside, first).holds(result.hidden)
  claim tile.are_whole(result.hidden)
  claim result.reversed.start <= result.hidden.start and result.hidden.end <= result.reversed.end

  proof tiles_stay_near(band.flap.x, band.flap_shadow, first, max_stray)
  proof tiles_stay_near(band.flap.y, band.flap_shadow, first, max_stray)
  proof tiles_stay_near(band.axis.x, band.curled, first, max_stray)
  proof tiles_stay_near(band.axis.y, band.curled, first, max_stray)
  proof tiles_stay_near(band.depth, band.curled, first, max_stray)
  proof tiles_stay_near(band.rim.x, band.roll_shadow, first, max_stray)
  proof tiles_stay_near(band.rim.y, band.roll_shadow, first, max_stray)
  proof tiles_stay_near(band.depth, band.roll_shadow, first, max_stray)
  proof in_any_holds(band.flap_shadow, band.reversed, first)

  reversed = tile.over(in_any(band.reversed, first))
  flap_x_inside = tile.inside(in_all(band.flap_x_inside, first))
  flap_y_inside = tile.inside(in_all(band.flap_y_inside, first))
  Strip {
    depth: ramps(band.depth, first),
    flap: Tracks { x: ramps(band.flap.x, first), y: ramps(band.flap.y, first) },
    axis: Tracks { x: ramps(band.axis.x, first), y: ramps(band.axis.y, first) },
    rim: Tracks { x: ramps(band.rim.x, first), y: ramps(band.rim.y, first) },
    reversed,
    hidden: flap_x_inside.within(flap_y_inside).within(reversed),
    curled: tile.over(in_any(band.curled, first)),
    within_outline: tile.inside(in_all(band.within_outline, first)),
    flap_shadow: tile.over(in_any(band.flap_shadow, first)),
    roll_shadow: tile.over(in_any(band.roll_shadow, first)),
    flap_x_inside,
    flap_y_inside,
    rim_inside: tile.inside(in_all(band.rim_inside, first)),
  }
}

// How far each pixel is past the cylinder's outline.
pub inline fn Strip.past_rim(self, fold: Fold) -> Ramps {
  claim result.can_step(@roll_shadow)

  @depth.plus(-fold.radius)
}

// The shortest span that has every column of a strip's rows.
pub inline fn in_any(spans: Spans, first: First) -> Span {
  claim every k in first..first + side { result.holds(spans.row(k)) }
  claim result.is_empty() or any k in first..first + side { spans.row(k).has(result.start) }
  claim result.is_empty() or any k in first..first + side { spans.row(k).has(result.end - 1) }

  spans.row(first).join(spans.row(first + 1)).join(spans.row(first + 2)).join(spans.row(first + 3))
}

inline fn in_all(spans: Spans, first: First) -> Span {
  claim every k in first..first + side { spans.row(k).holds(result) }

  var span = spans.row(first)
  for i in 1..side {
    invariant every k in first..first + i { spans.row(k).holds(span) }

    span = span.within(spans.row(first + i))
  }

  span
}

inline fn ramps(slopes: Slopes, first: First) -> Ramps {
  proved require slopes.is_gradual(first)

  claim are_rows_of(result, slopes, first)

  var starts: [Length; side] = [0; side]
  for i in 0..side { starts[i] = slopes.starts[first + i] }
  Ramps.new(starts, slopes.step)
}

// Each end of the tiles is near a column of some row's span, and the rest are in between.
proof fn tiles_stay_near(slopes: Slopes, spans: Spans, first: First, pixels: Int) {
  require slopes.is_gradual(first), slopes.stays_within(pixels, spans)

  spec span = in_any(spans, first)
  spec tiles = tile.over(span)
  spec start = slopes.starts[first]

  claim every column in tiles.start..tiles.end {
    -(pixels + 20) * one <= start + slopes.step * column <= (pixels + 20) * one
  }

  if not span.is_empty() {
    column_stays_near(slopes, spans, first, pixels, span.start)
    column_stays_near(slopes, spans, first, pixels, span.end - 1)
    prove (start + slopes.step * span.start).abs() <= (pixels + 9) * one
    prove (start + slopes.step * (span.end - 1)).abs() <= (pixels + 9) * one
    stays_between(start, slopes.step, span.start - 3, span.end + 2, (pixels + 20) * one)
  }
}

proof fn column_stays_near(slopes: Slopes, spans: Spans, first: First, pixels: Int, x: Int) {
  require slopes.is_gradual(first), slopes.stays_within(pixels, spans), 0 <= x <= ramp.max_column
  require any k in first..first + side { spans.row(k).has(x) }

  claim (slopes.starts[first] + slopes.step * x).abs() <= (pixels + 9) * one

  prove every k in first..first + side {
    if spans.row(k).has(x) {
      (slopes.starts[first] + slopes.step * x).abs() <= (pixels + 9) * one
    }
  } by {
    prove (slopes.starts[k] - slopes.starts[first]).abs() <= 9 * one
    prove (slopes.starts[k] + slopes.step * x).abs() <= pixels * one
  }
}

proof fn stays_between(start: Int, step: Int, from: Int, to: Int, limit: Int) {
  require (start + step * from).abs() <= limit, (start + step * to).abs() <= limit

  claim every column in from..=to { -limit <= start + step * column <= limit } by {
    cases step >= 0
  }
}

pub proof fn in_any_holds(outer: Spans, inner: Spans, first: First) {
  require every k in 0..lanes { outer.row(k).holds(inner.row(k)) }

  claim tile.over(in_any(outer, first)).holds(tile.over(in_any(inner, first)))

  prove in_any(outer, first).holds(in_any(inner, first))
}

proof fn stays_in(spans: Spans, first: First, width: Int) {
  require width > 0, spans.are_in(width)

  claim tile.are_in(tile.over(in_any(spans, first)), width)
}

pub proof fn suits_its_fold(band: Band, fold: Fold, top: Int, first: First) {
  require band.is_of(fold, top), band.is_ready(first)

  claim Strip.of(band, first).suits(fold)

  width = 2 * fold.sheet.width
  prove band.is_in(width)
  strip = Strip.of(band, first)
  flap_is_compact(band, fold, top, first)
  rows_lie_flat(
    strip.flap.x, band.flap.x, band.flap_x_inside, first, fold.sheet.width, strip.hidden,
  )
  rows_lie_flat(
    strip.flap.y, band.flap.y, band.flap_y_inside, first, fold.sheet.height, strip.hidden,
  )
  stays_in(band.flap_shadow, first, width)
  stays_in(band.reversed, first, width)
  stays_in(band.curled, first, width)
  stays_in(band.roll_shadow, first, width)
  prove every k in 0..lanes {
    every x: Int {
      if band.curled.row(k).has(x) {
        0 <= band.depth.starts[k] + band.depth.step * x <= fold.radius + one
      }
    }
  } by {
    prove band.row(k).sorts_by_depth(fold, x)
  }

  tiles_stay_near(band.depth, band.curled, first, fold.radius / one + 2)
}

spec fn are_rows_of(rows: Ramps, slopes: Slopes, first: First) -> Bool {
  rows.step == slopes.step and every i in 0..side { rows.starts[i] == slopes.starts[first + i] }
}

proof fn rows_lie_flat(
  rows: Ramps,
  slopes: Slopes,
  inside: Spans,
  first: First,
  length: Int,
  tiles: Span,
) {
  require are_rows_of(rows, slopes, first), in_all(inside, first).holds(tiles)
  require slopes.is_compact(first), slopes.is_on_side(length, inside)

  claim rows.lie_flat(length, tiles)

  prove every i in 0..side {
    every x in tiles.start..tiles.end { rows.is_on_side(length, i, x) }
  } by {
    prove inside.row(first + i).holds(in_all(inside, first))
    prove inside.row(first + i).has(x)
  }
}
