// Works out which pixels can differ from one frame to the next.

part proofs/change

import masks
import ./band { Band, Spans, bounds, can_be_tiled, rows_are_whole }
import ./fold { Fold }
import ./lanes { Lane, lanes }
import ./picture { Side }
import ./ramp { Span, max_column }
import ./sheet { Sheet }
import ./strip { First, Strip, in_any, in_any_holds }
import ./tile

// A rectangle of the frame, in pixels.
pub data Area { x: Int, y: Int, width: Int, height: Int }

// Whether all of an area is in the frame.
pub spec fn is_in(area: Area?, sheet: Sheet) -> Bool {
  is_within(area, 2 * sheet.width, sheet.height)
}

spec fn is_within(area: Area?, width: Int, height: Int) -> Bool {
  a = area else return true
  0 <= a.x <= a.x + a.width <= width and 0 <= a.y <= a.y + a.height <= height
}

// What a frame holds before it's painted: the same two pages at rest, another fold of the same
// sheet, or anything else.
pub type Before = at_rest | folded(Fold) | unrelated

pub spec fn Before.suits(self, sheet: Sheet) -> Bool {
  if self is :folded(fold) { fold.sheet == sheet } else { true }
}

// The columns of each of a band's rows that have to be painted again.
pub inline fn columns(before: Before, sheet: Sheet, band: Band, top: Int) -> Spans {
  proved require before.suits(sheet), 0 <= top < sheet.height, band.is_in(2 * sheet.width)

  claim result.are_in(2 * sheet.width)
  claim every k in 0..lanes {
    (start, end) = ends_before(before, sheet, top, k)
    result.starts[k] == min(Int(busy(sheet, band).starts[k]), start)
      and result.ends[k] == max(Int(busy(sheet, band).ends[k]), end)
  }

  claim never panics

  (near, far) = if sheet.corner.is_right { (2 * sheet.width, 0) } else { (0, 2 * sheet.width) }
  earlier = match before {
    :at_rest => reaching(near, near)
    :folded(fold) => busy(sheet, Band.of(fold, top))
    :unrelated => reaching(near, far)
  }

  now = busy(sheet, band)
  Spans {
    starts: bounds(k => min(now.starts[k], earlier.starts[k])),
    ends: bounds(k => max(now.ends[k], earlier.ends[k])),
  }
}

inline fn reaching(a: Int, b: Int) -> Spans {
  Spans { starts: bounds(_ => u32(min(a, b))), ends: bounds(_ => u32(max(a, b))) }
}

// Whether a pixel is in the tiles that are painted again, when `fold` follows `before`.
pub spec fn is_stale(fold: Fold, before: Before, x: Int, y: Int) -> Bool {
  opaque

  0 <= x < 2 * fold.sheet.width
    and 0 <= y < fold.sheet.height
    and before.suits(fold.sheet)
    and tiles_of(band_columns(fold, before, y - y % lanes), y % lanes - y % tile.side).has(x)
}

pub spec fn band_columns(fold: Fold, before: Before, top: Int) -> Spans {
  require before.suits(fold.sheet), 0 <= top < fold.sheet.height

  columns(before, fold.sheet, Band.of(fold, top), top)
}

// The tiles of a strip that have any of those columns, and those between them.
pub inline fn tiles_of(spans: Spans, first: First) -> Span { tile.over(in_any(spans, first)) }

pub spec fn has_pixel(area: Area?, x: Int, y: Int) -> Bool {
  area is some(a) and a.x <= x < a.x + a.width and a.y <= y < a.y + a.height
}

// Whether an area has every stale pixel of the rows from `top` up to `bottom`.
pub spec fn covers(area: Area?, fold: Fold, before: Before, top: Int, bottom: Int) -> Bool {
  every y in top..bottom {
    every x in 0..2 * fold.sheet.width {
      if is_stale(fold, before, x, y) { has_pixel(area, x, y) }
    }
  }
}

// The area in which a fold differs from `before`. It always holds the lifted paper and its shadows.
pub simd fn area_of(fold: Fold, before: Before) -> Area? {
  proved require before.suits(fold.sheet)

  claim is_in(result, fold.sheet)
  claim covers(result, fold, before, 0, fold.sheet.height)
  claim never panics

  var area: Area? = none
  for top in 0..fold.sheet.height by lanes {
    invariant top % lanes == 0 and covers(area, fold, before, 0, top)
    invariant is_in(area, fold.sheet)

    proof band_is_covered(fold, before, top)
    stale = columns(before, fold.sheet, Band.of(fold, top), top)
    area = join(area, in_band(stale, fold.sheet, top))
  }

  area
}

// The tiles of the frame that an open page of that size lies on.
pub fn half(width: Side, height: Side, is_right: Bool) -> Area {
  left_edge = if is_right { width } else { 0 }
  across = tile.over(Span { start: left_edge, end: left_edge + width })
  Area { x: across.start, y: 0, width: min(across.end, 2 * width) - across.start, height }
}

// The area in which a fold may show the page under the turning one.
pub fn uncovered_by(fold: Fold) -> Area? {
  lifted = try area_of(fold, :at_rest)
  page = half(fold.sheet.width, fold.sheet.height, fold.sheet.corner.is_right)
  across = lifted.across().within(page.across())
  if across.is_empty() { return none }
  Area { ..lifted, x: across.start, width: across.end - across.start }
}

internal fn Area.across(self) -> Span { Span { start: @x, end: @x + @width } }

// The area of the tiles that have any of the spans, since a tile is painted whole.
pub inline fn in_band(spans: Spans, sheet: Sheet, top: Int) -> Area? {
  proved require spans.are_in(2 * sheet.width), 0 <= top < sheet.height

  claim is_in(result, sheet)
  claim every k in 0..lanes {
    if spans.starts[k] < spans.ends[k] {
      has_tiles(result, sheet, spans.starts[k], spans.ends[k], top + k - k % tile.side)
    }
  }

  claim never panics

  (first, end) = try rows_of(spans)
  (left, right) = columns_of(spans)
  across =
    tile.over(Span { start: left, end: right }).within(Span { start: 0, end: 2 * sheet.width })
  down = tile.over(Span { start: first, end }).within(Span { start: 0, end: sheet.height - top })
  Area {
    x: across.start,
    y: top + down.start,
    width: across.end - across.start,
    height: down.end - down.start,
  }
}

// The lanes from the first whose span isn't empty to the last.
inline fn rows_of(spans: Spans) -> (Int, Int)? {
  claim if result is some((first, end)) {
    0 <= first < end <= lanes and spans.starts[first] < spans.ends[first]
  }

  claim every k in 0..lanes {
    if spans.starts[k] < spans.ends[k] { result is some((first, end)) and first <= k < end }
  }

  rows = masks.bitmask_x16(k => spans.starts[k] < spans.ends[k])
  if rows == 0 { return none }
  (rows.trailing_zeros(), rows.bit_width())
}

// Where the first of the spans starts and the last ends, leaving out those that are empty.
inline fn columns_of(spans: Spans) -> (Int, Int) {
  claim 0 <= result.0 and (result.1 == 0 or any k in 0..lanes { result.1 == spans.ends[k] })
  claim every k in 0..lanes {
    if spans.starts[k] < spans.ends[k] { result.0 <= spans.starts[k] and spans.ends[k] <= result.1 }
  }

  var left = u32.max_value(), right: u32 = 0
  for k in 0..lanes {
    left =
      min(left, if spans.starts[k] < spans.ends[k] { spans.starts[k] } else { u32.max_value() })
  }

  for k in 0..lanes {
    right = max(right, if spans.starts[k] < spans.ends[k] { spans.ends[k] } else { 0 })
  }

  (Int(left), Int(right))
}

// The smallest area that holds both.
pub fn join(first: Area?, second: Area?) -> Area? {
  proved require is_within(first, max_column, max_column), is_within(second, max_column, max_column)

  claim every x: Int {
    every y: Int {
      if has_pixel(first, x, y) or has_pixel(second, x, y) { has_pixel(result, x, y) }
    }
  }

  a = first else return second
  b = second else return first
  (x, y) = (min(a.x, b.x), min(a.y, b.y))
  Area {
    x,
    y,
    width: max(a.x + a.width, b.x + b.width) - x,
    height: max(a.y + a.height, b.y + b.height) - y,
  }
}

// On one side of this span the row is a plain copy of the book before the turn, and on the other
// it's a plain copy of the next page. So even when it's empty, it matters where it is.
inline fn busy(sheet: Sheet, band: Band) -> Spans {
  claim if band.is_in(2 * sheet.width) { result.are_in(2 * sheet.width) }
  claim every k in 0..lanes {
    crossing = if sheet.corner.is_right { band.flat.ends[k] } else { band.flat.starts[k] }
    result.starts[k] <= crossing <= result.ends[k] and holds_paper(result, band, k)
  }

  axis = bounds(k => if sheet.corner.is_right { band.flat.ends[k] } else { band.flat.starts[k] })
  grown(
    grown(grown(Spans { starts: axis, ends: axis }, band.flap_shadow), band.curled),
    band.roll_shadow,
  )
}

inline fn grown(spans: Spans, by: Spans) -> Spans {
  claim every k in 0..lanes {
    if by.starts[k] < by.ends[k] {
      result.starts[k] == min(spans.starts[k], by.starts[k])
        and result.ends[k] == max(spans.ends[k], by.ends[k])
    } else {
      result.starts[k] == spans.starts[k] and result.ends[k] == spans.ends[k]
    }
  }

  Spans {
    starts: bounds(k => if by.starts[k] < by.ends[k] {
      min(spans.starts[k], by.starts[k])
    } else {
      spans.starts[k]
    }),
    ends: bounds(k => if by.starts[k] < by.ends[k] {
      max(spans.ends[k], by.ends[k])
    } else {
      spans.ends[k]
    }),
  }
}
