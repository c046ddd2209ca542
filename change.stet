// Works out which pixels can differ from one frame to the next.

import masks
import ./band { Band, Spans, bounds }
import ./fold { Fold }
import ./lanes { lanes }
import ./ramp { max_column }
import ./sheet { Sheet }

// A rectangle of the frame, in pixels.
pub data Area { x: Int, y: Int, width: Int, height: Int }

// Whether all of an area is in the frame.
pub spec fn is_in(area: Area?, sheet: Sheet) -> Bool {
  is_within(area, 2 * sheet.width, sheet.height)
}

spec fn is_within(area: Area?, width: Int, height: Int) -> Bool {
  a = area else return true
  0 <= a.x <= a.x + a.width <= width and 0 <= a.y <= a.y + a.height <= height
}

// What a frame holds before it's painted: the same two pages at rest, another fold of the same
// sheet, or anything else.
pub type Before = at_rest | folded(Fold) | unrelated

pub spec fn Before.suits(self, sheet: Sheet) -> Bool {
  if self is :folded(fold) { fold.sheet == sheet } else { true }
}

// The columns of each of a band's rows that have to be painted again.
pub inline fn columns(before: Before, sheet: Sheet, band: Band, top: Int) -> Spans {
  proved require before.suits(sheet), 0 <= top < sheet.height, band.is_in(2 * sheet.width)

  claim result.are_in(2 * sheet.width)
  claim never panics

  (near, far) = if sheet.corner.is_right { (2 * sheet.width, 0) } else { (0, 2 * sheet.width) }
  earlier = match before {
    :at_rest => reaching(near, near)
    :folded(fold) => busy(sheet, Band.of(fold, top))
    :unrelated => reaching(near, far)
  }

  now = busy(sheet, band)
  Spans {
    starts: bounds(k => min(now.starts[k], earlier.starts[k])),
    ends: bounds(k => max(now.ends[k], earlier.ends[k])),
  }
}

inline fn reaching(a: Int, b: Int) -> Spans {
  Spans { starts: bounds(_ => u32(min(a, b))), ends: bounds(_ => u32(max(a, b))) }
}

// The area in which a fold differs from the book at rest.
pub simd fn area_of(fold: Fold) -> Area? {
  claim is_in(result, fold.sheet)
  claim never panics

  var area: Area? = none
  for top in 0..fold.sheet.height by lanes {
    invariant is_in(area, fold.sheet)

    stale = columns(:at_rest, fold.sheet, Band.of(fold, top), top)
    area = join(area, in_band(stale, fold.sheet, top))
  }

  area
}

pub inline fn in_band(spans: Spans, sheet: Sheet, top: Int) -> Area? {
  proved require spans.are_in(2 * sheet.width), 0 <= top < sheet.height

  claim is_in(result, sheet)
  claim never panics

  (first, end) = try rows_of(spans)
  (left, right) = columns_of(spans)
  (y, bottom) = (min(top + first, sheet.height), min(top + end, sheet.height))
  Area { x: left, y, width: right - left, height: bottom - y }
}

// The lanes from the first whose span isn't empty to the last.
inline fn rows_of(spans: Spans) -> (Int, Int)? {
  claim if result is some((first, end)) {
    0 <= first < end <= lanes and spans.starts[first] < spans.ends[first]
  }

  claim every k in 0..lanes {
    if spans.starts[k] < spans.ends[k] { result is some((first, end)) and first <= k < end }
  }

  rows = masks.bitmask_x16(k => spans.starts[k] < spans.ends[k])
  proof set_bits_are_between(rows)
  if rows == 0 { return none }
  (rows.trailing_zeros(), rows.bit_width())
}

proof fn set_bits_are_between(mask: u16) {
  claim every k in 0..16 {
    if (u64(mask) >> k) & 1 == 1 { mask != 0 and mask.trailing_zeros() <= k < mask.bit_width() }
  }

  claim if mask != 0 {
    mask.trailing_zeros() < mask.bit_width() <= 16 and (u64(mask) >> mask.trailing_zeros()) & 1 == 1
  }
}

// Where the first of the spans starts and the last ends, leaving out those that are empty.
inline fn columns_of(spans: Spans) -> (Int, Int) {
  claim 0 <= result.0 and (result.1 == 0 or any k in 0..lanes { result.1 == spans.ends[k] })
  claim every k in 0..lanes {
    if spans.starts[k] < spans.ends[k] { result.0 <= spans.starts[k] and spans.ends[k] <= result.1 }
  }

  var left = u32.max_value(), right: u32 = 0
  for k in 0..lanes {
    invariant every done in 0..k {
      spans.starts[done] >= spans.ends[done] or left <= spans.starts[done]
    }

    left =
      min(left, if spans.starts[k] < spans.ends[k] { spans.starts[k] } else { u32.max_value() })
  }

  for k in 0..lanes {
    invariant every done in 0..k {
      spans.starts[done] >= spans.ends[done] or spans.ends[done] <= right
    }

    invariant right == 0 or any done in 0..k { right == spans.ends[done] }

    right = max(right, if spans.starts[k] < spans.ends[k] { spans.ends[k] } else { 0 })
  }

  (Int(left), Int(right))
}

// The smallest area that holds both.
pub fn join(first: Area?, second: Area?) -> Area? {
  proved require is_within(first, max_column, max_column), is_within(second, max_column, max_column)

  a = first else return second
  b = second else return first
  (x, y) = (min(a.x, b.x), min(a.y, b.y))
  Area {
    x,
    y,
    width: max(a.x + a.width, b.x + b.width) - x,
    height: max(a.y + a.height, b.y + b.height) - y,
  }
}

// On one side of this span the row is a plain copy of the book before the turn, and on the other
// it's a plain copy of the next page. So even when it's empty, it matters where it is.
inline fn busy(sheet: Sheet, band: Band) -> Spans {
  claim if band.is_in(2 * sheet.width) { result.are_in(2 * sheet.width) }

  axis = bounds(k => if sheet.corner.is_right { band.flat.ends[k] } else { band.flat.starts[k] })
  grown(
    grown(grown(Spans { starts: axis, ends: axis }, band.flap_shadow), band.curled),
    band.roll_shadow,
  )
}

inline fn grown(spans: Spans, by: Spans) -> Spans {
  claim every k in 0..lanes {
    if by.starts[k] < by.ends[k] {
      result.starts[k] == min(spans.starts[k], by.starts[k])
        and result.ends[k] == max(spans.ends[k], by.ends[k])
    } else {
      result.starts[k] == spans.starts[k] and result.ends[k] == spans.ends[k]
    }
  }

  Spans {
    starts: bounds(k => if by.starts[k] < by.ends[k] {
      min(spans.starts[k], by.starts[k])
    } else {
      spans.starts[k]
    }),
    ends: bounds(k => if by.starts[k] < by.ends[k] {
      max(spans.ends[k], by.ends[k])
    } else {
      spans.ends[k]
    }),
  }
}
