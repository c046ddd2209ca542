// Works out which pixels can differ from one frame to the next.

import masks
import ./band { Band, Spans, bounds }
import ./fold { Fold }
import ./lanes { lanes }
import ./sheet { Sheet }

// A rectangle of the frame, in pixels.
pub data Area { x: Int, y: Int, width: Int, height: Int }

// What a frame holds before it's painted: the same two pages at rest, another fold of the same
// sheet, or anything else.
pub type Before = at_rest | folded(Fold) | unrelated

// The columns of each of a band's rows that have to be painted again.
pub inline fn columns(before: Before, sheet: Sheet, band: Band, top: Int) -> Spans {
  (near, far) = if sheet.corner.is_right { (2 * sheet.width, 0) } else { (0, 2 * sheet.width) }
  earlier = match before {
    :at_rest => reaching(near, near)
    :folded(fold) => busy(sheet, Band.of(fold, top))
    :unrelated => reaching(near, far)
  }

  now = busy(sheet, band)
  Spans {
    starts: bounds(k => min(now.starts[k], earlier.starts[k])),
    ends: bounds(k => max(now.ends[k], earlier.ends[k])),
  }
}

inline fn reaching(a: Int, b: Int) -> Spans {
  Spans { starts: bounds(_ => u32(min(a, b))), ends: bounds(_ => u32(max(a, b))) }
}

// The area in which a fold differs from the book at rest.
pub simd fn area_of(fold: Fold) -> Area? {
  var area: Area? = none
  for top in 0..fold.sheet.height by lanes {
    stale = columns(:at_rest, fold.sheet, Band.of(fold, top), top)
    area = join(area, in_band(stale, fold.sheet, top))
  }

  area
}

pub inline fn in_band(spans: Spans, sheet: Sheet, top: Int) -> Area? {
  rows = masks.bitmask_x16(k => spans.starts[k] < spans.ends[k])
  if rows == 0 { return none }

  var left = u32.max_value(), right: u32 = 0
  for k in 0..lanes {
    left =
      min(left, if spans.starts[k] < spans.ends[k] { spans.starts[k] } else { u32.max_value() })
  }

  for k in 0..lanes {
    right = max(right, if spans.starts[k] < spans.ends[k] { spans.ends[k] } else { 0 })
  }

  (y, bottom) = (top + rows.trailing_zeros(), min(top + rows.bit_width(), sheet.height))
  Area { x: left, y, width: right - left, height: bottom - y }
}

// The smallest area that holds both.
pub fn join(first: Area?, second: Area?) -> Area? {
  a = first else return second
  b = second else return first
  (x, y) = (min(a.x, b.x), min(a.y, b.y))
  Area {
    x,
    y,
    width: max(a.x + a.width, b.x + b.width) - x,
    height: max(a.y + a.height, b.y + b.height) - y,
  }
}

// On one side of this span the row is a plain copy of the book before the turn, and on the other
// it's a plain copy of the next page. So even when it's empty, it matters where it is.
inline fn busy(sheet: Sheet, band: Band) -> Spans {
  axis = bounds(k => if sheet.corner.is_right { band.flat.ends[k] } else { band.flat.starts[k] })
  grown(
    grown(grown(Spans { starts: axis, ends: axis }, band.flap_shadow), band.curled),
    band.roll_shadow,
  )
}

inline fn grown(spans: Spans, by: Spans) -> Spans {
  Spans {
    starts: bounds(k => if by.starts[k] < by.ends[k] {
      min(spans.starts[k], by.starts[k])
    } else {
      spans.starts[k]
    }),
    ends: bounds(k => if by.starts[k] < by.ends[k] {
      max(spans.ends[k], by.ends[k])
    } else {
      spans.ends[k]
    }),
  }
}
