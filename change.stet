// Works out which pixels can differ from one frame to the next.

import ./fold { Fold }
import ./ramp { Span }
import ./row { Row }
import ./sheet { Sheet }

// A rectangle of the frame, in pixels.
pub data Area { x: Int, y: Int, width: Int, height: Int }

// What a frame holds before it's painted: the same two pages at rest, another fold of the same
// sheet, or anything else.
pub type Before = at_rest | folded(Fold) | unrelated

// The columns of a row that have to be painted again.
pub fn columns(before: Before, sheet: Sheet, row: Row, y: Int) -> Span {
  match before {
    :at_rest => busy(sheet, row).hull(outer_edge(sheet))
    :folded(earlier) => busy(sheet, row).hull(busy(sheet, Row.of(earlier, y)))
    :unrelated => Span { start: 0, end: 2 * sheet.width }
  }
}

// The area in which a fold differs from the book at rest.
pub fn area_of(fold: Fold) -> Area? {
  var area: Area? = none
  for y in 0..fold.sheet.height {
    area = join(area, in_row(columns(:at_rest, fold.sheet, Row.of(fold, y), y), y))
  }

  area
}

pub fn in_row(span: Span, y: Int) -> Area? {
  if span.is_empty() {
    none
  } else {
    Area { x: span.start, y, width: span.end - span.start, height: 1 }
  }
}

// The smallest area that holds both.
pub fn join(first: Area?, second: Area?) -> Area? {
  a = first else return second
  b = second else return first
  (x, y) = (min(a.x, b.x), min(a.y, b.y))
  Area {
    x,
    y,
    width: max(a.x + a.width, b.x + b.width) - x,
    height: max(a.y + a.height, b.y + b.height) - y,
  }
}

// On one side of this span the row is a plain copy of the book before the turn, and on the other
// it's a plain copy of the next page. So even when it's empty, it matters where it is.
fn busy(sheet: Sheet, row: Row) -> Span {
  axis = if sheet.corner.is_right { row.flat.end } else { row.flat.start }
  var span = Span { start: axis, end: axis }
  for painted in [row.flap_shadow, row.reversed, row.curled, row.roll_shadow] {
    if not painted.is_empty() { span = span.hull(painted) }
  }

  span
}

fn outer_edge(sheet: Sheet) -> Span {
  x = if sheet.corner.is_right { 2 * sheet.width } else { 0 }
  Span { start: x, end: x }
}
