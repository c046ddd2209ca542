// Paints the open book into a frame, which is two pages wide.

import parallel
import ./change { Area, Before }
import ./fold { Fold, one }
import ./paint
import ./picture { Picture }
import ./ramp { Ramp, Span }
import ./row { Row }
import ./shadow

// The four pictures that a turn shows. `front` and `back` are the two sides of the turning sheet.
pub data Pages { facing: read Picture, front: read Picture, back: read Picture, next: read Picture }

// The rows that one core paints at a time. Neighboring rows read much the same paper, so they share
// a cache.
const band_height = 32

// Whether `frame` is exactly the two pictures, side by side.
pub spec fn shows(frame: [u32], left: Picture, right: Picture) -> Bool {
  every y in 0..left.height { row_shows(frame, left, right, y) }
}

spec fn row_shows(frame: [u32], left: Picture, right: Picture, y: Int) -> Bool {
  width = left.width
  every x in 0..width {
    frame.get(2 * (y * width) + x) == left.pixels.get(y * width + x)
      and frame.get(2 * (y * width) + width + x) == right.pixels.get(y * width + x)
  }
}

pub fn paint_at_rest(edit frame: [u32], left: Picture, right: Picture) {
  require right.width == left.width, right.height == left.height
  require frame.size == 2 * left.pixels.size

  claim shows(frame, left, right)

  width = left.width
  for y in 0..left.height {
    invariant every done in 0..y { row_shows(frame, left, right, done) }

    start = 2 * (y * width)
    frame[start..start + width].copy_from(left.row(y))
    frame[start + width..start + 2 * width].copy_from(right.row(y))
  }
}

// Paints what differs from `before`, and returns an area that holds all of it.
pub fn paint_folded(edit frame: [u32], pages: Pages, fold: Fold, before: Before) -> Area? {
  require frame.size == 2 * (fold.sheet.width * fold.sheet.height)

  (width, height) = (2 * fold.sheet.width, fold.sheet.height)
  bounds =
    List.filled_by(height.ceil_div(band_height) + 1, i => min(i * band_height, height) * width)
  areas = parallel.map_parts(edit frame, bounds, (number, edit band) => {
    var area: Area? = none
    for i in 0..band.size / width {
      y = number * band_height + i
      row = Row.of(fold, y)
      stale = change.columns(before, fold.sheet, row, y)
      paint_row(edit band.chunk(i, width), pages, fold, row, y, stale)
      area = change.join(area, change.in_row(stale, y))
    }

    area
  })

  var changed: Area? = none
  for area in areas { changed = change.join(changed, area) }
  changed
}

// Paints from the bottom layer up, and skips what the flap is sure to hide. Only the copies need to
// be cut to `stale`, since it holds every other span.
fn paint_row(edit out: [u32], pages: Pages, fold: Fold, row: Row, y: Int, stale: Span) {
  sheet = fold.sheet
  hidden = row.flap.on_page(sheet, -one / 2, row.reversed)

  for span in row.flat.within(stale).around(hidden) {
    copy_page(edit out, span, pages.facing.row(y), sheet.width - sheet.left_edge())
    copy_page(edit out, span, pages.front.row(y), sheet.left_edge())
  }

  for span in [row.curled, row.revealed.within(stale)] {
    copy_page(edit out, span, pages.next.row(y), sheet.left_edge())
  }

  for span in row.flap_shadow.around(hidden) {
    paint.shade(
      edit out,
      span,
      shadow.of_flap(fold),
      row.flap,
      Ramp { start: 0, step: 0 },
      pages.front,
    )
  }

  past_roll = Ramp { ..row.depth, start: row.depth.start - fold.radius }
  paint.shade(edit out, row.roll_shadow, shadow.of_roll(fold), row.rim, past_roll, pages.front)
  paint.curl(edit out, row, fold, pages.front, pages.back)
  paint.flap(edit out, hidden, row.flap, pages.back)
  for span in row.reversed.around(hidden) { paint.flap_edge(edit out, span, row.flap, pages.back) }
}

// Copies the part of `span` that's on a page, given a row of that page and the column of its edge.
fn copy_page(edit out: [u32], span: Span, page_row: [u32], left_edge: Int) {
  Span { start, end } = span.within(Span { start: left_edge, end: left_edge + page_row.size })
  out[start..end].copy_from(page_row[start - left_edge..end - left_edge])
}
