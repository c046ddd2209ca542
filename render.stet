// Paints the open book into a frame, which is two pages wide.

import arrays
import parallel
import ./change { Area, Before }
import ./flap
import ./fold { Fold }
import ./paint
import ./picture { Picture }
import ./ramp { Ramp, Span }
import ./roll
import ./row { Row }
import ./shadow
import ./strip { Strip }
import ./tile

// The four pictures that a turn shows. `front` and `back` are the two sides of the turning sheet.
pub data Pages { facing: read Picture, front: read Picture, back: read Picture, next: read Picture }

// The rows that one core paints at a time. Neighboring rows read much the same paper, so they share
// a cache.
const band_height = 32

// Whether `frame` is exactly the two pictures, side by side.
pub spec fn shows(frame: [u32], left: Picture, right: Picture) -> Bool {
  every y in 0..left.height { row_shows(frame, left, right, y) }
}

spec fn row_shows(frame: [u32], left: Picture, right: Picture, y: Int) -> Bool {
  width = left.width
  every x in 0..width {
    frame.get(2 * (y * width) + x) == left.pixels.get(y * width + x)
      and frame.get(2 * (y * width) + width + x) == right.pixels.get(y * width + x)
  }
}

pub fn paint_at_rest(edit frame: [u32], left: Picture, right: Picture) {
  require right.width == left.width, right.height == left.height
  require frame.size == 2 * left.pixels.size

  claim shows(frame, left, right)

  width = left.width
  for y in 0..left.height {
    invariant every done in 0..y { row_shows(frame, left, right, done) }

    start = 2 * (y * width)
    frame[start..start + width].copy_from(left.row(y))
    frame[start + width..start + 2 * width].copy_from(right.row(y))
  }
}

// Paints what differs from `before`, and returns an area that holds all of it.
pub fn paint_folded(edit frame: [u32], pages: Pages, fold: Fold, before: Before) -> Area? {
  require frame.size == 2 * (fold.sheet.width * fold.sheet.height)

  (width, height) = (2 * fold.sheet.width, fold.sheet.height)
  bounds =
    List.filled_by(height.ceil_div(band_height) + 1, i => min(i * band_height, height) * width)
  areas = parallel.map_parts(edit frame, bounds, (number, edit band) => {
    var area: Area? = none
    for i in 0..band.size.ceil_div(tile.side * width) {
      edit strip = band.chunk_up_to(i, tile.side * width)
      painted = paint_strip(edit strip, pages, fold, before, number * band_height + i * tile.side)
      area = change.join(area, painted)
    }

    area
  })

  var changed: Area? = none
  for area in areas { changed = change.join(changed, area) }
  changed
}

// Paints up to four rows, from the bottom layer up, and skips what the flap is sure to hide. The
// flap's tiles can spill over the axis, so what's beyond that is painted after them.
fn paint_strip(edit out: [u32], pages: Pages, fold: Fold, before: Before, top: Int) -> Area? {
  (sheet, width) = (fold.sheet, 2 * fold.sheet.width)
  rows = arrays.map([0, 1, 2, 3], i => Row.of(fold, min(top + i, sheet.height - 1)))
  strip = Strip.of(fold, rows)

  var area: Area? = none, stale = strip.reversed
  for i in 0..out.size / width {
    changed = change.columns(before, sheet, rows[i], top + i)
    area = change.join(area, change.in_row(changed, top + i))
    stale = stale.join(changed)
  }

  for i in 0..out.size / width {
    paint_flat(edit out.chunk(i, width), pages, fold, rows[i], top + i, stale, strip.hidden)
  }

  flap.paint(edit out, strip.hidden, strip.flap, pages.back)
  for tiles in strip.reversed.around(strip.hidden) {
    flap.paint_edge(edit out, tiles, strip.flap, pages.back)
  }

  for i in 0..out.size / width {
    paint_revealed(edit out.chunk(i, width), pages, fold, rows[i], top + i, stale)
  }

  next = pages.next.pixels[top * sheet.width..][..out.size / 2]
  roll.paint(edit out, strip, fold, pages.front, pages.back, next)
  area
}

// Only the copies need to be cut to `stale`, since it holds every other span.
fn paint_flat(
  edit out: [u32],
  pages: Pages,
  fold: Fold,
  row: Row,
  y: Int,
  stale: Span,
  hidden: Span,
) {
  sheet = fold.sheet
  for span in row.flat.within(stale).around(hidden) {
    copy_page(edit out, span, pages.facing.row(y), sheet.width - sheet.left_edge())
    copy_page(edit out, span, pages.front.row(y), sheet.left_edge())
  }

  for span in row.flap_shadow.around(hidden) {
    paint.shade(
      edit out,
      span,
      shadow.of_flap(fold),
      row.flap,
      Ramp { start: 0, step: 0 },
      pages.front,
    )
  }
}

fn paint_revealed(edit out: [u32], pages: Pages, fold: Fold, row: Row, y: Int, stale: Span) {
  copy_page(edit out, row.revealed.within(stale), pages.next.row(y), fold.sheet.left_edge())

  past_roll = Ramp { ..row.depth, start: row.depth.start - fold.radius }
  paint.shade(edit out, row.roll_shadow, shadow.of_roll(fold), row.rim, past_roll, pages.front)
}

// Copies the part of `span` that's on a page, given a row of that page and the column of its edge.
fn copy_page(edit out: [u32], span: Span, page_row: [u32], left_edge: Int) {
  Span { start, end } = span.within(Span { start: left_edge, end: left_edge + page_row.size })
  out[start..end].copy_from(page_row[start - left_edge..end - left_edge])
}
