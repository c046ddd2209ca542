// Paints the open book into a frame, which is two pages wide.

import arrays
import parallel
import ./change { Area, Before }
import ./flap
import ./fold { Fold }
import ./picture { Picture }
import ./ramp { Span }
import ./roll
import ./row { Row }
import ./shade
import ./shadow
import ./strip { Strip }
import ./tile

// The four pictures that a turn shows. `front` and `back` are the two sides of the turning sheet.
pub data Pages { facing: read Picture, front: read Picture, back: read Picture, next: read Picture }

// The rows that one core paints at a time. Neighboring rows read much the same paper, so they share
// a cache.
const band_height = 32

// Whether `frame` is exactly the two pictures, side by side.
pub spec fn shows(frame: [u32], left: Picture, right: Picture) -> Bool {
  every y in 0..left.height { row_shows(frame, left, right, y) }
}

spec fn row_shows(frame: [u32], left: Picture, right: Picture, y: Int) -> Bool {
  width = left.width
  every x in 0..width {
    frame.get(2 * (y * width) + x) == left.pixels.get(y * width + x)
      and frame.get(2 * (y * width) + width + x) == right.pixels.get(y * width + x)
  }
}

pub fn paint_at_rest(edit frame: [u32], left: Picture, right: Picture) {
  require right.width == left.width, right.height == left.height
  require frame.size == 2 * left.pixels.size

  claim shows(frame, left, right)

  width = left.width
  for y in 0..left.height {
    invariant every done in 0..y { row_shows(frame, left, right, done) }

    start = 2 * (y * width)
    frame[start..start + width].copy_from(left.row(y))
    frame[start + width..start + 2 * width].copy_from(right.row(y))
  }
}

// Paints what differs from `before`, and returns an area that holds all of it.
pub fn paint_folded(edit frame: [u32], pages: Pages, fold: Fold, before: Before) -> Area? {
  require frame.size == 2 * (fold.sheet.width * fold.sheet.height)

  (width, height) = (2 * fold.sheet.width, fold.sheet.height)
  bounds =
    List.filled_by(height.ceil_div(band_height) + 1, i => min(i * band_height, height) * width)
  areas = parallel.map_parts(edit frame, bounds, (number, edit band) => {
    var area: Area? = none
    for i in 0..band.size.ceil_div(tile.side * width) {
      edit strip = band.chunk_up_to(i, tile.side * width)
      painted = paint_strip(edit strip, pages, fold, before, number * band_height + i * tile.side)
      area = change.join(area, painted)
    }

    area
  })

  var changed: Area? = none
  for area in areas { changed = change.join(changed, area) }
  changed
}

// Paints up to four rows, from the bottom layer up, and skips what the flap is sure to hide. The
// flap's tiles can spill over the axis, so what's beyond that is painted after them.
fn paint_strip(edit out: [u32], pages: Pages, fold: Fold, before: Before, top: Int) -> Area? {
  (sheet, width) = (fold.sheet, 2 * fold.sheet.width)
  rows = arrays.map([0, 1, 2, 3], i => Row.of(fold, min(top + i, sheet.height - 1)))
  strip = Strip.of(fold, rows)

  var area: Area? = none, stale = strip.flap_shadow
  count = out.size / width
  for i in 0..count {
    changed = change.columns(before, sheet, rows[i], top + i)
    area = change.join(area, change.in_row(changed, top + i))
    stale = stale.join(changed)
  }

  (left, right) = if sheet.corner.is_right {
    (pages.facing, pages.front)
  } else {
    (pages.front, pages.facing)
  }

  for i in 0..count {
    for span in rows[i].flat.within(stale).around(strip.flap_shadow) {
      copy_page(edit out.chunk(i, width), span, left.row(top + i), 0)
      copy_page(edit out.chunk(i, width), span, right.row(top + i), sheet.width)
    }
  }

  for tiles in strip.flap_shadow.around(strip.hidden) {
    shade.under_flap(
      edit out,
      tiles,
      strip,
      shadow.of_flap(fold),
      pages.front,
      left.rows(top, count),
      right.rows(top, count),
    )
  }

  flap.paint(edit out, strip.hidden, strip.flap, pages.back)
  for tiles in strip.reversed.around(strip.hidden) {
    flap.paint_edge(edit out, tiles, strip.flap, pages.back)
  }

  for i in 0..count {
    for span in rows[i].revealed.within(stale).around(strip.roll_shadow) {
      copy_page(edit out.chunk(i, width), span, pages.next.row(top + i), sheet.left_edge())
    }
  }

  next = pages.next.rows(top, count)
  shade.past_roll(edit out, strip, fold, pages.front, next)
  roll.paint(edit out, strip, fold, pages.front, pages.back, next)
  area
}

// Copies the part of `span` that's on a page, given a row of that page and the column of its edge.
fn copy_page(edit out: [u32], span: Span, page_row: [u32], left_edge: Int) {
  Span { start, end } = span.within(Span { start: left_edge, end: left_edge + page_row.size })
  out[start..end].copy_from(page_row[start - left_edge..end - left_edge])
}
