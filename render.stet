// Paints the open book into a frame, which is two pages wide.

import parallel
import ./band { Band, Spans, can_be_tiled }
import ./change { Area, Before }
import ./flap
import ./fold { Fold }
import ./lanes { all, lanes }
import ./picture { Picture }
import ./ramp { Span }
import ./roll
import ./shade { Spread }
import ./sheet { Sheet }
import ./strip { First, Strip, in_any, suits_its_fold }
import ./tile

// The four pictures that a turn shows. `front` and `back` are the two sides of the turning sheet.
pub data Pages { facing: read Picture, front: read Picture, back: read Picture, next: read Picture }

pub spec fn Pages.fit(self, sheet: Sheet) -> Bool {
  sheet.fits(@facing) and sheet.fits(@front) and sheet.fits(@back) and sheet.fits(@next)
}

// Whether `frame` is exactly the two pictures, side by side.
pub spec fn shows(frame: [u32], left: Picture, right: Picture) -> Bool {
  every y in 0..left.height { row_shows(frame, left, right, y) }
}

spec fn row_shows(frame: [u32], left: Picture, right: Picture, y: Int) -> Bool {
  width = left.width
  every x in 0..width {
    frame.get(2 * (y * width) + x) == left.pixels.get(y * width + x)
      and frame.get(2 * (y * width) + width + x) == right.pixels.get(y * width + x)
  }
}

pub fn paint_at_rest(edit frame: [u32], left: Picture, right: Picture) {
  require right.width == left.width, right.height == left.height
  require frame.size == 2 * left.pixels.size

  claim shows(frame, left, right)

  width = left.width
  parallel.each_index(left.height, y => {
    // The passes run on every core, but the proof can take them in order.
    invariant every done in 0..y { row_shows(frame, left, right, done) }

    edit row = frame.chunk(y, 2 * width)
    row[..width].copy_from(left.row(y))
    row[width..].copy_from(right.row(y))
  })
}

// Paints what differs from `before`, and returns an area that holds all of it.
pub fn paint_folded(edit frame: [u32], pages: Pages, fold: Fold, before: Before) -> Area? {
  require frame.size == 2 * (fold.sheet.width * fold.sheet.height)
  proved require pages.fit(fold.sheet), before.suits(fold.sheet)

  claim change.is_in(result, fold.sheet)
  claim never panics

  (first, end) = stale_bands(fold, before)
  if first == end { return none }

  band_size = lanes * 2 * fold.sheet.width
  edit stale = frame[first * band_size..]
  var areas = List<Area?>.filled(end - first, none)
  parallel.each_index(areas.size, i => {
    invariant every area in areas { change.is_in(area, fold.sheet) }

    areas[i] =
      paint_band(edit stale.chunk_up_to(i, band_size), pages, fold, before, (first + i) * lanes)
  })

  var changed: Area? = none
  for area in areas {
    invariant change.is_in(changed, fold.sheet)

    changed = change.join(changed, area)
  }

  changed
}

// The bands from the first that has changed to the last. The cores share the work out by count, so
// bands with nothing to paint would leave some of them idle.
simd fn stale_bands(fold: Fold, before: Before) -> (Int, Int) {
  proved require before.suits(fold.sheet)

  claim 0 <= result.0 <= result.1 <= fold.sheet.height.ceil_div(lanes)
  claim never panics

  var first = 0, end = fold.sheet.height.ceil_div(lanes)
  while first < end {
    top = (if fold.sheet.corner.is_bottom { first } else { end - 1 }) * lanes
    stale = change.columns(before, fold.sheet, Band.of(fold, top), top)
    if not all(k => stale.starts[k] >= stale.ends[k]) { break }
    if fold.sheet.corner.is_bottom { first += 1 } else { end -= 1 }
  }

  (first, end)
}

simd fn paint_band(edit out: [u32], pages: Pages, fold: Fold, before: Before, top: Int) -> Area? {
  proved require pages.fit(fold.sheet), before.suits(fold.sheet)
  proved require 0 <= top < fold.sheet.height
  proved require out.size == min(lanes, fold.sheet.height - top) * (2 * fold.sheet.width)

  claim change.is_in(result, fold.sheet)
  claim never panics

  band = Band.of(fold, top)
  stale = change.columns(before, fold.sheet, band, top)
  strip_size = tile.side * 2 * fold.sheet.width
  for i in 0..min(lanes, fold.sheet.height - top).ceil_div(tile.side) {
    paint_strip(edit out.chunk_up_to(i, strip_size), pages, fold, band, stale, top, i * tile.side)
  }

  change.in_band(stale, fold.sheet, top)
}

// Paints up to four rows, from the bottom layer up, and skips what the flap is sure to hide. The
// flap's tiles can spill over the axis, so what's beyond that is painted after them.
fn paint_strip(
  edit out: [u32],
  pages: Pages,
  fold: Fold,
  band: Band,
  changed: Spans,
  band_top: Int,
  first: First,
) {
  proved require band.is_of(fold, band_top), pages.fit(fold.sheet)
  proved require 0 <= band_top < fold.sheet.height - first
  proved require out.size
    == min(tile.side, fold.sheet.height - band_top - first) * (2 * fold.sheet.width)

  claim never panics

  (sheet, width) = (fold.sheet, 2 * fold.sheet.width)
  (top, count) = (band_top + first, min(tile.side, sheet.height - band_top - first))
  proof can_be_tiled(band, fold, band_top, first)
  proof suits_its_fold(band, fold, band_top, first)
  strip = Strip.of(band, first)
  stale = in_any(changed, first).join(strip.flap_shadow)
  (left, right) = if sheet.corner.is_right {
    (pages.facing, pages.front)
  } else {
    (pages.front, pages.facing)
  }

  for span in in_any(band.flat, first).within(stale).around(strip.flap_shadow) {
    if span.is_empty() { continue }
    for i in 0..count {
      copy_page(edit out.chunk(i, width), span, left.row(top + i), 0)
      copy_page(edit out.chunk(i, width), span, right.row(top + i), sheet.width)
    }
  }

  for tiles in strip.flap_shadow.around(strip.hidden) {
    if tiles.is_empty() { continue }
    shade.under_flap(edit out, tiles, strip, fold, Spread {
      left: left.rows(top, count),
      right: right.rows(top, count),
    })
  }

  flap.paint(edit out, strip.hidden, strip.flap, sheet, pages.back)
  for tiles in strip.reversed.around(strip.hidden) {
    flap.paint_edge(edit out, tiles, strip.flap, sheet, pages.back)
  }

  for span in in_any(band.revealed, first).within(stale).around(strip.roll_shadow) {
    if span.is_empty() { continue }
    for i in 0..count {
      revealed = span.within(band.revealed.row(first + i))
      copy_page(edit out.chunk(i, width), revealed, pages.next.row(top + i), sheet.left_edge())
    }
  }

  next = pages.next.rows(top, count)
  shade.past_roll(edit out, strip, fold, next)
  if not strip.curled.is_empty() {
    roll.paint(edit out, strip, fold, pages.front, pages.back, next)
  }
}

// Copies the part of `span` that's on a page, given a row of that page and the column of its edge.
fn copy_page(edit out: [u32], span: Span, page_row: [u32], left_edge: Int) {
  proved require 0 <= left_edge, left_edge + page_row.size <= out.size <= ramp.max_column

  claim never panics

  Span { start, end } = span.within(Span { start: left_edge, end: left_edge + page_row.size })
  out[start..end].copy_from(page_row[start - left_edge..end - left_edge])
}
