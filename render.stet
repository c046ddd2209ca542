// Paints the open book into a frame, which is two pages wide.

part proofs/render

import parallel
import ./band { Band, Spans, can_be_tiled }
import ./change { Area, Before }
import ./flap
import ./fold { Fold }
import ./lanes { all, lanes }
import ./picture { Picture }
import ./ramp { Span }
import ./roll
import ./shade { OpenRows }
import ./sheet { Sheet }
import ./strip { First, Strip, in_any, suits_its_fold }
import ./tile

// The four pictures that a turn shows. `front` and `back` are the two sides of the turning sheet.
pub data Pages { facing: read Picture, front: read Picture, back: read Picture, next: read Picture }

pub spec fn Pages.fit(self, sheet: Sheet) -> Bool {
  sheet.fits(@facing) and sheet.fits(@front) and sheet.fits(@back) and sheet.fits(@next)
}

// Whether `frame` is exactly the two pictures, side by side.
pub spec fn shows(frame: [u32], left: Picture, right: Picture) -> Bool {
  every y in 0..left.height { row_shows(frame, left, right, y) }
}

spec fn row_shows(frame: [u32], left: Picture, right: Picture, y: Int) -> Bool {
  width = left.width
  every x in 0..width {
    frame.get(2 * (y * width) + x) == left.pixels.get(y * width + x)
      and frame.get(2 * (y * width) + width + x) == right.pixels.get(y * width + x)
  }
}

// Whether `frame` is the two pictures, outside an outdated area and the tiles that a fold has
// lifted or shaded.
pub spec fn shows_around(
  frame: [u32],
  left: Picture,
  right: Picture,
  fold: Fold?,
  outdated: Area?,
) -> Bool {
  width = 2 * left.width
  every at in 0..frame.size {
    change.has_pixel(outdated, at % width, at / width)
      or (fold is some(folded) and change.is_stale(folded, :at_rest, at % width, at / width))
      or frame[at] == pixel_at_rest(left, right, at % width, at / width)
  }
}

// Whether two frames are the same outside an area.
pub spec fn differ_only_in(now: [u32], was: [u32], width: tile.Width, area: Area?) -> Bool {
  now.size == was.size and every at in 0..now.size {
    now[at] == was[at] or change.has_pixel(area, at % width, at / width)
  }
}

pub fn paint_at_rest(edit frame: [u32], left: Picture, right: Picture) {
  require right.width == left.width, right.height == left.height
  require frame.size == 2 * left.pixels.size

  claim shows(frame, left, right)

  width = left.width
  parallel.each_index(left.height, y => {
    // The passes run on every core, but the proof can take them in order.
    invariant every done in 0..y { row_shows(frame, left, right, done) }

    edit row = frame.chunk(y, 2 * width)
    row[..width].copy_from(left.row(y))
    row[width..].copy_from(right.row(y))
  })
}

// Paints what differs from `before`, and returns an area that holds all of it.
pub fn paint_folded(edit frame: [u32], pages: Pages, fold: Fold, before: Before) -> Area? {
  require frame.size == 2 * (fold.sheet.width * fold.sheet.height)
  proved require pages.fit(fold.sheet), before.suits(fold.sheet)

  claim change.is_in(result, fold.sheet)
  claim is_updated(frame, old frame, pages, fold, before, 0, frame.size)
  claim change.covers(result, fold, before, 0, fold.sheet.height)
  claim never panics

  (first, end) = stale_bands(fold, before)
  if first == end { return none }

  band_size = lanes * 2 * fold.sheet.width
  edit bands = frame[first * band_size..]
  var areas = List<Area?>.filled(end - first, none)
  parallel.each_index(areas.size, i => {
    invariant is_updated(
      bands,
      (old frame)[first * band_size..],
      pages,
      fold,
      before,
      first * band_size,
      i * band_size,
    )
    invariant every done in 0..i {
      change.covers(
        areas[done],
        fold,
        before,
        (first + done) * lanes,
        (first + done) * lanes + lanes,
      )
    }

    invariant every area in areas { change.is_in(area, fold.sheet) }

    areas[i] =
      paint_band(edit bands.chunk_up_to(i, band_size), pages, fold, before, (first + i) * lanes)
  })

  prove every at in 0..frame.size {
    is_update(frame[at], (old frame)[at], pages, fold, before, at)
  } by {
    if first * band_size <= at < end * band_size {
      prove is_update(
        frame[first * band_size..][at - first * band_size],
        (old frame)[first * band_size..][at - first * band_size],
        pages,
        fold,
        before,
        at,
      )
    } else {
      other_bands_are_fresh(frame[at], pages, fold, before, first * lanes, end * lanes, at)
    }
  }

  var changed: Area? = none
  for i, area in areas {
    invariant change.covers(changed, fold, before, 0, (first + i) * lanes)
    invariant change.is_in(changed, fold.sheet)

    changed = change.join(changed, area)
  }

  changed
}

// Paints an area of a fold afresh, and writes nothing outside it. Painting can't be cut off at a
// column, so each band is painted aside and then copied in.
pub fn repaint_folded(edit frame: [u32], pages: Pages, fold: Fold, area: Area) {
  require frame.size == 2 * (fold.sheet.width * fold.sheet.height)
  proved require pages.fit(fold.sheet), change.is_in(area, fold.sheet)

  claim is_repainted(frame, old frame, pages, fold, area, 0, frame.size)
  claim never panics

  band_size = lanes * 2 * fold.sheet.width
  parallel.each_index(fold.sheet.height.ceil_div(lanes), i => {
    repaint_band(edit frame.chunk_up_to(i, band_size), pages, fold, area, i * lanes)
  })
}

fn repaint_band(edit out: [u32], pages: Pages, fold: Fold, area: Area, top: Int) {
  proved require pages.fit(fold.sheet), change.is_in(area, fold.sheet), change.is_band(fold, top)
  proved require out.size == min(lanes, fold.sheet.height - top) * (2 * fold.sheet.width)

  claim is_repainted(out, old out, pages, fold, area, top * (2 * fold.sheet.width), out.size)
  claim never panics

  width = 2 * fold.sheet.width
  (first, end) = (max(area.y - top, 0), min(area.y + area.height - top, lanes))
  if first >= end { return }

  var fresh = List.filled(out.size, u32(0))
  spec blank = fresh
  _ = paint_band(edit fresh, pages, fold, :unrelated, top)
  for i in first..end {
    copy_span(edit out.chunk(i, width), area.across(), fresh.chunk(i, width), 0)
  }

  proof band_is_repainted(out, old out, fresh, blank, pages, fold, area, top)
}

// The bands from the first that has changed to the last. The cores share the work out by count, so
// bands with nothing to paint would leave some of them idle.
simd fn stale_bands(fold: Fold, before: Before) -> (Int, Int) {
  proved require before.suits(fold.sheet)

  claim 0 <= result.0 <= result.1 <= fold.sheet.height.ceil_div(lanes)
  claim change.covers(none, fold, before, 0, result.0 * lanes)
  claim change.covers(none, fold, before, result.1 * lanes, fold.sheet.height)
  claim never panics

  var first = 0, end = fold.sheet.height.ceil_div(lanes)
  while first < end {
    top = (if fold.sheet.corner.is_bottom { first } else { end - 1 }) * lanes
    stale = change.columns(before, fold.sheet, Band.of(fold, top), top)
    proof change.band_is_covered(fold, before, top)
    if not all(k => stale.starts[k] >= stale.ends[k]) { break }
    if fold.sheet.corner.is_bottom { first += 1 } else { end -= 1 }
  }

  (first, end)
}

simd fn paint_band(edit out: [u32], pages: Pages, fold: Fold, before: Before, top: Int) -> Area? {
  proved require pages.fit(fold.sheet), before.suits(fold.sheet)
  proved require change.is_band(fold, top)
  proved require out.size == min(lanes, fold.sheet.height - top) * (2 * fold.sheet.width)

  claim change.is_in(result, fold.sheet)
  claim is_updated(out, old out, pages, fold, before, top * (2 * fold.sheet.width), out.size)
  claim change.covers(result, fold, before, top, top + lanes)
  claim never panics

  band = Band.of(fold, top)
  stale = change.columns(before, fold.sheet, band, top)
  strip_size = tile.side * 2 * fold.sheet.width
  for i in 0..min(lanes, fold.sheet.height - top).ceil_div(tile.side) {
    paint_strip(
      edit out.chunk_up_to(i, strip_size),
      pages,
      fold,
      band,
      stale,
      top,
      i * tile.side,
      proof_only(before),
    )
  }

  proof change.band_is_covered(fold, before, top)
  change.in_band(stale, fold.sheet, top)
}

// Paints up to four rows of a band. `stale` has the columns to paint in each of the band's rows.
fn paint_strip(
  edit out: [u32],
  pages: Pages,
  fold: Fold,
  band: Band,
  stale: Spans,
  band_top: Int,
  first: First,
  before: ProofOnly<Before>,
) {
  proved require pages.fit(fold.sheet), before.suits(fold.sheet), change.is_band(fold, band_top)
  proved require identical(band, Band.of(fold, band_top))
  proved require identical(stale, change.band_columns(fold, before, band_top))
  proved require first % tile.side == 0, is_strip(out, fold.sheet, band_top + first)

  claim is_updated(
    out,
    old out,
    pages,
    fold,
    before,
    (band_top + first) * (2 * fold.sheet.width),
    out.size,
  )
  claim never panics

  proof can_be_tiled(band, fold, band_top, first)
  proof suits_its_fold(band, fold, band_top, first)
  (strip, stale_tiles, top) =
    (Strip.of(band, first), change.tiles_of(stale, first), band_top + first)
  flat = in_any(band.flat, first).within(stale_tiles).around(strip.flap_shadow)
  to_reveal = in_any(band.revealed, first).within(stale_tiles)
  copy_open(edit out, flat[0], pages, fold.sheet, top)
  copy_open(edit out, flat[1], pages, fold.sheet, top)
  paint_lifted(edit out, pages, fold, strip, band.revealed, to_reveal, top, first)

  spec width = 2 * fold.sheet.width
  prove every i in 0..out.size {
    is_drawn(
      out[i],
      (old out)[i],
      pages.at_rest(fold.sheet, i % width, top + i / width),
      band,
      stale,
      first,
      i % width,
    )
  }

  prove every i in 0..out.size {
    is_update(out[i], (old out)[i], pages, fold, before, top * width + i)
  } by {
    strip_is_updated(out[i], (old out)[i], pages, fold, before, band_top, first, i)
  }
}

// Whether `out` is the size of the strip that starts at row `top`.
spec fn is_strip(out: [u32], sheet: Sheet, top: Int) -> Bool {
  0 <= top < sheet.height and out.size == min(tile.side, sheet.height - top) * (2 * sheet.width)
}

// Copies some columns of the book as it was before the turn.
inline fn copy_open(edit out: [u32], span: Span, pages: Pages, sheet: Sheet, top: Int) {
  proved require pages.fit(sheet), is_strip(out, sheet, top)

  claim has_copy(out, old out, span, pages, sheet, top, out.size)
  claim never panics

  if span.is_empty() { return }
  (left, right) = if sheet.corner.is_right {
    (pages.facing, pages.front)
  } else {
    (pages.front, pages.facing)
  }

  width = 2 * sheet.width
  for i in 0..min(tile.side, sheet.height - top) {
    proof tile.indexes_of_row(i, width)
    copy_span(edit out.chunk(i, width), span, left.row(top + i), 0)
    copy_span(edit out.chunk(i, width), span, right.row(top + i), sheet.width)
  }
}

// Paints the rest of a strip, from the bottom layer up, and skips what the flap is sure to hide.
// The flap's tiles can spill over the axis, so what's beyond that is painted after them. The next
// page is copied only within `to_reveal`, and there only to each row's span of `revealed`.
inline fn paint_lifted(
  edit out: [u32],
  pages: Pages,
  fold: Fold,
  strip: Strip,
  revealed: Spans,
  to_reveal: Span,
  top: Int,
  first: First,
) {
  proved require pages.fit(fold.sheet), is_strip(out, fold.sheet, top), strip.suits(fold)

  claim keeps_flat(out, old out, fold.sheet, strip, to_reveal)
  claim never panics

  (sheet, width, count) =
    (fold.sheet, 2 * fold.sheet.width, min(tile.side, fold.sheet.height - top))
  (left, right) = if sheet.corner.is_right {
    (pages.facing, pages.front)
  } else {
    (pages.front, pages.facing)
  }

  for tiles in strip.flap_shadow.around(strip.hidden) {
    if tiles.is_empty() { continue }
    shade.under_flap(edit out, tiles, strip, fold, OpenRows {
      left: left.rows(top, count),
      right: right.rows(top, count),
    })
  }

  flap.paint(edit out, strip.hidden, strip.flap, sheet, pages.back)
  for tiles in strip.reversed.around(strip.hidden) {
    flap.paint_edge(edit out, tiles, strip.flap, sheet, pages.back)
  }

  for span in to_reveal.around(strip.roll_shadow) {
    invariant keeps_flat(out, old out, sheet, strip, to_reveal)

    if span.is_empty() { continue }
    for i in 0..count {
      proof tile.indexes_of_row(i, width)
      in_row = span.within(revealed.row(first + i))
      copy_span(edit out.chunk(i, width), in_row, pages.next.row(top + i), sheet.left_edge())
    }
  }

  next = pages.next.rows(top, count)
  shade.past_roll(edit out, strip, fold, next)
  if not strip.curled.is_empty() {
    roll.paint(edit out, strip, fold, pages.front, pages.back, next)
  }
}

// Copies the part of `span` that `source` has, which is a row of pixels from column `left_edge` on.
fn copy_span(edit out: [u32], span: Span, source: [u32], left_edge: Int) {
  proved require 0 <= left_edge, left_edge + source.size <= out.size <= ramp.max_column

  claim every x in 0..out.size {
    out[x]
      == (if span.has(x) and left_edge <= x < left_edge + source.size {
        source[x - left_edge]
      } else {
        (old out)[x]
      })
  }

  claim never panics

  Span { start, end } = span.within(Span { start: left_edge, end: left_edge + source.size })
  out[start..end].copy_from(source[start - left_edge..end - left_edge])
}
