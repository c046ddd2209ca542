// Why the changed area holds every changed pixel. Painting a fold writes only to stale tiles, and
// leaves all but the lifted ones as they are at rest. So only those change when the page is shut.

part of render

spec fn pixel_at_rest(left: Picture, right: Picture, x: Int, y: Int) -> u32 {
  at = y * left.width + x
  (if x < left.width { left.pixels.get(at) } else { right.pixels.get(at - left.width) }) else 0
}

spec fn Pages.at_rest(self, sheet: Sheet, x: Int, y: Int) -> u32 {
  if sheet.corner.is_right {
    pixel_at_rest(@facing, @front, x, y)
  } else {
    pixel_at_rest(@front, @facing, x, y)
  }
}

// What painting a fold does to the frame's pixel at index `at`.
spec fn is_update(now: u32, was: u32, pages: Pages, fold: Fold, before: Before, at: Int) -> Bool {
  opaque

  (x, y) = (at % (2 * fold.sheet.width), at / (2 * fold.sheet.width))
  if change.is_stale(fold, before, x, y) {
    change.is_stale(fold, :at_rest, x, y) or now == pages.at_rest(fold.sheet, x, y)
  } else {
    now == was
  }
}

// Whether just the first `done` are painted, of the frame's pixels from index `start` on.
pub spec fn is_updated(
  now: [u32],
  was: [u32],
  pages: Pages,
  fold: Fold,
  before: Before,
  start: Int,
  done: Int,
) -> Bool {
  now.size == was.size and every i in 0..now.size {
    if i < done {
      is_update(now[i], was[i], pages, fold, before, start + i)
    } else {
      now[i] == was[i]
    }
  }
}

// Whether `span` has been copied from the book at rest, in the first `done` of a strip's pixels.
spec fn has_copy(
  now: [u32],
  was: [u32],
  span: Span,
  pages: Pages,
  sheet: Sheet,
  top: Int,
  done: Int,
) -> Bool {
  width = 2 * sheet.width
  now.size == was.size and every i in 0..now.size {
    now[i]
      == (if i < done and span.has(i % width) {
        pages.at_rest(sheet, i % width, top + i / width)
      } else {
        was[i]
      })
  }
}

spec fn keeps_flat(now: [u32], was: [u32], sheet: Sheet, strip: Strip, to_reveal: Span) -> Bool {
  width = 2 * sheet.width
  now.size == was.size and every i in 0..now.size {
    strip.paints(i % width) or to_reveal.has(i % width) or now[i] == was[i]
  }
}

// What painting a strip does to a pixel in column `x`.
spec fn is_drawn(
  now: u32,
  was: u32,
  at_rest: u32,
  band: Band,
  stale: Spans,
  first: First,
  x: Int,
) -> Bool {
  require 0 <= x <= ramp.max_column

  is_stale = change.tiles_of(stale, first).has(x)
  change.tiles_of(band.flap_shadow, first).has(x)
    or change.tiles_of(band.curled, first).has(x)
    or change.tiles_of(band.roll_shadow, first).has(x)
    or (is_stale and in_any(band.revealed, first).has(x))
    or now == (if is_stale and in_any(band.flat, first).has(x) { at_rest } else { was })
}

proof fn strip_is_updated(
  now: u32,
  was: u32,
  pages: Pages,
  fold: Fold,
  before: Before,
  top: Int,
  first: First,
  i: Int,
) {
  spec width = 2 * fold.sheet.width
  spec x = i % width
  spec y = top + first + i / width

  require before.suits(fold.sheet), change.is_band(fold, top), first % tile.side == 0
  require 0 <= i < min(tile.side, fold.sheet.height - top - first) * width
  require is_drawn(
    now,
    was,
    pages.at_rest(fold.sheet, x, y),
    Band.of(fold, top),
    change.band_columns(fold, before, top),
    first,
    x,
  )

  claim is_update(now, was, pages, fold, before, (top + first) * width + i)

  index_below(i, width, top + first)
  change.stale_in_strip(fold, :at_rest, top, first, x, y)
  change.paper_is_stale(fold, before, top, first)
  change.paper_is_stale(fold, :at_rest, top, first)
  change.the_rest_is_flat(fold, top, first, x)
}

proof fn index_below(at: Int, width: tile.Width, rows: Int) {
  require at >= 0, rows >= 0

  claim (rows * width + at) / width == rows + at / width
    and (rows * width + at) % width == at % width
}

proof fn other_bands_are_fresh(
  pixel: u32,
  pages: Pages,
  fold: Fold,
  before: Before,
  top: Int,
  bottom: Int,
  at: Int,
) {
  spec width = 2 * fold.sheet.width

  require change.covers(none, fold, before, 0, top),
    change.covers(none, fold, before, bottom, fold.sheet.height)
  require 0 <= at < fold.sheet.height * width, at < top * width or at >= bottom * width

  claim is_update(pixel, pixel, pages, fold, before, at)
}

proof fn shows_each_pixel(frame: [u32], left: Picture, right: Picture, at: Int) {
  require shows(frame, left, right),
    0 <= at < frame.size,
    frame.size == 2 * (left.width * left.height)

  spec width = 2 * left.width

  claim frame[at] == pixel_at_rest(left, right, at % width, at / width)

  (x, y) = (at % width, at / width)
  prove row_shows(frame, left, right, y) and at == 2 * (y * left.width) + x
}

spec fn Pages.are_open_at(self, left: Picture, right: Picture, sheet: Sheet) -> Bool {
  if sheet.corner.is_right {
    identical(left, @facing) and identical(right, @front)
  } else {
    identical(left, @front) and identical(right, @facing)
  }
}

pub proof fn folding_changes_its_area(
  now: [u32],
  was: [u32],
  left: Picture,
  right: Picture,
  pages: Pages,
  fold: Fold,
  before: Before,
  area: Area?,
) {
  spec width = 2 * fold.sheet.width

  require fold.sheet.fits(left),
    was.size == 2 * (left.width * left.height),
    before.suits(fold.sheet)
  require pages.are_open_at(left, right, fold.sheet)
  require if before is :at_rest { shows(was, left, right) }
  require if before is :folded(earlier) { shows_around(was, left, right, earlier, none) }
  require is_updated(now, was, pages, fold, before, 0, now.size)
  require change.covers(area, fold, before, 0, fold.sheet.height)

  claim differ_only_in(now, was, width, area) and shows_around(now, left, right, fold, none)

  prove every at in 0..now.size {
    (now[at] == was[at] or change.has_pixel(area, at % width, at / width))
      and (change.is_stale(fold, :at_rest, at % width, at / width)
        or now[at] == pixel_at_rest(left, right, at % width, at / width))
  } by {
    change.nothing_is_left_over(fold, before, at % width, at / width)
    if before is :at_rest { shows_each_pixel(was, left, right, at) }
  }
}

pub proof fn shutting_changes_its_area(
  now: [u32],
  was: [u32],
  left: Picture,
  right: Picture,
  fold: Fold,
) {
  spec width = 2 * fold.sheet.width

  require fold.sheet.fits(left), was.size == 2 * (left.width * left.height), now.size == was.size
  require shows_around(was, left, right, fold, none), shows(now, left, right)

  claim differ_only_in(now, was, width, change.area_of(fold, :at_rest))

  prove every at in 0..now.size {
    now[at] == was[at] or change.has_pixel(change.area_of(fold, :at_rest), at % width, at / width)
  } by {
    shows_each_pixel(now, left, right, at)
  }
}

// What painting an area afresh does to the frame's pixel at index `at`.
spec fn is_repaint(now: u32, was: u32, pages: Pages, fold: Fold, area: Area, at: Int) -> Bool {
  opaque

  (x, y) = (at % (2 * fold.sheet.width), at / (2 * fold.sheet.width))
  if change.has_pixel(area, x, y) {
    change.is_stale(fold, :at_rest, x, y) or now == pages.at_rest(fold.sheet, x, y)
  } else {
    now == was
  }
}

// Whether just the first `done` are painted afresh, of the frame's pixels from index `start` on.
pub spec fn is_repainted(
  now: [u32],
  was: [u32],
  pages: Pages,
  fold: Fold,
  area: Area,
  start: Int,
  done: Int,
) -> Bool {
  now.size == was.size and every i in 0..now.size {
    if i < done {
      is_repaint(now[i], was[i], pages, fold, area, start + i)
    } else {
      now[i] == was[i]
    }
  }
}

// Whether `span` has been copied from `fresh`, in the rows from `first` up to `end`.
spec fn has_rows(
  now: [u32],
  was: [u32],
  fresh: [u32],
  width: tile.Width,
  span: Span,
  first: Int,
  end: Int,
) -> Bool {
  now.size == was.size and fresh.size == was.size and every i in 0..now.size {
    now[i]
      == (if first * width <= i < end * width and span.has(i % width) { fresh[i] } else { was[i] })
  }
}

proof fn band_is_repainted(
  now: [u32],
  was: [u32],
  fresh: [u32],
  blank: [u32],
  pages: Pages,
  fold: Fold,
  area: Area,
  top: Int,
) {
  spec width = 2 * fold.sheet.width

  require change.is_in(area, fold.sheet), top >= 0, now.size <= lanes * width
  require is_updated(fresh, blank, pages, fold, :unrelated, top * width, fresh.size)
  require has_rows(
    now,
    was,
    fresh,
    width,
    area.across(),
    max(area.y - top, 0),
    min(area.y + area.height - top, lanes),
  )

  claim is_repainted(now, was, pages, fold, area, top * width, now.size)

  prove every i in 0..now.size {
    is_repaint(now[i], was[i], pages, fold, area, top * width + i)
  } by {
    if change.has_pixel(area, i % width, top + i / width) {
      change.nothing_is_left_over(fold, :unrelated, i % width, top + i / width)
    }
  }
}

pub proof fn repainting_changes_its_area(
  now: [u32],
  was: [u32],
  left: Picture,
  right: Picture,
  pages: Pages,
  fold: Fold,
  area: Area,
) {
  require fold.sheet.fits(left), pages.are_open_at(left, right, fold.sheet)
  require shows_around(was, left, right, fold, area)
  require is_repainted(now, was, pages, fold, area, 0, now.size)

  claim differ_only_in(now, was, 2 * left.width, area)
    and shows_around(now, left, right, fold, none)
}

// The frame of a book at rest is right everywhere, so only what was outdated changes.
pub proof fn resting_changes_its_area(
  now: [u32],
  was: [u32],
  left: Picture,
  right: Picture,
  outdated: Area?,
) {
  require shows(now, left, right), now.size == 2 * (left.width * left.height)

  claim shows_around(now, left, right, none, none)
  claim if was.size == now.size and shows_around(was, left, right, none, outdated) {
    differ_only_in(now, was, 2 * left.width, outdated)
  }

  spec width = 2 * left.width
  prove every at in 0..now.size {
    now[at] == pixel_at_rest(left, right, at % width, at / width)
  } by {
    shows_each_pixel(now, left, right, at)
  }
}
