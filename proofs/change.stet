// How the stale tiles of one fold relate to its spans, to its areas and to those of the last fold.

part of change

spec fn holds_paper(spans: Spans, band: Band, k: Lane) -> Bool {
  spans.row(k).holds(band.flap_shadow.row(k))
    and spans.row(k).holds(band.curled.row(k))
    and spans.row(k).holds(band.roll_shadow.row(k))
}

spec fn ends_before(before: Before, sheet: Sheet, top: Int, k: Lane) -> (Int, Int) {
  require before.suits(sheet), 0 <= top < sheet.height

  match before {
    :at_rest => if sheet.corner.is_right { (2 * sheet.width, 2 * sheet.width) } else { (0, 0) }
    :folded(fold) => {
      earlier = busy(sheet, Band.of(fold, top))
      (Int(earlier.starts[k]), Int(earlier.ends[k]))
    }
    :unrelated => (0, 2 * sheet.width)
  }
}

// Whether an area has all that's in the frame of the tiles over some columns, in the strip at `y`.
spec fn has_tiles(area: Area?, sheet: Sheet, start: Int, end: Int, y: Int) -> Bool {
  area is some(a)
    and a.x <= start.round_down(tile.side)
    and a.x + a.width >= min(end.round_up(tile.side), 2 * sheet.width)
    and a.y <= y
    and a.y + a.height >= min(y + tile.side, sheet.height)
}

pub spec fn is_band(fold: Fold, top: Int) -> Bool {
  0 <= top < fold.sheet.height and top % lanes == 0
}

pub proof fn stale_in_strip(fold: Fold, before: Before, top: Int, first: First, x: Int, y: Int) {
  require before.suits(fold.sheet), is_band(fold, top), first % tile.side == 0
  require 0 <= x < 2 * fold.sheet.width,
    top + first <= y < min(top + first + tile.side, fold.sheet.height)

  claim is_stale(fold, before, x, y) == tiles_of(band_columns(fold, before, top), first).has(x)

  prove y - y % lanes == top and y % lanes - y % tile.side == first
}

pub proof fn band_is_covered(fold: Fold, before: Before, top: Int) {
  require before.suits(fold.sheet), is_band(fold, top)

  spec spans = band_columns(fold, before, top)

  claim covers(in_band(spans, fold.sheet, top), fold, before, top, top + lanes)
  claim if every k in 0..lanes { spans.starts[k] >= spans.ends[k] } {
    covers(none, fold, before, top, top + lanes)
  }

  area = in_band(spans, fold.sheet, top)
  prove every y in top..top + lanes {
    every x in 0..2 * fold.sheet.width {
      if is_stale(fold, before, x, y) {
        has_pixel(area, x, y) and any k in 0..lanes { spans.starts[k] < spans.ends[k] }
      }
    }
  } by {
    stale_in_strip(fold, before, top, y - top - y % tile.side, x, y)
  }
}

// Whatever came before, the lifted paper and its shadows are stale.
pub proof fn paper_is_stale(fold: Fold, before: Before, top: Int, first: First) {
  require before.suits(fold.sheet), is_band(fold, top)

  spec band = Band.of(fold, top)
  spec spans = band_columns(fold, before, top)

  claim tiles_of(spans, first).holds(tiles_of(band.flap_shadow, first))
  claim tiles_of(spans, first).holds(tiles_of(band.curled, first))
  claim tiles_of(spans, first).holds(tiles_of(band.roll_shadow, first))

  prove every k in 0..lanes { holds_paper(spans, band, k) }

  in_any_holds(spans, band.flap_shadow, first)
}

// What a fold leaves alone of a book at rest is flat.
pub proof fn the_rest_is_flat(fold: Fold, top: Int, first: First, x: Int) {
  require is_band(fold, top), 0 <= x < 2 * fold.sheet.width

  spec band = Band.of(fold, top)
  spec lifted = band_columns(fold, :at_rest, top)

  claim tiles_of(lifted, first).has(x)
    or (in_any(band.flat, first).has(x) and not in_any(band.revealed, first).has(x))

  flat_or_lifted(fold, top, first, x)
  prove every k in 0..lanes { lifted.row(k).holds(band.revealed.row(k)) } by {
    flat_or_lifted(fold, top, k, band.revealed.row(k).start)
    flat_or_lifted(fold, top, k, band.revealed.row(k).end - 1)
  }

  in_any_holds(lifted, band.revealed, first)
}

proof fn flat_or_lifted(fold: Fold, top: Int, k: Lane, x: ramp.Column) {
  require is_band(fold, top)

  spec band = Band.of(fold, top)
  spec lifted = band_columns(fold, :at_rest, top)

  claim if 0 <= x < 2 * fold.sheet.width { band.flat.row(k).has(x) or lifted.row(k).has(x) }
  claim if band.revealed.row(k).has(x) { lifted.row(k).has(x) }

  if fold.sheet.corner.is_right {
    rows_are_whole(fold, top, k, 0)
  } else {
    rows_are_whole(fold, top, k, 2 * fold.sheet.width - 1)
  }

  prove band.row(k).sorts_by_depth(fold, x)
}

// Where the last frame may differ from the book at rest, this one either does too or is stale.
pub proof fn nothing_is_left_over(fold: Fold, before: Before, x: Int, y: Int) {
  require before.suits(fold.sheet), 0 <= x < 2 * fold.sheet.width, 0 <= y < fold.sheet.height

  claim if before is :unrelated { is_stale(fold, before, x, y) }
  claim if before is :folded(earlier) and is_stale(earlier, :at_rest, x, y) {
    is_stale(fold, before, x, y) or is_stale(fold, :at_rest, x, y)
  }

  (top, first) = (y - y % lanes, y % lanes - y % tile.side)
  stale = band_columns(fold, before, top)
  stale_in_strip(fold, before, top, first, x, y)
  if before is :folded(earlier) {
    stale_in_strip(fold, :at_rest, top, first, x, y)
    stale_in_strip(earlier, :at_rest, top, first, x, y)
    (was, now) = (band_columns(earlier, :at_rest, top), band_columns(fold, :at_rest, top))
    tiles_are_bridged(was, now, stale, fold.sheet, first, x)
  } else if before is :unrelated {
    prove stale.row(first).has(x) and in_any(stale, first).holds(stale.row(first))
  }
}

// `was` and `now` run to the held corner's side of the frame, and `stale` joins their other ends.
proof fn tiles_are_bridged(
  was: Spans,
  now: Spans,
  stale: Spans,
  sheet: Sheet,
  first: First,
  x: Int,
) {
  require 0 <= x < 2 * sheet.width
  require every k in 0..lanes {
    if sheet.corner.is_right {
      was.ends[k] == 2 * sheet.width
        and now.ends[k] == 2 * sheet.width
        and stale.starts[k] <= was.starts[k]
        and stale.ends[k] >= now.starts[k]
    } else {
      was.starts[k] == 0
        and now.starts[k] == 0
        and stale.starts[k] <= now.ends[k]
        and stale.ends[k] >= was.ends[k]
    }
  }

  claim if tiles_of(was, first).has(x) {
    tiles_of(stale, first).has(x) or tiles_of(now, first).has(x)
  }
}
