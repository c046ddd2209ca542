// Why a strip's tiles stay in the frame, and near the paper that they show.

part of strip

// Each end of the tiles is near a column of some row's span, and the rest are in between.
proof fn tiles_stay_near(ramps: BandRamps, spans: Spans, first: First, pixels: Int) {
  require ramps.is_gradual(first), ramps.stays_within(pixels, spans)

  spec span = in_any(spans, first)
  spec tiles = tile.over(span)
  spec start = ramps.starts[first]

  claim every column in tiles.start..tiles.end {
    -(pixels + tile_slack) * one <= start + ramps.step * column <= (pixels + tile_slack) * one
  }

  if not span.is_empty() {
    column_stays_near(ramps, spans, first, pixels, span.start)
    column_stays_near(ramps, spans, first, pixels, span.end - 1)
  }
}

proof fn column_stays_near(ramps: BandRamps, spans: Spans, first: First, pixels: Int, x: Int) {
  require ramps.is_gradual(first), ramps.stays_within(pixels, spans), 0 <= x <= ramp.max_column
  require any k in first..first + side { spans.row(k).has(x) }

  claim (ramps.starts[first] + ramps.step * x).abs() <= (pixels + 9) * one
}

pub proof fn in_any_holds(outer: Spans, inner: Spans, first: First) {
  require every k in 0..lanes { outer.row(k).holds(inner.row(k)) }

  claim tile.over(in_any(outer, first)).holds(tile.over(in_any(inner, first)))
}

pub proof fn suits_its_fold(band: Band, fold: Fold, top: Int, first: First) {
  require band.is_of(fold, top), band.is_ready(first)

  claim Strip.of(band, first).suits(fold)

  width = 2 * fold.sheet.width
  prove band.is_in(width)
  strip = Strip.of(band, first)
  flap_is_compact(band, fold, top, first)
  rows_lie_flat(
    strip.flap.x, band.flap.x, band.flap_x_inside, first, fold.sheet.width, strip.hidden,
  )
  rows_lie_flat(
    strip.flap.y, band.flap.y, band.flap_y_inside, first, fold.sheet.height, strip.hidden,
  )
  prove every k in 0..lanes {
    every x: Int {
      if band.curled.row(k).has(x) {
        0 <= band.depth.starts[k] + band.depth.step * x <= fold.radius + one
      }
    }
  } by {
    prove band.row(k).sorts_by_depth(fold, x)
  }

  tiles_stay_near(band.depth, band.curled, first, fold.radius / one + 2)
}

proof fn rows_lie_flat(
  rows: StripRamps,
  ramps: BandRamps,
  inside: Spans,
  first: First,
  length: Int,
  tiles: Span,
) {
  require are_rows_of(rows, ramps, first), in_all(inside, first).holds(tiles)
  require ramps.is_compact(first), ramps.is_on_side(length, inside)

  claim rows.lie_flat(length, tiles)
}
