// Paints the shadows of the lifted paper, and the pages that they fall on.

import cpu/simd
import ./color { Pixels, darken, weight, weights }
import ./curves { table_index }
import ./fade
import ./fold { Fold }
import ./lanes { Floats, floats, words }
import ./paper { Places }
import ./picture { Side }
import ./ramp { Span }
import ./shadow { Shadow }
import ./sheet { Sheet }
import ./straight { Edge }
import ./strip { Strip }
import ./tile { Stepper }

// Darkens pixels by the square of their distance from the paper.
pub inline fn darkened(pixels: Pixels, cast: Shadow, squared: Floats) -> Pixels {
  scale = cast.steps_per_square()
  darken(
    pixels,
    weights(k => weight(cast.strength * curves.falloff[table_index(squared[k] * scale)])),
  )
}

// A strip's rows of the two open pages.
pub data OpenRows { left: [u32], right: [u32] }

pub spec fn OpenRows.is_under(self, rows: [u32], width: Int) -> Bool {
  @left.size == @right.size and rows.size == 2 * @left.size and @left.size <= tile.side * width
}

// Paints tiles of the open book in the flap's shadow. That's straight wherever just one of the
// flap's x and y is off the page.
pub fn under_flap(edit rows: [u32], tiles: Span, strip: Strip, fold: Fold, under: OpenRows) {
  proved require strip.flap_shadow.holds(tiles), tile.are_in(tiles, 2 * fold.sheet.width)
  proved require under.is_under(rows, fold.sheet.width)

  claim tile.keeps(rows, old rows, 2 * fold.sheet.width, tiles.start, tiles.end)
  claim never panics

  (sheet, cast) = (fold.sheet, shadow.of_flap(fold))
  side = Edge.nearest(strip.flap.x, sheet.width, strip.flap_y_inside.within(tiles))
  for rest in tiles.around(beside_flap(edit rows, side, cast, sheet.width, under)) {
    invariant tile.keeps(rows, old rows, 2 * fold.sheet.width, tiles.start, tiles.end)

    if rest.is_empty() { continue }
    end = Edge.nearest(strip.flap.y, sheet.height, strip.flap_x_inside.within(rest))
    for corner in rest.around(beside_flap(edit rows, end, cast, sheet.width, under)) {
      if not corner.is_empty() { around_flap(edit rows, corner, strip, cast, sheet, under) }
    }
  }
}

// Paints what it can of a straight shadow, on the page that has more of it. Returns those tiles.
fn beside_flap(edit rows: [u32], edge: Edge, cast: Shadow, width: Side, under: OpenRows) -> Span {
  proved require edge.can_step(), tile.are_whole(edge.tiles), under.is_under(rows, width)

  is_left = edge.tiles.start + edge.tiles.end < 2 * width
  (page, left_edge) = if is_left { (under.left, 0) } else { (under.right, width) }
  straight.paint(edit rows, edge, cast, fade.of_flap, page, left_edge, width)
}

simd fn around_flap(
  edit rows: [u32],
  tiles: Span,
  strip: Strip,
  cast: Shadow,
  sheet: Sheet,
  under: OpenRows,
) {
  proved require strip.flap_shadow.holds(tiles), not tiles.is_empty()
  proved require tile.are_in(tiles, 2 * sheet.width), under.is_under(rows, sheet.width)

  claim tile.keeps(rows, old rows, 2 * sheet.width, tiles.start, tiles.end)
  claim never panics

  simd.enable_gathers()
  width = sheet.width
  var x = Stepper.new(strip.flap.x, tiles.start), y = Stepper.new(strip.flap.y, tiles.start)
  for column in tiles.start..tiles.end by tile.side {
    invariant column % tile.side == 0
    invariant x.is_at(strip.flap.x, column) and y.is_at(strip.flap.y, column)

    squared = Places { x: x.lengths(), y: y.lengths() }.squared_distance(sheet)
    tile.prefetch_below(rows, 2 * width, column)
    tile.store(edit rows, 2 * width, column, darkened(under.load(width, column), cast, squared))
    x.advance()
    y.advance()
  }
}

inline fn OpenRows.load(self, width: Side, column: Int) -> Pixels {
  proved require 0 <= column < 2 * width, max(@left.size, @right.size) <= tile.side * width

  if column >= width {
    tile.prefetch_below(@right, width, column - width)
    tile.load(@right, width, column - width)
  } else if column + tile.side <= width {
    tile.prefetch_below(@left, width, column)
    tile.load(@left, width, column)
  } else {
    (before, after) = (tile.load(@left, width, column), tile.load(@right, width, column - width))
    words(k => before[k] | after[k])
  }
}

// Paints the next page in the roll's shadow. That's straight, except near the roll's ends.
pub fn past_roll(edit rows: [u32], strip: Strip, fold: Fold, next: [u32]) {
  proved require strip.suits(fold)
  proved require rows.size == 2 * next.size, next.size <= tile.side * fold.sheet.width

  claim tile.keeps(
    rows,
    old rows,
    2 * fold.sheet.width,
    strip.roll_shadow.start,
    strip.roll_shadow.end,
  )
  claim never panics

  (sheet, cast, tiles) = (fold.sheet, shadow.of_roll(fold), strip.roll_shadow)
  rim = Edge { along: strip.past_rim(fold), at: 0, tiles: strip.rim_inside.within(tiles) }
  beside = straight.paint(edit rows, rim, cast, fade.of_roll, next, sheet.left_edge(), sheet.width)
  for end in tiles.around(beside) {
    if not end.is_empty() { around_roll(edit rows, end, strip, fold, cast, next) }
  }
}

// Lanes that are before the axis keep what they have.
simd fn around_roll(
  edit rows: [u32],
  tiles: Span,
  strip: Strip,
  fold: Fold,
  cast: Shadow,
  next: [u32],
) {
  proved require strip.roll_shadow.holds(tiles), not tiles.is_empty(), tile.are_whole(tiles)
  proved require strip.suits(fold)
  proved require rows.size == 2 * next.size, next.size <= tile.side * fold.sheet.width

  claim tile.keeps(rows, old rows, 2 * fold.sheet.width, tiles.start, tiles.end)
  claim never panics

  simd.enable_gathers()
  (width, left_edge) = (fold.sheet.width, fold.sheet.left_edge())
  var x = Stepper.new(strip.rim.x, tiles.start), y = Stepper.new(strip.rim.y, tiles.start)
  beyond = strip.past_rim(fold)
  var past_rim = Stepper.new(beyond, tiles.start)
  for column in tiles.start..tiles.end by tile.side {
    invariant column % tile.side == 0
    invariant x.is_at(strip.rim.x, column) and y.is_at(strip.rim.y, column)
    invariant past_rim.is_at(beyond, column)

    beside = Places { x: x.lengths(), y: y.lengths() }.squared_distance(fold.sheet)
    apart = past_rim.lengths()
    squared = floats(k => beside[k] + apart[k] * apart[k])
    shaded = darkened(tile.load(next, width, column - left_edge), cast, squared)
    tile.prefetch_below(next, width, column - left_edge)
    tile.prefetch_below(rows, 2 * width, column)
    tile.store_between(
      edit rows,
      2 * width,
      column,
      shaded,
      past_rim,
      -fold.radius,
      i32.max_value(),
    )
    x.advance()
    y.advance()
    past_rim.advance()
  }
}
