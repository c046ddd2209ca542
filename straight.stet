// Paints the shadow beside a straight edge, which is most of any large shadow. It gives just what
// the falloff table would, in half the time.

import ./color { are_lights, dim }
import ./fade { Fade, margin, window }
import ./fold { one }
import ./lanes { floats, lanes, pick_32, plus, words }
import ./picture { Side }
import ./ramp { Span }
import ./shadow { Shadow }
import ./tile { StripRamps, Stepper, side }

// In `tiles`, a pixel's distance from the paper is how far `along` is past `at`.
pub data Edge { along: StripRamps, at: Int where 0 <= it <= picture.max_side * one, tiles: Span }

pub spec fn Edge.can_step(self) -> Bool { @along.can_step(@tiles) }

// The edge that `tiles` are beside, if `along` crosses a page of that length. It has no tiles if
// they're on both sides of the page's middle.
pub fn Edge.nearest(along: StripRamps, length: Side, tiles: Span) -> Edge {
  proved require tiles.start >= 0

  claim if along.can_step(tiles) { result.can_step() }

  (least, greatest) = along.range(tiles)
  if 2 * least >= length * one { return Edge { along, at: length * one, tiles } }
  Edge {
    along: along.negated(),
    at: 0,
    tiles: if 2 * greatest <= length * one { tiles } else { no_tiles },
  }
}

const no_tiles = Span { start: 0, end: 0 }

// Cells are counted in fixed point, with this many bits of fraction. Across `shadow.max_reach`,
// rounding then loses under a thousandth of a cell, which has to be well within fade.stet's
// `overlap`.
const cell_bits = 40
const one_cell = 1 << cell_bits

// A lane's offset in its window keeps only this many of those bits, so that it fits in a word.
const offset_bits = 16
const offsets_per_cell = 1 << offset_bits

// A table has under 1,024 cells, and a shadow reaches a pixel at least.
const max_per_unit = 1024 * one_cell / one

// Paints the edge's tiles that are wholly on `page`, which is a strip's rows of one, and returns
// them. It paints none if the shadow is too faint or too narrow for its table.
pub fn paint(
  edit rows: [u32],
  edge: Edge,
  cast: Shadow,
  table: Fade,
  page: [u32],
  left_edge: Int,
  width: Side,
) -> Span {
  proved require edge.can_step(), tile.are_whole(edge.tiles)
  proved require 0 <= left_edge <= width, rows.size == 2 * page.size

  claim tile.are_whole(result)
  claim tile.keeps(rows, old rows, 2 * width, edge.tiles.start, edge.tiles.end)
  claim never panics

  tiles = edge.tiles.within(tile.inside(Span { start: left_edge, end: left_edge + width }))
  if tiles.is_empty() or page.size != side * width or cast.strength != table.strength {
    return no_tiles
  }

  per_unit = table.cells * one_cell / cast.reach
  on_page = Edge { ..edge, tiles }
  if not fits_table(on_page, table, per_unit) { return no_tiles }

  paint_tiles(edit rows, on_page, cast, table, per_unit, page, left_edge, width)
  tiles
}

// Whether each tile is within one window, and each window within the table.
fn fits_table(edge: Edge, table: Fade, per_unit: Int) -> Bool {
  proved require edge.tiles.start >= 0

  (least, greatest) = edge.along.range(edge.tiles)
  i128(edge.along.greatest(0) - edge.along.least(0)) * per_unit <= (window - 2) * one_cell
    and i128(least - edge.at) * per_unit >= -margin * one_cell
    and i128(greatest - edge.at) * per_unit <= (table.cells + margin) * one_cell
}

simd fn paint_tiles(
  edit rows: [u32],
  edge: Edge,
  cast: Shadow,
  table: Fade,
  per_unit: Int,
  page: [u32],
  left_edge: Int,
  width: Side,
) {
  require rows.size == side * 2 * width, page.size == side * width
  require 0 <= left_edge <= width,
    left_edge <= edge.tiles.start,
    edge.tiles.end <= left_edge + width
  proved require edge.can_step(), not edge.tiles.is_empty(), tile.are_whole(edge.tiles)
  proved require 0 <= per_unit <= max_per_unit, fits_table(edge, table, per_unit)

  claim tile.keeps(rows, old rows, 2 * width, edge.tiles.start, edge.tiles.end)
  claim never panics

  tiles = edge.tiles
  var places = Stepper.new(edge.along, tiles.start)
  (at, scale) = (F32(edge.at), cast.steps_per_square() / F32(one * one))

  // Each tile's window starts at the cell of its nearest lane. The others are offset from that.
  nearest = edge.along.least(tiles.start)
  var cell = (nearest - edge.at) * per_unit + margin * one_cell
  stride = side * edge.along.step * per_unit
  (from, offset_per_unit) = (i32(nearest), F32(per_unit) / F32(one_cell / offsets_per_cell))
  apart = floats(k => F32(places.values[k] - from) * offset_per_unit)
  offsets = words(k => u32(apart[k].to_int_clamped(0, window * offsets_per_cell)))

  var column = tiles.start
  while column + side <= tiles.end {
    invariant tile.keeps(rows, old rows, 2 * width, edge.tiles.start, edge.tiles.end)
    invariant places.is_at(edge.along, column) and column >= tiles.start and column % side == 0
    invariant cell == (edge.along.least(column) - edge.at) * per_unit + margin * one_cell

    proof cell_is_in_table(edge, table, per_unit, column)
    first = cell >> cell_bits
    (near_changes, near_lights) =
      (table.changes[first..][..window], table.lights[first..][..window])
    var changes = [F32(0); window], lights = [u32(0); window]
    for k in 0..window { changes[k] = near_changes[k] }
    for k in 0..window { lights[k] = near_lights[k] }

    fraction = u32((cell >> (cell_bits - offset_bits)) & (offsets_per_cell - 1))
    cells = words(k => plus(offsets[k], fraction) >> offset_bits)
    change = floats(k => changes[Int(cells[k] & 31)])
    both = pick_32(lights, cells)
    prove every k in 0..window { are_lights(lights[k]) }
    prove every k in 0..lanes { are_lights(both[k]) }

    // This has to round just as it would on the way to the falloff table.
    distance = floats(k => F32(places.values[k]) - at)
    step = floats(k => distance[k] * distance[k] * scale + 0.5)
    lit = words(k => if step[k] >= change[k] { both[k] >> 16 } else { both[k] })

    tile.prefetch_below(page, width, column - left_edge)
    tile.prefetch_below(rows, 2 * width, column)
    under = tile.load_whole(page, width, column - left_edge)
    tile.store_whole(edit rows, 2 * width, column, dim(under, lit))
    places.advance()
    cell += stride
    column += side
  }
}

proof fn cell_is_in_table(edge: Edge, table: Fade, per_unit: Int, column: Int) {
  require 0 <= edge.tiles.start <= column <= edge.tiles.end - side
  require per_unit >= 0, fits_table(edge, table, per_unit)

  spec cell = (edge.along.least(column) - edge.at) * per_unit

  claim -margin * one_cell <= cell <= (table.cells + margin) * one_cell
}
