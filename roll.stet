// Paints the cylinder over the next page. Its lower half shows the front of the sheet, wherever the
// upper half doesn't cover that with the back.

import math { pi }
import cpu/simd
import ./color { Pixels, darken, mix, weight, weights }
import ./curves
import ./cylinder
import ./fold { Fold, one }
import ./lanes { Floats, Words, all, floats, lanes, least, most, words }
import ./paper { Places }
import ./patch { Spot }
import ./picture { Picture }
import ./ramp { Span }
import ./shade
import ./shadow
import ./strip { Strip }
import ./tile { Stepper }

// Each stage of the work is done for this many tiles before the next begins. One tile's stages all
// wait for each other, and the paper that one asks for has arrived by the time that it's read.
const batch_size = 16

// The paper that the two halves of the cylinder hold under a tile.
type Layers { lower: Places, upper: Places }

// The cylinder's measures, in pixels.
type Shape { radius: F32, normal_x: F32, normal_y: F32 }

inline fn Shape.of(fold: Fold) -> Shape {
  Shape {
    radius: F32(fold.radius) / F32(one),
    normal_x: F32(fold.normal_x) / F32(one),
    normal_y: F32(fold.normal_y) / F32(one),
  }
}

inline fn Shape.layers(self, axis: Places, entries: Words) -> Layers {
  lower = floats(k => @radius * curves.angle(entries[k]))
  upper = floats(k => @radius * F32(pi) - lower[k])
  Layers { lower: @past(axis, lower), upper: @past(axis, upper) }
}

inline fn Shape.past(self, axis: Places, arcs: Floats) -> Places {
  Places {
    x: floats(k => axis.x[k] + @normal_x * arcs[k]),
    y: floats(k => axis.y[k] + @normal_y * arcs[k]),
  }
}

// `next` is the same rows of the next page. Lanes that are off the roll keep what they have.
pub simd fn paint(
  edit rows: [u32],
  strip: Strip,
  fold: Fold,
  front: Picture,
  back: Picture,
  next: [u32],
) {
  proved require strip.suits(fold)
  proved require rows.size == 2 * next.size, next.size <= tile.side * fold.sheet.width
  proved require back.width == fold.sheet.width

  claim tile.keeps(rows, old rows, 2 * fold.sheet.width, strip.curled.start, strip.curled.end)
  claim never panics

  simd.enable_gathers()
  var work = Batch {}, start = strip.curled.start
  while start < strip.curled.end {
    invariant tile.keeps(rows, old rows, 2 * fold.sheet.width, strip.curled.start, strip.curled.end)
    invariant start >= strip.curled.start and start % tile.side == 0

    tiles = Span { start, end: min(start + batch_size * tile.side, strip.curled.end) }
    cylinder.look_up(edit work.entries[..count(tiles)], strip.depth, tiles, fold)
    work.locate(tiles, strip, fold, back)
    work.paint_back(edit rows, tiles, back)
    work.finish(edit rows, tiles, strip, fold, front, next)
    start = tiles.end
  }
}

// What's known of some neighboring tiles, from one stage to the next.
type Batch {
  // From the cylinder's table.
  entries: [Words; batch_size] = [[0; lanes]; batch_size],
  // The parts of each tile's spot on the back. They're kept apart so that vectors stay aligned.
  across: [Words; batch_size] = [[0; lanes]; batch_size],
  down: [Words; batch_size] = [[0; lanes]; batch_size],
  // The back as it's lit, for a tile that shows something else too.
  outside: [Pixels; batch_size] = [[0; lanes]; batch_size],
  patches: [Int?; batch_size] = [none; batch_size],
  shows_only_back: [Bool; batch_size] = [false; batch_size],
  shows_no_back: [Bool; batch_size] = [false; batch_size],
}

inline fn Batch.spot(self, t: Int) -> Spot {
  require 0 <= t < batch_size

  Spot { across: @across[t], down: @down[t], patch: @patches[t] }
}

// Whether the first tiles that show any of the back have their spots on it.
spec fn Batch.is_located(self, tile_count: Int, back: Picture) -> Bool {
  tile_count <= batch_size
    and every t in 0..tile_count { @shows_no_back[t] or @spot(t).is_in(back) }
}

inline fn count(tiles: Span) -> Int {
  require tiles.end - tiles.start <= batch_size * tile.side

  (tiles.end - tiles.start) / tile.side
}

inline fn Batch.locate(edit self, tiles: Span, strip: Strip, fold: Fold, back: Picture) {
  proved require strip.curled.holds(tiles), not tiles.is_empty()
  proved require tiles.end - tiles.start <= batch_size * tile.side

  claim @is_located(count(tiles), back)
  claim never panics

  (sheet, shape) = (fold.sheet, Shape.of(fold))
  var x = Stepper.new(strip.axis.x, tiles.start), y = Stepper.new(strip.axis.y, tiles.start)
  for t in 0..count(tiles) {
    invariant x.is_at(strip.axis.x, tiles.start + t * tile.side)
    invariant y.is_at(strip.axis.y, tiles.start + t * tile.side)

    axis = Places { x: x.lengths(), y: y.lengths() }
    Layers { lower, upper } = shape.layers(axis, @entries[t])
    (on_back, on_front) = (upper.inset(sheet), lower.inset(sheet))
    @shows_no_back[t] = all(k => on_back[k] <= -0.5)
    @shows_only_back[t] = all(k => least(on_back[k], on_front[k]) >= 0.5)
      & strip.within_outline.has(tiles.start + t * tile.side)
    if not @shows_no_back[t] {
      spot = patch.locate(back, upper.behind(sheet))
      patch.prefetch(back, spot)
      (@across[t], @down[t], @patches[t]) = (spot.across, spot.down, spot.patch)
    }

    x.advance()
    y.advance()
  }
}

inline fn Batch.paint_back(edit self, edit rows: [u32], tiles: Span, back: Picture) {
  proved require tiles.end - tiles.start <= batch_size * tile.side, @is_located(count(tiles), back)
  proved require tile.are_in(tiles, 2 * back.width), rows.size <= tile.side * 2 * back.width

  claim tile.keeps(rows, old rows, 2 * back.width, tiles.start, tiles.end)
  claim never panics

  for t in 0..count(tiles) {
    column = tiles.start + t * tile.side
    tile.prefetch_below(rows, 2 * back.width, column)
    if @shows_no_back[t] { continue }

    spot = @spot(t)
    lit = darken(patch.fetch(back, spot), weights(k => curves.outside_shade(@entries[t][k])))
    if @shows_only_back[t] {
      tile.store(edit rows, 2 * back.width, column, lit)
    } else {
      @outside[t] = lit
    }
  }
}

// Paints the tiles that show the front, the next page or something that's off the roll.
inline fn Batch.finish(
  self,
  edit rows: [u32],
  tiles: Span,
  strip: Strip,
  fold: Fold,
  front: Picture,
  next: [u32],
) {
  proved require strip.curled.holds(tiles), not tiles.is_empty()
  proved require tiles.end - tiles.start <= batch_size * tile.side, tile.are_whole(tiles)
  proved require strip.suits(fold)
  proved require rows.size == 2 * next.size, next.size <= tile.side * fold.sheet.width

  claim tile.keeps(rows, old rows, 2 * fold.sheet.width, tiles.start, tiles.end)
  claim never panics

  (sheet, shape) = (fold.sheet, Shape.of(fold))
  (flap_shadow, roll_shadow) = (shadow.of_flap(fold), shadow.of_roll(fold))
  (x, y) = (Stepper.new(strip.axis.x, tiles.start), Stepper.new(strip.axis.y, tiles.start))
  depths = Stepper.new(strip.depth, tiles.start)
  for t in 0..count(tiles) {
    if @shows_only_back[t] { continue }

    (column, depth) = (tiles.start + t * tile.side, depths.after(t))
    axis = Places { x: x.after(t).lengths(), y: y.after(t).lengths() }
    Layers { lower, upper } = shape.layers(axis, @entries[t])
    on_back = upper.cover(sheet)
    paper = if all(k => on_back[k] == 256) {
      words(k => @outside[t][k])
    } else {
      shaded =
        shade.darkened(patch.sample(front, lower), flap_shadow, upper.squared_distance(sheet))
      mix(darken(shaded, weights(k => curves.inside_shade(@entries[t][k]))), @outside[t], on_back)
    }

    (on_front, deep) = (lower.cover(sheet), depth.lengths())
    shown = weights(k => min(on_front[k], weight(shape.radius + 0.5 - deep[k])))
    painted = if all(k => shown[k] == 256) {
      paper
    } else {
      beside = lower.squared_distance(sheet)
      apart = floats(k => most(deep[k] - shape.radius, 0.0))
      under = tile.load(next, sheet.width, column - sheet.left_edge())
      squared = floats(k => beside[k] + apart[k] * apart[k])
      mix(shade.darkened(under, roll_shadow, squared), paper, shown)
    }

    tile.store_between(edit rows, 2 * sheet.width, column, painted, depth, 0, fold.radius + one / 2)
  }
}
