// Reads, writes and steps over tiles, which are squares of four pixels by four. A vector holds one,
// row after row.

import ./color { Pixels }
import ./fold { one }
import ./lanes { Floats, all, floats, lanes, words }
import ./ramp { Span }

pub const side = 4

// The fewest tiles that cover a span. Tiles start at multiples of their side.
pub fn over(span: Span) -> Span {
  if span.is_empty() { return Span { start: 0, end: 0 } }
  Span { start: span.start.round_down(side), end: span.end.round_up(side) }
}

// The tiles that are wholly inside a span.
pub fn inside(span: Span) -> Span {
  start = span.start.round_up(side)
  Span { start, end: max(start, span.end.round_down(side)) }
}

// Asks for a line of the cache from the next four rows, which may not exist. A line is four tiles
// wide, so each tile asks for a different row's.
pub inline fn prefetch_below(rows: [u32], width: Size, column: Int) {
  rows.prefetch((side + ((column >> 2) & 3)) * width + column)
}

// Reads the tile at `column` from up to four rows. What's outside them is 0.
pub inline fn load(rows: [u32], width: Size, column: Int) -> Pixels {
  if is_whole(rows, width, column) { return load_whole(rows, width, column) }

  part = load_part(rows, width, column)
  words(k => part[k])
}

// Writes as much of a tile as is inside the rows.
pub inline fn store(edit rows: [u32], width: Size, column: Int, pixels: Pixels) {
  if is_whole(rows, width, column) {
    store_whole(edit rows, width, column, pixels)
  } else {
    store_part(edit rows, width, column, words(k => pixels[k]))
  }
}

// Writes only the lanes whose `depth` is at least `low` and under `high`.
pub inline fn store_between(
  edit rows: [u32],
  width: Size,
  column: Int,
  pixels: Pixels,
  depth: Stepper,
  low: Int,
  high: Int,
) {
  (from, to) = (i32(low), i32(high))
  if all(k => (from <= depth.values[k]) & (depth.values[k] < to)) {
    store(edit rows, width, column, pixels)
  } else {
    before = load(rows, width, column)
    store(
      edit rows,
      width,
      column,
      words(k => if (from <= depth.values[k]) & (depth.values[k] < to) {
        pixels[k]
      } else {
        before[k]
      }),
    )
  }
}

pub inline fn load_whole(rows: [u32], width: Size, column: Int) -> Pixels {
  require is_whole(rows, width, column)

  var pixels = [u32(0); lanes]
  for row in 0..side {
    for k in 0..side { pixels[row * side + k] = rows[row * width + column + k] }
  }

  pixels
}

pub inline fn store_whole(edit rows: [u32], width: Size, column: Int, pixels: Pixels) {
  require is_whole(rows, width, column)

  for row in 0..side {
    for k in 0..side { rows[row * width + column + k] = pixels[row * side + k] }
  }
}

inline fn is_whole(rows: [u32], width: Size, column: Int) -> Bool {
  0 <= column <= width - side and rows.size == side * width
}

// These two copy whole slices. With a loop over single pixels, the functions that call them would
// lose their versions for AVX-512, which `stet build -v` lists.
fn load_part(rows: [u32], width: Size, column: Int) -> Pixels {
  Span { start, end } =
    Span { start: 0, end: width }.within(Span { start: column, end: column + side })
  var pixels = [u32(0); lanes]
  if start == end { return pixels }
  for row in 0..rows.size / width {
    pixels.chunk(row, side)[start - column..end - column]
      .copy_from(rows.chunk(row, width)[start..end])
  }

  pixels
}

fn store_part(edit rows: [u32], width: Size, column: Int, pixels: Pixels) {
  end = min(column + side, width)
  for row in 0..rows.size / width {
    rows.chunk(row, width)[column..end].copy_from(pixels.chunk(row, side)[..end - column])
  }
}

// Four rows' ramps. Each starts within a pixel or so of the one above.
pub data Ramps { starts: [Int; side], step: Int where -2 * one <= it <= 2 * one }

// The least and the greatest of the values on the tile at `column`.
pub inline fn Ramps.least(self, column: Int) -> Int {
  min(@starts[0], @starts[side - 1]) + @step * column + min(0, @step * (side - 1))
}

pub inline fn Ramps.greatest(self, column: Int) -> Int {
  max(@starts[0], @starts[side - 1]) + @step * column + max(0, @step * (side - 1))
}

// Both of those, over all of `tiles`.
pub inline fn Ramps.range(self, tiles: Span) -> (Int, Int) {
  (first, last) = (tiles.start, tiles.end - side)
  (min(@least(first), @least(last)), max(@greatest(first), @greatest(last)))
}

pub inline fn Ramps.plus(self, amount: Int) -> Ramps {
  var starts = [0; side]
  for row in 0..side { starts[row] = @starts[row] + amount }
  Ramps { starts, step: @step }
}

pub inline fn Ramps.negated(self) -> Ramps {
  var starts = [0; side]
  for row in 0..side { starts[row] = -@starts[row] }
  Ramps { starts, step: -@step }
}

// This leaves room for a tile's other lanes in 32 bits. A span never strays that far from the page.
type Position = Int where -32_750 * one <= it <= 32_750 * one

// The values of some ramps on one tile after another.
pub type Stepper { pub readonly values: [i32; lanes], stride: i32 }

// Starts at the first of `tiles`. Both ends are checked here, so nothing on the way wraps.
pub inline fn Stepper.new(ramps: Ramps, tiles: Span) -> Stepper {
  for column in [tiles.start, tiles.end] { _: Position = ramps.starts[0] + ramps.step * column }

  (step, moved) = (i32(ramps.step), i32.wrap(ramps.step * tiles.start))
  var starts = [i32(0); side], values = [i32(0); lanes]
  for row in 0..side { starts[row] = i32.wrap(ramps.starts[row]) }
  for k in 0..lanes {
    values[k] = starts[k / side] +% moved +% step * i32(k % side)
  }

  Stepper { values, stride: step * side }
}

pub inline fn Stepper.advance(edit self) {
  for k in 0..lanes { @values[k] = @values[k] +% @stride }
}

// The stepper as it will be after `count` more tiles.
pub inline fn Stepper.after(self, count: Int) -> Stepper {
  moved = @stride *% i32.wrap(count)
  var values = [i32(0); lanes]
  for k in 0..lanes { values[k] = @values[k] +% moved }
  Stepper { values, stride: @stride }
}

// The values, in pixels.
pub inline fn Stepper.lengths(self) -> Floats { floats(k => F32(@values[k]) * (1.0 / F32(one))) }
