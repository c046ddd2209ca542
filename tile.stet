// Reads, writes and steps over tiles, which are squares of four pixels by four. A vector holds one,
// row after row.

part proofs/tile

import ./color { Pixels }
import ./fold { one }
import ./lanes { Floats, Lane, all, floats, lanes, words }
import ./picture
import ./ramp { Column, Length, Span, Step }

pub const side = 4

// The width of a page or of a frame.
pub type Width = Int where 1 <= it <= 2 * picture.max_side

// A tile's first column, which may be off the page that it's read from.
pub type Start = Int where -2 * picture.max_side <= it <= 2 * picture.max_side

// Whether a span is whole tiles, each of which starts inside rows of that width.
pub spec fn are_in(tiles: Span, width: Int) -> Bool {
  are_whole(tiles) and 0 <= tiles.start and tiles.end < width + side
}

pub spec fn are_whole(tiles: Span) -> Bool { tiles.start % side == 0 and tiles.end % side == 0 }

// The fewest tiles that cover a span. Tiles start at multiples of their side.
pub fn over(span: Span) -> Span {
  if span.is_empty() { return Span { start: 0, end: 0 } }
  Span { start: span.start.round_down(side), end: span.end.round_up(side) }
}

// The tiles that are wholly inside a span.
pub fn inside(span: Span) -> Span {
  start = span.start.round_up(side)
  Span { start, end: max(start, span.end.round_down(side)) }
}

// Asks for a line of the cache from the next four rows, which may not exist. A line is four tiles
// wide, so each tile asks for a different row's.
pub inline fn prefetch_below(rows: [u32], width: Width, column: Start) {
  rows.prefetch((side + ((column >> 2) & 3)) * width + column)
}

// Reads the tile at `column` from up to four rows. What's outside them is 0.
pub inline fn load(rows: [u32], width: Width, column: Start) -> Pixels {
  proved require rows.size <= side * width

  if is_whole(rows, width, column) { return load_whole(rows, width, column) }

  part = load_part(rows, width, column)
  words(k => part[k])
}

// Whether rows are as they were, outside the columns from `start` up to `end`.
pub spec fn keeps(now: [u32], was: [u32], width: Width, start: Int, end: Int) -> Bool {
  now.size == was.size and every i in 0..now.size { start <= i % width < end or now[i] == was[i] }
}

// An index that's in a row is that far along it.
pub proof fn indexes_of_row(row: Int, width: Width) {
  require row >= 0

  claim every i in row * width..row * width + width {
    i / width == row and i % width == i - row * width
  }
}

// Writes as much of a tile as is inside the rows.
pub inline fn store(edit rows: [u32], width: Width, column: Start, pixels: Pixels) {
  proved require rows.size <= side * width, 0 <= column < width

  claim keeps(rows, old rows, width, column, column + side)

  if is_whole(rows, width, column) {
    store_whole(edit rows, width, column, pixels)
  } else {
    store_part(edit rows, width, column, words(k => pixels[k]))
  }
}

// Writes only the lanes whose `depth` is at least `low` and under `high`.
pub inline fn store_between(
  edit rows: [u32],
  width: Width,
  column: Start,
  pixels: Pixels,
  depth: Stepper,
  low: Int,
  high: Int,
) {
  proved require rows.size <= side * width, 0 <= column < width

  claim keeps(rows, old rows, width, column, column + side)

  (from, to) = (i32(low), i32(high))
  if all(k => (from <= depth.values[k]) & (depth.values[k] < to)) {
    store(edit rows, width, column, pixels)
  } else {
    before = load(rows, width, column)
    store(
      edit rows,
      width,
      column,
      words(k => if (from <= depth.values[k]) & (depth.values[k] < to) {
        pixels[k]
      } else {
        before[k]
      }),
    )
  }
}

pub inline fn load_whole(rows: [u32], width: Width, column: Start) -> Pixels {
  require is_whole(rows, width, column)

  var pixels = [u32(0); lanes]
  for row in 0..side {
    for k in 0..side { pixels[row * side + k] = rows[row * width + column + k] }
  }

  pixels
}

pub inline fn store_whole(edit rows: [u32], width: Width, column: Start, pixels: Pixels) {
  require is_whole(rows, width, column)

  claim keeps(rows, old rows, width, column, column + side)

  for row in 0..side {
    for k in 0..side { rows[row * width + column + k] = pixels[row * side + k] }
  }
}

inline fn is_whole(rows: [u32], width: Width, column: Start) -> Bool {
  0 <= column <= width - side and rows.size == side * width
}

// These two copy whole slices. With a loop over single pixels, the functions that call them would
// lose their versions for AVX-512, which `stet build -v` lists.
fn load_part(rows: [u32], width: Width, column: Start) -> Pixels {
  require rows.size <= side * width

  Span { start, end } =
    Span { start: 0, end: width }.within(Span { start: column, end: column + side })
  var pixels = [u32(0); lanes]
  if start == end { return pixels }
  for row in 0..rows.size / width {
    pixels.chunk(row, side)[start - column..end - column]
      .copy_from(rows.chunk(row, width)[start..end])
  }

  pixels
}

fn store_part(edit rows: [u32], width: Width, column: Start, pixels: Pixels) {
  require rows.size <= side * width, 0 <= column < width

  claim keeps(rows, old rows, width, column, column + side)

  end = min(column + side, width)
  for row in 0..rows.size / width {
    rows.chunk(row, width)[column..end].copy_from(pixels.chunk(row, side)[..end - column])
  }
}

// A `Ramp` for each of a strip's four rows. `BandRamps` is the same for sixteen.
pub type StripRamps { pub readonly starts: [Length; side], pub readonly step: Step }
  claim ramp.are_gradual(@starts[0], @starts[1], @starts[2], @starts[3])

pub inline fn StripRamps.new(starts: [Length; side], step: Step) -> StripRamps {
  proved require ramp.are_gradual(starts[0], starts[1], starts[2], starts[3])

  StripRamps { starts, step }
}

// The exact value in a lane of the tile at `column`.
pub spec fn StripRamps.lane(self, column: Int, k: Lane) -> Int {
  @starts[k / side] + @step * column + @step * (k % side)
}

// Whether the first row's value at `column` is at most so many pixels from 0.
pub spec fn StripRamps.is_within(self, pixels: Int, column: Int) -> Bool {
  -pixels * one <= @starts[0] + @step * column <= pixels * one
}

pub spec fn StripRamps.stay_within(self, pixels: Int, tiles: Span) -> Bool {
  every column in tiles.start..tiles.end { @is_within(pixels, column) }
}

// Whether all of `tiles` are on a side of that length, and each covers five pixels at most.
pub spec fn StripRamps.lie_flat(self, length: Int, tiles: Span) -> Bool {
  @greatest(0) - @least(0) <= 5 * one and every row in 0..side {
    every x in tiles.start..tiles.end { @is_on_side(length, row, x) }
  }
}

pub spec fn StripRamps.is_on_side(self, length: Int, row: Int, x: Int) -> Bool {
  0 <= row < side and 0 <= @starts[row] + @step * x <= length * one
}

// Whether a `Stepper` can go over all of `tiles`.
pub spec fn StripRamps.can_step(self, tiles: Span) -> Bool { @stay_within(max_pixels, tiles) }

// The least and the greatest of the values on the tile at `column`.
pub inline fn StripRamps.least(self, column: Column) -> Int {
  min(@starts[0], @starts[side - 1]) + @step * column + min(0, @step * (side - 1))
}

pub inline fn StripRamps.greatest(self, column: Column) -> Int {
  max(@starts[0], @starts[side - 1]) + @step * column + max(0, @step * (side - 1))
}

// Both of those, over all of `tiles`.
pub inline fn StripRamps.range(self, tiles: Span) -> (Int, Int) {
  proved require tiles.start >= 0

  (first, last) = (tiles.start, tiles.end - side)
  (min(@least(first), @least(last)), max(@greatest(first), @greatest(last)))
}

pub inline fn StripRamps.plus(self, amount: Length) -> StripRamps {
  proved require (@starts[0] + amount).abs() <= 1 << 35

  [a, b, c, d] = @starts
  StripRamps { starts: [a + amount, b + amount, c + amount, d + amount], step: @step }
}

pub inline fn StripRamps.negated(self) -> StripRamps {
  var starts: [Length; side] = [0; side]
  for row in 0..side { starts[row] = -@starts[row] }
  StripRamps { starts, step: -@step }
}

// Ramps that stay within this many pixels of 0 leave room in 32 bits for a tile's other lanes.
pub const max_pixels = 32_000

// The values of some ramps on one tile after another.
pub type Stepper {
  pub readonly values: [i32; lanes],
  stride: i32,
  ramps: ProofOnly<StripRamps>,
  column: ProofOnly<Int>,
}
  // Nothing has wrapped, in any lane.
  claim every k in 0..lanes { Int(@values[k]) == @ramps.lane(@column, k) }
  claim Int(@stride) == side * @ramps.step

pub spec fn Stepper.is_at(self, ramps: StripRamps, column: Int) -> Bool {
  identical(@ramps, ramps) and @column == column
}

// Starts at the tile at `column`.
pub inline fn Stepper.new(ramps: StripRamps, column: Column) -> Stepper {
  proved require ramps.is_within(max_pixels, column)

  claim result.is_at(ramps, column)

  (step, moved) = (i32(ramps.step), i32.wrap(ramps.step * column))
  var starts = [i32(0); side], values = [i32(0); lanes]
  for row in 0..side { starts[row] = i32.wrap(ramps.starts[row]) }
  for k in 0..lanes {
    // The sum fits, so it's right even if its parts have wrapped.
    prove ramps.lane(column, k).abs() <= (max_pixels + 16) * one
    values[k] = starts[k / side] +% moved +% step * i32(k % side)
  }

  Stepper { values, stride: step * side, ramps: proof_only(ramps), column: proof_only(column) }
}

pub inline fn Stepper.advance(edit self) {
  proved require @ramps.is_within(max_pixels, @column), @column <= ramp.max_column

  claim @is_at(old @ramps, old @column + side)

  for k in 0..lanes { @values[k] = @values[k] +% @stride }

  @column = proof_only(@column + side)
}

// The stepper as it will be after `count` more tiles.
pub inline fn Stepper.after(self, count: Count) -> Stepper {
  proved require @ramps.is_within(max_pixels, @column + count * side), @column <= ramp.max_column

  claim result.is_at(@ramps, @column + count * side)

  moved = @stride *% i32(count)
  var values = [i32(0); lanes]
  for k in 0..lanes { values[k] = @values[k] +% moved }

  Stepper { ..self, values, column: proof_only(@column + count * side) }
}

// So many strides fit in 32 bits.
pub type Count = Int where 0 <= it < 4096

// The values, in pixels.
pub inline fn Stepper.lengths(self) -> Floats { floats(k => F32(@values[k]) * (1.0 / F32(one))) }
