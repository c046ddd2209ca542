// Reads the cylinder's table for one tile after another.
//
// On a large roll, a tile's entries are close together. Loading them all and shuffling them is then
// faster than a gather.

part proofs/cylinder

import ./curves { table_index, table_steps }
import ./fold { Fold, Radius, one }
import ./lanes { Lane, Words, lanes, less, pick_128, words }
import ./ramp { Column, Span }
import ./strip { curl_slack }
import ./tile { StripRamps, Stepper }

const last_row = table_steps / lanes

// The table again, a vector to a row, with room for the widest window to start at its last entry.
const rows: [Words; last_row + 16] = in_rows()

fn in_rows() -> [Words; last_row + 16] {
  var table = [[u32(0); lanes]; last_row + 16]
  for step, entry in curves.cylinder { table[step / lanes][step % lanes] = entry }
  table
}

// Steps are estimated in fixed point, with this many bits of fraction. That keeps the error to a
// sixteenth of a step on the largest roll, and the estimate within 64 bits on the smallest.
const step_bits = 32
const one_step = 1 << step_bits

// A row has `lanes` steps, which is 1 << 4, so shifting an estimate by this gives its row.
const row_bits = step_bits + 4

// Fills `entries` for the first tiles of `tiles`.
pub inline fn look_up(edit entries: [Words], depth: StripRamps, tiles: Span, fold: Fold) {
  proved require depth.can_step(tiles), not tiles.is_empty()
  proved require entries.size * tile.side <= tiles.end - tiles.start
  proved require depth.stay_within(fold.radius / one + curl_slack, tiles)

  claim never panics

  scale = steps_per_unit(fold.radius)
  var depths = Stepper.new(depth, tiles.start)

  // No lane's step is before `first`, or as many as `step_count` after it. A window starts up to a
  // row earlier still.
  per_unit = table_steps * one_step / fold.radius
  step_count = (depth.greatest(0) - depth.least(0)) * per_unit / one_step + 4
  proof estimate_fits(depth.least(tiles.start), fold.radius)
  var first = depth.least(tiles.start) * per_unit - one_step
  stride = tile.side * depth.step * per_unit

  for t in 0..entries.size {
    invariant depths.is_at(depth, tiles.start + t * tile.side)
    invariant first == depth.least(tiles.start + t * tile.side) * per_unit - one_step

    steps = words(k => u32(table_index(F32(depths.values[k]) * scale)))
    row = (first >> row_bits).clamp(0, last_row)

    // Every lane is in the window that's loaded for it.
    prove every k in 0..lanes { 0 <= Int(steps[k]) - row * lanes < step_count + lanes } by {
      step_is_in_window(depth, tiles.start + t * tile.side, k, depths.values[k], fold.radius)
    }

    near = words(k => less(steps[k], u32(row * lanes)))
    entries[t] = if step_count <= 128 - lanes {
      window(row, near)
    } else if step_count <= 256 - lanes {
      (low, high) = (window(row, near), window(row + 8, near))
      words(k => if near[k] & 128 == 0 { low[k] } else { high[k] })
    } else {
      words(k => curves.cylinder[steps[k]])
    }

    depths.advance()
    prove depth.is_within(fold.radius / one + curl_slack, tiles.start + t * tile.side)
    proof estimate_fits(depth.least(tiles.start + t * tile.side), fold.radius)
    first += stride
  }
}

inline fn steps_per_unit(radius: Radius) -> F32 {
  F32(table_steps) / (F32(radius) / F32(one)) / F32(one)
}

inline fn window(first_row: Int, indexes: Words) -> Words {
  var loaded = [[u32(0); lanes]; 8]
  for i in 0..8 {
    for k in 0..lanes { loaded[i][k] = rows[first_row + i][k] }
  }

  pick_128(loaded, indexes)
}
