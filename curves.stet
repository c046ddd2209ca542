// The curve tables. They're worked out when the program is built, and serve a roll of any size.

import math { pi }
import ./color { Weight }

// At 4,096 steps, a table moves the picture by half a pixel at most, even on the largest roll.
pub const table_steps = 4096

// The nearest entry of a curve table. Past its end, the last entry holds.
pub inline fn table_index(position: F32) -> Int { (position + 0.5).to_int_clamped(0, table_steps) }

// The cylinder as seen from above, from its axis to its outline. Each entry is packed into one
// number so that one load gets it all, and the functions below take it apart.
pub const cylinder: [u32; table_steps + 1] = cylinder_table()

// How far around the cylinder its lower half is here, in radians. The upper half is at pi less
// that.
pub inline fn angle(entry: u32) -> F32 { F32(entry & 0xffff) * F32(pi / 2.0 / 65_535.0) }

// How much light the inside of the roll has lost, in 256ths. That's the front of the page.
pub inline fn inside_shade(entry: u32) -> Weight { (entry >> 16) & 255 }

// The same for the outside, which is the back of the page.
pub inline fn outside_shade(entry: u32) -> Weight { entry >> 24 }

// A shadow's share of its full strength, from the paper's edge to the end of its reach. It goes by
// the square of the distance, which rounds a shadow's corners without a square root.
pub const falloff: [F32; table_steps + 1] = falloff_table()

fn falloff_table() -> [F32; table_steps + 1] {
  var entries = [F32(0); table_steps + 1]
  for step in 0..=table_steps {
    left = 1.0 - (F32(step) / F32(table_steps)).sqrt()
    entries[step] = left * left
  }

  entries
}

fn cylinder_table() -> [u32; table_steps + 1] {
  var entries = [u32(0); table_steps + 1]
  for step in 0..=table_steps {
    sine = F64(step) / F64(table_steps)
    radians = sine.asin()

    // The light is overhead, so paper darkens as it steepens. Level paper isn't shaded at all,
    // which hides the seams with the flat spans.
    steepness = 1.0 - radians.cos()
    entries[step] = scaled(radians / (pi / 2.0), 65_535)
      | (scaled(0.25 * sine * sine + 0.3 * steepness, 256) << 16)
      | (scaled(0.1 * sine + 0.35 * steepness, 256) << 24)
  }

  entries
}

fn scaled(share: F64, whole: u16) -> u32 {
  u32((share * F64(whole)).round().to_int(0, whole) else panic("a share is from 0 to 1"))
}
