// The falloff table again, in a form that a shadow beside a straight edge can read without a
// gather.
//
// It's cut into cells of equal distance, so that the cells under one tile are close together.
// They're small enough that the shade changes once at most in each.

import ./color { Light, Lights, light, weight }
import ./curves { table_index, table_steps }
import ./shadow

// The cells that are loaded for one tile.
pub const window = 32

// The cells before the paper's edge and after the shadow's end, where a tile may stick out.
pub const margin = 96

// A cell is still right this far beyond its ends, in cells, so finding one needn't be exact.
const overlap = 1.0 / 32.0

// Room for the larger of the two tables below.
const max_cells = 640
const size = max_cells + 2 * margin + window

pub type Cells = Int where 1 <= it <= max_cells

pub data Fade {
  strength: F32,
  // How many there are from the paper's edge to the end of the shadow's reach.
  cells: Cells,
  // The step of the falloff table at which each cell's shade changes.
  changes: [F32; size],
  // The light that's left before that step, and in the high half the light from there on.
  lights: [Lights; size],
}

// A stronger shadow goes through more shades, so each has a thousand cells for a strength of 1.
// With too few, one would hold three shades, and `fade` would stop the build. With more, a tile
// would cover more of them, so only wider shadows would fit in a `window`.
const flap_cells = 400
const roll_cells = 600

pub const of_flap: Fade = fade(shadow.flap_strength, flap_cells)
pub const of_roll: Fade = fade(shadow.roll_strength, roll_cells)

fn fade(strength: F32, cells: Cells) -> Fade {
  var changes = [F32(0); size], lights: [Lights; size] = [0; size]
  for i in 0..size {
    first = step_at((F64(i - margin) - overlap) / F64(cells))
    last = step_at((F64(i - margin + 1) + overlap) / F64(cells))
    var change = first
    while change < last and light_at(strength, change) == light_at(strength, first) { change += 1 }
    if light_at(strength, change) != light_at(strength, last) { panic("a cell has three shades") }
    changes[i] = F32(change)
    lights[i] = light_at(strength, first) | (light_at(strength, last) << 16)
  }

  Fade { strength, cells, changes, lights }
}

// The step of the falloff table, at a share of the shadow's reach.
fn step_at(share: F64) -> Int { table_index(F32(max(share, 0.0).powi(2) * F64(table_steps))) }

fn light_at(strength: F32, step: Int) -> Light { light(weight(strength * curves.falloff[step])) }
