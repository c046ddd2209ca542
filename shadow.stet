// How wide and how dark the shadows of a fold are.

import ./curves { table_steps }
import ./fold { Fold, Roundness, max_radius, one }
import ./sheet { Point, Sheet }

// The wider shadow is `of_roll`'s, and this is its reach on the largest roll. A page's side and
// this together have to be within `band.max_stray`.
pub const max_reach = one + max_radius * 3 / 2

// A shadow takes `strength` of the light at the paper's edge, and none at `reach` from it, which is
// a fixed-point length.
pub data Shadow { reach: Int where one <= it <= max_reach, strength: F32 }

// Turns the square of a distance in pixels into a step of the falloff table.
pub inline fn Shadow.steps_per_square(self) -> F32 {
  reach = F32(@reach) / F32(one)
  F32(table_steps) / (reach * reach)
}

// The strengths when the paper is well clear of the book. A stronger shadow needs more cells in
// fade.stet.
pub const flap_strength: F32 = 0.4
pub const roll_strength: F32 = 0.6

// The shadow that the back of the sheet casts on whatever it hangs over.
pub fn of_flap(fold: Fold) -> Shadow {
  Shadow { reach: one + fold.radius, strength: flap_strength * lift(fold) }
}

// The shadow that the cylinder casts on the next page.
pub fn of_roll(fold: Fold) -> Shadow {
  Shadow { reach: one + fold.radius * 3 / 2, strength: roll_strength * lift(fold) }
}

// Shadows fade as the roll shrinks below a fiftieth of the page, so none pops in or out.
fn lift(fold: Fold) -> F32 {
  if not fold.casts_shadows { return 0.0 }
  min(1.0, F32(fold.radius) * 50.0 / F32(fold.sheet.width * one))
}

// At a roundness of 0, neither shadow takes any light, whatever the page's size.
pub proof fn a_crease_casts_none(sheet: Sheet, held: Point, roundness: Roundness, setback: F64) {
  require roundness == 0.0, sheet.is_in_bounds(held), not sheet.is_past_edge(held)

  claim if Fold.find(sheet, held, roundness, setback) is some(fold) {
    of_flap(fold).strength == 0.0 and of_roll(fold).strength == 0.0
  }
}
