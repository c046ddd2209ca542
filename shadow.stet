// How wide and how dark the shadows of a fold are.

import ./fold { Fold, one }

// A shadow takes `strength` of the light at the paper's edge, and none at `reach` from it, which is
// a fixed-point length.
pub data Shadow { reach: Int, strength: F32 }

// The shadow that the back of the sheet casts on whatever it hangs over.
pub fn of_flap(fold: Fold) -> Shadow {
  Shadow { reach: one + fold.radius, strength: 0.4 * lift(fold) }
}

// The shadow that the cylinder casts on the next page.
pub fn of_roll(fold: Fold) -> Shadow {
  Shadow { reach: one + fold.radius * 3 / 2, strength: 0.6 * lift(fold) }
}

// Shadows fade as the roll shrinks below a fiftieth of the page, so none pops in or out.
fn lift(fold: Fold) -> F32 {
  min(1.0, F32(fold.radius) * 50.0 / F32(fold.sheet.width * one))
}
