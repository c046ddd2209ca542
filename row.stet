// Divides a row of the frame into spans, by which part of the paper each pixel shows.
//
// This is the plain version. The renderer uses band.stet, which is checked against it.

import math { pi }
import ./fold { Fold, one }
import ./ramp { Ramp, Span }
import ./shadow
import ./sheet { Sheet }

// The paper that's seen along a row, as fixed-point positions on the front of the turning page.
pub data Track { x: Ramp, y: Ramp }

// The columns of `span` at which the track is on the page, once that's grown by `margin` all round.
pub fn Track.on_page(self, sheet: Sheet, margin: Int, span: Span) -> Span {
  across = @x.between(-margin, sheet.width * one + margin, span)
  @y.between(-margin, sheet.height * one + margin, across)
}

pub data Row {
  // The depth of each pixel's center.
  depth: Ramp,
  // Follows the flap, which is the paper that has come over the top and lies face down.
  flap: Track,
  // Follows the point of the axis that's nearest to each pixel.
  axis: Track,
  // Follows the paper on the cylinder's outline, where it's edge on.
  rim: Track,
  // The book as it was before the turn. The flap may cover some of it.
  flat: Span,
  // The part of `flat` that the flap touches.
  reversed: Span,
  // The cylinder, with half a pixel more for its soft edge.
  curled: Span,
  // The next page.
  revealed: Span,
  // The parts of `flat` and of `revealed` that a shadow can reach.
  flap_shadow: Span,
  roll_shadow: Span,
}

pub fn Row.of(fold: Fold, y: Int) -> Row {
  require 0 <= y < fold.sheet.height

  // Every pixel is in exactly one of the three spans that make up the row.
  claim every x in 0..2 * fold.sheet.width {
    Int(result.flat.has(x)) + Int(result.curled.has(x)) + Int(result.revealed.has(x)) == 1
  }

  // No gap opens on the far side of the spine.
  claim every x in 0..2 * fold.sheet.width {
    if (x < fold.sheet.width) == fold.sheet.corner.is_right { result.flat.has(x) }
  }

  columns = Span { start: 0, end: 2 * fold.sheet.width }
  depth = depth_along(fold, y)
  flat = depth.below(0, columns)
  flap = track(fold, y, arc(fold, pi), 2)
  rim = track(fold, y, arc(fold, pi / 2.0), 1)
  outline = fold.radius + one / 2
  revealed = depth.at_least(outline, columns)
  roll_reach = shadow.of_roll(fold).reach
  Row {
    depth,
    flap,
    axis: track(fold, y, 0, 1),
    rim,
    flat,
    reversed: flap.on_page(fold.sheet, one / 2, flat),
    curled: depth.between(0, outline, columns),
    revealed,
    flap_shadow: flap.on_page(fold.sheet, shadow.of_flap(fold).reach, flat),
    roll_shadow: rim.on_page(
      fold.sheet,
      roll_reach,
      depth.below(fold.radius + roll_reach, revealed),
    ),
  }
}

fn depth_along(fold: Fold, y: Int) -> Ramp {
  Ramp { start: fold.depth(0, y) + ((fold.normal_x + fold.normal_y) >> 1), step: fold.normal_x }
}

// The length of paper that goes `angle` radians around the cylinder.
pub fn arc(fold: Fold, angle: F64) -> Int {
  (F64(fold.radius) * angle).round().to_int() else panic("a radius is small")
}

// Follows the point that's `ahead - mirrors * depth` along the fold's normal from each pixel. One
// mirror takes a pixel to the axis, and two take it to its reflection.
fn track(fold: Fold, y: Int, ahead: Int, mirrors: Int) -> Track {
  moved = Ramp {
    start: ahead - mirrors * depth_along(fold, y).start,
    step: -mirrors * fold.normal_x,
  }

  Track {
    x: Ramp {
      start: one / 2 - fold.sheet.left_edge() * one + times(fold.normal_x, moved.start),
      step: one + times(fold.normal_x, moved.step),
    },
    y: Ramp {
      start: one / 2 + y * one + times(fold.normal_y, moved.start),
      step: times(fold.normal_y, moved.step),
    },
  }
}

pub inline fn times(a: Int, b: Int) -> Int { (a * b + one / 2) >> 16 }
