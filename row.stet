// Divides a row of the frame into spans, by which part of the paper each pixel shows.
//
// This is the plain version. The renderer uses band.stet, which is proved to agree with it.

import math { pi }
import ./fold { Component, Fold, one }
import ./ramp { Length, Ramp, Span }
import ./shadow
import ./sheet { Sheet }

// The paper that's seen along a row, as fixed-point positions on the front of the turning page.
pub data Track { x: Ramp, y: Ramp }

// The columns of `span` at which the track is on the page, once that's grown by `margin` all round.
pub fn Track.on_page(self, sheet: Sheet, margin: Length, span: Span) -> Span {
  claim every x: Int {
    result.has(x) == (span.has(x) and @is_on_page(sheet, margin, x))
  }

  across = @x.between(-margin, sheet.width * one + margin, span)
  @y.between(-margin, sheet.height * one + margin, across)
}

pub spec fn Track.is_on_page(self, sheet: Sheet, margin: Int, x: Int) -> Bool {
  -margin <= @x.start + @x.step * x < sheet.width * one + margin
    and -margin <= @y.start + @y.step * x < sheet.height * one + margin
}

pub data Row {
  // The depth of each pixel's center.
  depth: Ramp,
  // Follows the flap, which is the paper that has come over the top and lies face down.
  flap: Track,
  // Follows the point of the axis that's nearest to each pixel.
  axis: Track,
  // Follows the paper on the cylinder's outline, where it's edge on.
  rim: Track,
  // The book as it was before the turn. The flap may cover some of it.
  flat: Span,
  // The part of `flat` that the flap touches.
  reversed: Span,
  // The cylinder, with half a pixel more for its soft edge.
  curled: Span,
  // The next page.
  revealed: Span,
  // The parts of `flat` and of `revealed` that a shadow can reach.
  flap_shadow: Span,
  roll_shadow: Span,
}

// These three say whether column `x` is in just the spans that it should be.
pub spec fn Row.sorts_by_depth(self, fold: Fold, x: Int) -> Bool {
  (depth, outline) = (@depth.start + @depth.step * x, fold.radius + one / 2)
  is_in_frame = 0 <= x < 2 * fold.sheet.width
  @flat.has(x) == (is_in_frame and depth < 0)
    and @curled.has(x) == (is_in_frame and 0 <= depth < outline)
    and @revealed.has(x) == (is_in_frame and outline <= depth)
}

pub spec fn Row.sorts_by_flap(self, fold: Fold, x: Int) -> Bool {
  reach = shadow.of_flap(fold).reach
  @reversed.has(x) == (@flat.has(x) and @flap.is_on_page(fold.sheet, one / 2, x))
    and @flap_shadow.has(x) == (@flat.has(x) and @flap.is_on_page(fold.sheet, reach, x))
}

pub spec fn Row.sorts_by_rim(self, fold: Fold, x: Int) -> Bool {
  reach = shadow.of_roll(fold).reach
  is_near = @depth.start + @depth.step * x < fold.radius + reach
  @roll_shadow.has(x) == (@revealed.has(x) and is_near and @rim.is_on_page(fold.sheet, reach, x))
}

pub fn Row.of(fold: Fold, y: Int) -> Row {
  require 0 <= y < fold.sheet.height

  // Every pixel is in exactly one of the three spans that make up the row.
  claim every x in 0..2 * fold.sheet.width {
    Int(result.flat.has(x)) + Int(result.curled.has(x)) + Int(result.revealed.has(x)) == 1
  }

  // No gap opens on the far side of the spine.
  claim every x in 0..2 * fold.sheet.width {
    if (x < fold.sheet.width) == fold.sheet.corner.is_right { result.flat.has(x) }
  }

  claim every x: Int { result.sorts_by_depth(fold, x) }
  claim every x: Int { result.sorts_by_flap(fold, x) }
  claim every x: Int { result.sorts_by_rim(fold, x) }
  claim result.follows(fold, y)
  claim never panics

  columns = Span { start: 0, end: 2 * fold.sheet.width }
  depth = depth_along(fold, y)
  flat = depth.below(0, columns)
  flap = track(fold, y, arc(fold, pi), 2)
  rim = track(fold, y, arc(fold, pi / 2.0), 1)
  outline = fold.radius + one / 2
  revealed = depth.at_least(outline, columns)
  roll_reach = shadow.of_roll(fold).reach
  Row {
    depth,
    flap,
    axis: track(fold, y, 0, 1),
    rim,
    flat,
    reversed: flap.on_page(fold.sheet, one / 2, flat),
    curled: depth.between(0, outline, columns),
    revealed,
    flap_shadow: flap.on_page(fold.sheet, shadow.of_flap(fold).reach, flat),
    roll_shadow: rim.on_page(
      fold.sheet,
      roll_reach,
      depth.below(fold.radius + roll_reach, revealed),
    ),
  }
}

// Whether its ramps are those of row `y`.
pub spec fn Row.follows(self, fold: Fold, y: Int) -> Bool {
  0 <= y < fold.sheet.height
    and @depth == depth_along(fold, y)
    and @flap == track(fold, y, arc(fold, pi), 2)
    and @axis == track(fold, y, 0, 1)
    and @rim == track(fold, y, arc(fold, pi / 2.0), 1)
}

pub fn depth_along(fold: Fold, y: Int) -> Ramp {
  require 0 <= y < fold.sheet.height

  claim -(1 << 33) <= result.start <= 1 << 33

  Ramp { start: fold.depth(0, y) + ((fold.normal_x + fold.normal_y) >> 1), step: fold.normal_x }
}

// Up to half a turn of the largest cylinder.
pub type Arc = Int where 0 <= it <= 1 << 30
pub type Mirrors = Int where 1 <= it <= 2

// The length of paper that goes `angle` radians around the cylinder.
pub fn arc(fold: Fold, angle: F64) -> Arc {
  proved require 0.0 <= angle <= pi

  // So the limits below never cut it short.
  claim (F64(result) - F64(fold.radius) * angle).abs() <= 0.51

  (F64(fold.radius) * angle).round().to_int_clamped(0, 1 << 30)
}

// Follows the point that's `ahead - mirrors * depth` along the fold's normal from each pixel. One
// mirror takes a pixel to the axis, and two take it to its reflection.
pub fn track(fold: Fold, y: Int, ahead: Arc, mirrors: Mirrors) -> Track {
  require 0 <= y < fold.sheet.height

  moved = Ramp {
    start: ahead - mirrors * depth_along(fold, y).start,
    step: -mirrors * fold.normal_x,
  }

  Track {
    x: Ramp {
      start: one / 2 - fold.sheet.left_edge() * one + times(fold.normal_x, moved.start),
      step: one + times(fold.normal_x, moved.step),
    },
    y: Ramp {
      start: one / 2 + y * one + times(fold.normal_y, moved.start),
      step: times(fold.normal_y, moved.step),
    },
  }
}

pub inline fn times(a: Component, b: Length) -> Int { (a * b + one / 2) >> 16 }
