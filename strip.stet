// Joins the spans of four rows into spans of tiles.

import ./band { Band, Slopes, Spans }
import ./lanes { lanes }
import ./ramp { Span }
import ./tile { Ramps, side }

pub data Tracks { x: Ramps, y: Ramps }

pub data Strip {
  depth: Ramps,
  flap: Tracks,
  axis: Tracks,
  rim: Tracks,
  // The tiles that the flap touches, and those that it covers completely.
  reversed: Span,
  hidden: Span,
  // The tiles that the cylinder touches, and those that are wholly within its soft outline.
  curled: Span,
  within_outline: Span,
  // The tiles that a shadow can reach.
  flap_shadow: Span,
  roll_shadow: Span,
  // The tiles in which the flap's x is on the page, its y is, and both of the rim's are.
  flap_x_inside: Span,
  flap_y_inside: Span,
  rim_inside: Span,
}

// A strip's first row, in its band.
pub type First = Int where 0 <= it <= lanes - side

pub inline fn Strip.of(band: Band, first: First) -> Strip {
  reversed = tile.over(in_any(band.reversed, first))
  flap_x_inside = tile.inside(in_all(band.flap_x_inside, first))
  flap_y_inside = tile.inside(in_all(band.flap_y_inside, first))
  Strip {
    depth: ramps(band.depth, first),
    flap: Tracks { x: ramps(band.flap.x, first), y: ramps(band.flap.y, first) },
    axis: Tracks { x: ramps(band.axis.x, first), y: ramps(band.axis.y, first) },
    rim: Tracks { x: ramps(band.rim.x, first), y: ramps(band.rim.y, first) },
    reversed,
    hidden: flap_x_inside.within(flap_y_inside).within(reversed),
    curled: tile.over(in_any(band.curled, first)),
    within_outline: tile.inside(in_all(band.within_outline, first)),
    flap_shadow: tile.over(in_any(band.flap_shadow, first)),
    roll_shadow: tile.over(in_any(band.roll_shadow, first)),
    flap_x_inside,
    flap_y_inside,
    rim_inside: tile.inside(in_all(band.rim_inside, first)),
  }
}

// The shortest span that has every column of a strip's rows.
pub inline fn in_any(spans: Spans, first: First) -> Span {
  var span = spans.row(first)
  for i in 1..side { span = span.join(spans.row(first + i)) }
  span
}

inline fn in_all(spans: Spans, first: First) -> Span {
  var span = spans.row(first)
  for i in 1..side { span = span.within(spans.row(first + i)) }
  span
}

inline fn ramps(slopes: Slopes, first: First) -> Ramps {
  var starts = [0; side]
  for i in 0..side { starts[i] = slopes.starts[first + i] }
  Ramps { starts, step: slopes.step }
}
