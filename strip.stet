// Joins the spans of four rows into spans of tiles.

import ./fold { Fold, one }
import ./ramp { Ramp, Span }
import ./row { Row, Track }
import ./tile { Ramps, side }

pub data Tracks { x: Ramps, y: Ramps }

pub data Strip {
  depth: Ramps,
  flap: Tracks,
  axis: Tracks,
  rim: Tracks,
  // The tiles that the flap touches, and those that it covers completely.
  reversed: Span,
  hidden: Span,
  // The tiles that the cylinder touches.
  curled: Span,
  // The tiles that a shadow can reach.
  flap_shadow: Span,
  roll_shadow: Span,
}

pub fn Strip.of(fold: Fold, rows: [Row; side]) -> Strip {
  var hidden = Span { start: 0, end: 2 * fold.sheet.width }
  for row in rows { hidden = row.flap.on_page(fold.sheet, -one / 2, hidden) }

  reversed = touched(rows, row => row.reversed)
  Strip {
    depth: ramps(rows, row => row.depth),
    flap: tracks(rows, row => row.flap),
    axis: tracks(rows, row => row.axis),
    rim: tracks(rows, row => row.rim),
    reversed,
    hidden: tile.inside(hidden).within(reversed),
    curled: touched(rows, row => row.curled),
    flap_shadow: touched(rows, row => row.flap_shadow),
    roll_shadow: touched(rows, row => row.roll_shadow),
  }
}

inline fn touched(rows: [Row; side], of: fn(Row) -> Span) -> Span {
  var span = of(rows[0])
  for i in 1..side { span = span.join(of(rows[i])) }
  tile.over(span)
}

inline fn tracks(rows: [Row; side], of: fn(Row) -> Track) -> Tracks {
  Tracks { x: ramps(rows, row => of(row).x), y: ramps(rows, row => of(row).y) }
}

inline fn ramps(rows: [Row; side], of: fn(Row) -> Ramp) -> Ramps {
  var starts = [0; side]
  for i in 0..side { starts[i] = of(rows[i]).start }
  Ramps { starts, step: of(rows[0]).step }
}
