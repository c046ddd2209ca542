// Joins the spans of four rows into spans of tiles.

import ./fold { Fold, one }
import ./ramp { Ramp, Span }
import ./row { Row, Track }
import ./tile { Ramps, side }

pub data Tracks { x: Ramps, y: Ramps }

pub data Strip {
  depth: Ramps,
  flap: Tracks,
  axis: Tracks,
  // The tiles that the flap touches, and those that it covers completely.
  reversed: Span,
  hidden: Span,
  // The tiles that the cylinder touches.
  curled: Span,
}

pub fn Strip.of(fold: Fold, rows: [Row; side]) -> Strip {
  var reversed = Span { start: 0, end: 0 }, hidden = Span { start: 0, end: 2 * fold.sheet.width }
  var curled = Span { start: 0, end: 0 }
  for row in rows {
    curled = curled.join(row.curled)
    reversed = reversed.join(row.reversed)
    hidden = row.flap.on_page(fold.sheet, -one / 2, hidden)
  }

  Strip {
    depth: ramps(rows, row => row.depth),
    flap: tracks(rows, row => row.flap),
    axis: tracks(rows, row => row.axis),
    curled: tile.over(curled),
    reversed: tile.over(reversed),
    hidden: tile.inside(hidden).within(tile.over(reversed)),
  }
}

inline fn tracks(rows: [Row; side], of: fn(Row) -> Track) -> Tracks {
  Tracks { x: ramps(rows, row => of(row).x), y: ramps(rows, row => of(row).y) }
}

inline fn ramps(rows: [Row; side], of: fn(Row) -> Ramp) -> Ramps {
  var starts = [0; side]
  for i in 0..side { starts[i] = of(rows[i]).start }
  Ramps { starts, step: of(rows[0]).step }
}
