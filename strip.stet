// Joins the spans of four rows into spans of tiles.

part proofs/strip

import ./band { Band, BandRamps, Spans, flap_is_compact, max_stray }
import ./fold { Fold, one }
import ./lanes { lanes }
import ./ramp { Length, Span }
import ./sheet { Sheet }
import ./tile { StripRamps, side }

// How many pixels farther from 0 a ramp can be on a strip's tiles than on its rows' own spans. The
// three rows below the first add up to 3 pixels each (`ramp.are_gradual`), and a tile sticks out by
// three columns of up to 2 each (`ramp.Step`). That's 15, and the rest is to spare. With
// `max_stray` it has to be within `tile.max_pixels`.
const tile_slack = 20

// How many pixels deeper than the radius a curled tile can be. That's one more for the roll's soft
// outline, and one for rounding the radius down. `cylinder.estimate_fits` has to allow for it.
pub const curl_slack = tile_slack + 2

// A `Track` for each of a strip's rows.
pub data StripTracks { x: StripRamps, y: StripRamps }

pub spec fn StripTracks.can_step(self, tiles: Span) -> Bool {
  @x.can_step(tiles) and @y.can_step(tiles)
}

pub spec fn StripTracks.lie_flat(self, sheet: Sheet, tiles: Span) -> Bool {
  @x.lie_flat(sheet.width, tiles) and @y.lie_flat(sheet.height, tiles)
}

pub type Strip {
  pub readonly depth: StripRamps,
  pub readonly flap: StripTracks,
  pub readonly axis: StripTracks,
  pub readonly rim: StripTracks,
  // The tiles that the flap touches, and those that it covers completely.
  pub readonly reversed: Span,
  pub readonly hidden: Span,
  // The tiles that the cylinder touches, and those that are wholly within its soft outline.
  pub readonly curled: Span,
  pub readonly within_outline: Span,
  // The tiles that a shadow can reach.
  pub readonly flap_shadow: Span,
  pub readonly roll_shadow: Span,
  // The tiles in which the flap's x is on the page, its y is, and both of the rim's are.
  pub readonly flap_x_inside: Span,
  pub readonly flap_y_inside: Span,
  pub readonly rim_inside: Span,
}
  claim @flap.can_step(@flap_shadow)
  claim @axis.can_step(@curled) and @depth.can_step(@curled)
  claim @rim.can_step(@roll_shadow) and @depth.stay_within(max_stray + tile_slack, @roll_shadow)
  claim @flap_shadow.holds(@reversed) and @reversed.holds(@hidden)
  claim @depth.starts[0].abs() <= 1 << 33
  claim tile.are_whole(@flap_x_inside)
    and tile.are_whole(@flap_y_inside)
    and tile.are_whole(@rim_inside)

// Whether all that it paints is in the fold's frame, its curled tiles are near the cylinder, and
// its hidden ones are under the flap.
pub spec fn Strip.suits(self, fold: Fold) -> Bool {
  width = 2 * fold.sheet.width
  @depth.stay_within(fold.radius / one + curl_slack, @curled)
    and @flap.lie_flat(fold.sheet, @hidden)
    and tile.are_in(@flap_shadow, width)
    and tile.are_in(@reversed, width)
    and tile.are_in(@hidden, width)
    and tile.are_in(@curled, width)
    and tile.are_in(@roll_shadow, width)
}

pub spec fn Strip.paints(self, x: Int) -> Bool {
  @flap_shadow.has(x) or @curled.has(x) or @roll_shadow.has(x)
}

// A strip's first row, in its band.
pub type First = Int where 0 <= it <= lanes - side

pub inline fn Strip.of(band: Band, first: First) -> Strip {
  proved require band.is_ready(first)

  claim never panics
  claim result.flap_shadow == tile.over(in_any(band.flap_shadow, first))
  claim result.reversed == tile.over(in_any(band.reversed, first))
  claim result.curled == tile.over(in_any(band.curled, first))
  claim result.roll_shadow == tile.over(in_any(band.roll_shadow, first))
  claim are_rows_of(result.depth, band.depth, first)
  claim are_rows_of(result.flap.x, band.flap.x, first)
    and are_rows_of(result.flap.y, band.flap.y, first)
  claim in_all(band.flap_x_inside, first).holds(result.hidden)
  claim in_all(band.flap_y_inside, first).holds(result.hidden)
  claim tile.are_whole(result.hidden)
  claim result.reversed.start <= result.hidden.start and result.hidden.end <= result.reversed.end

  proof tiles_stay_near(band.flap.x, band.flap_shadow, first, max_stray)
  proof tiles_stay_near(band.flap.y, band.flap_shadow, first, max_stray)
  proof tiles_stay_near(band.axis.x, band.curled, first, max_stray)
  proof tiles_stay_near(band.axis.y, band.curled, first, max_stray)
  proof tiles_stay_near(band.depth, band.curled, first, max_stray)
  proof tiles_stay_near(band.rim.x, band.roll_shadow, first, max_stray)
  proof tiles_stay_near(band.rim.y, band.roll_shadow, first, max_stray)
  proof tiles_stay_near(band.depth, band.roll_shadow, first, max_stray)
  proof in_any_holds(band.flap_shadow, band.reversed, first)

  reversed = tile.over(in_any(band.reversed, first))
  flap_x_inside = tile.inside(in_all(band.flap_x_inside, first))
  flap_y_inside = tile.inside(in_all(band.flap_y_inside, first))
  Strip {
    depth: rows_of(band.depth, first),
    flap: StripTracks { x: rows_of(band.flap.x, first), y: rows_of(band.flap.y, first) },
    axis: StripTracks { x: rows_of(band.axis.x, first), y: rows_of(band.axis.y, first) },
    rim: StripTracks { x: rows_of(band.rim.x, first), y: rows_of(band.rim.y, first) },
    reversed,
    hidden: flap_x_inside.within(flap_y_inside).within(reversed),
    curled: tile.over(in_any(band.curled, first)),
    within_outline: tile.inside(in_all(band.within_outline, first)),
    flap_shadow: tile.over(in_any(band.flap_shadow, first)),
    roll_shadow: tile.over(in_any(band.roll_shadow, first)),
    flap_x_inside,
    flap_y_inside,
    rim_inside: tile.inside(in_all(band.rim_inside, first)),
  }
}

// How far each pixel is past the cylinder's outline.
pub inline fn Strip.past_rim(self, fold: Fold) -> StripRamps {
  claim result.can_step(@roll_shadow)

  @depth.plus(-fold.radius)
}

// The shortest span that has every column of a strip's rows.
pub inline fn in_any(spans: Spans, first: First) -> Span {
  claim every k in first..first + side { result.holds(spans.row(k)) }
  claim result.is_empty() or any k in first..first + side { spans.row(k).has(result.start) }
  claim result.is_empty() or any k in first..first + side { spans.row(k).has(result.end - 1) }

  spans.row(first).join(spans.row(first + 1)).join(spans.row(first + 2)).join(spans.row(first + 3))
}

inline fn in_all(spans: Spans, first: First) -> Span {
  claim every k in first..first + side { spans.row(k).holds(result) }

  var span = spans.row(first)
  for i in 1..side { span = span.within(spans.row(first + i)) }

  span
}

inline fn rows_of(ramps: BandRamps, first: First) -> StripRamps {
  proved require ramps.is_gradual(first)

  claim are_rows_of(result, ramps, first)

  var starts: [Length; side] = [0; side]
  for i in 0..side { starts[i] = ramps.starts[first + i] }
  StripRamps.new(starts, ramps.step)
}

spec fn are_rows_of(rows: StripRamps, ramps: BandRamps, first: First) -> Bool {
  rows.step == ramps.step and every i in 0..side { rows.starts[i] == ramps.starts[first + i] }
}
