// A slow renderer that decides each pixel by itself, with no spans, tiles or packed channels.

import math { pi }
import ./change { Area, Before }
import ./curves
import ./fold { Fold }
import ./render { Pages }
import ./picture { Picture }
import ./row { Row, Track }
import ./shadow { Shadow }

pub fn frame(pages: Pages, fold: Fold) -> List<u32> {
  var pixels = List<u32>()
  for y in 0..fold.sheet.height {
    row = Row.of(fold, y)
    for x in 0..2 * fold.sheet.width { pixels.push(pixel(pages, fold, row, x, y)) }
  }

  pixels
}

// The area that's reported when `fold` is painted over `before`.
pub fn changed_area(fold: Fold, before: Before) -> Area? {
  var left = Int.max_value(), right = 0, top = Int.max_value(), bottom = 0
  for y in 0..fold.sheet.height {
    ends = busy_ends(fold, y) + match before {
      :at_rest => [if fold.sheet.corner.is_right { 2 * fold.sheet.width } else { 0 }]
      :folded(earlier) => busy_ends(earlier, y)
      :unrelated => [0, 2 * fold.sheet.width]
    }

    (start, end) = (try ends.min(), try ends.max())
    if start < end {
      (left, right, top, bottom) = (min(left, start), max(right, end), min(top, y), y + 1)
    }
  }

  if bottom == 0 { return none }

  // It's grown to whole tiles, as far as the frame goes.
  (x, y) = (left.round_down(4), top.round_down(4))
  Area {
    x,
    y,
    width: min(right.round_up(4), 2 * fold.sheet.width) - x,
    height: min(bottom.round_up(4), fold.sheet.height) - y,
  }
}

// Where a row crosses the axis, and where its flap, roll and shadows start and end.
fn busy_ends(fold: Fold, y: Int) -> List<Int> {
  row = Row.of(fold, y)
  var ends: List<Int> = [if fold.sheet.corner.is_right { row.flat.end } else { row.flat.start }]
  for span in [row.flap_shadow, row.reversed, row.curled, row.roll_shadow] {
    if not span.is_empty() { ends.extend([span.start, span.end]) }
  }

  ends
}

fn pixel(pages: Pages, fold: Fold, row: Row, x: Int, y: Int) -> u32 {
  width = fold.sheet.width
  at = y * width + x % width
  if row.depth.at(x) >= 0 { return lifted(pages, fold, row, x, pages.next.pixels[at]) }

  page = if (x >= width) == fold.sheet.corner.is_right { pages.front } else { pages.facing }
  (across, down) = position(row.flap, x)
  under = darken(page.pixels[at], shade(shadow.of_flap(fold), page, (across, down), 0.0))
  mix(under, sample(pages.back, F32(width) - across, down), cover(page, across, down))
}

// A pixel that's past the axis.
fn lifted(pages: Pages, fold: Fold, row: Row, x: Int, next: u32) -> u32 {
  if row.depth.at(x) >= fold.radius + 32_768 {
    apart = length(row.depth.at(x) - fold.radius)
    return darken(next, shade(shadow.of_roll(fold), pages.front, position(row.rim, x), apart))
  }

  (radius, depth) = (length(fold.radius), length(row.depth.at(x)))
  entry = curves.cylinder[(depth * (4096.0 / radius) + 0.5).to_int_clamped(0, 4096)]
  arc = radius * curves.angle(entry)
  (lower_x, lower_y) = past_axis(fold, row, x, arc)
  (upper_x, upper_y) = past_axis(fold, row, x, radius * F32(pi) - arc)

  on_next = shade(shadow.of_roll(fold), pages.front, (lower_x, lower_y), max(depth - radius, 0.0))
  on_front = shade(shadow.of_flap(fold), pages.back, (upper_x, upper_y), 0.0)
  front =
    darken(darken(sample(pages.front, lower_x, lower_y), on_front), curves.inside_shade(entry))
  back = darken(
    sample(pages.back, F32(fold.sheet.width) - upper_x, upper_y),
    curves.outside_shade(entry),
  )
  paper = mix(front, back, cover(pages.back, upper_x, upper_y))
  mix(
    darken(next, on_next),
    paper,
    min(in_256ths(radius + 0.5 - depth), cover(pages.front, lower_x, lower_y)),
  )
}

fn past_axis(fold: Fold, row: Row, x: Int, arc: F32) -> (F32, F32) {
  (across, down) = position(row.axis, x)
  (across + length(fold.normal_x) * arc, down + length(fold.normal_y) * arc)
}

fn shade(cast: Shadow, page: Picture, paper: (F32, F32), apart: F32) -> Int {
  across = paper.0 - paper.0.clamp(0.0, F32(page.width))
  down = paper.1 - paper.1.clamp(0.0, F32(page.height))
  squared = across * across + down * down + apart * apart
  step = squared * (4096.0 / (length(cast.reach) * length(cast.reach)))
  in_256ths(cast.strength * curves.falloff[(step + 0.5).to_int_clamped(0, 4096)])
}

fn darken(color: u32, shade: Int) -> u32 { mix(color, color & 0xff00_0000, shade) }

fn length(fixed: Int) -> F32 { F32(fixed) / 65_536.0 }

fn position(track: Track, x: Int) -> (F32, F32) { (length(track.x.at(x)), length(track.y.at(x))) }

fn in_256ths(share: F32) -> Int { (share * 256.0 + 0.5).to_int_clamped(0, 256) }

fn cover(page: Picture, x: F32, y: F32) -> Int {
  in_256ths(min(min(x, F32(page.width) - x), min(y, F32(page.height) - y)) + 0.5)
}

pub fn mix(a: u32, b: u32, share: Int) -> u32 {
  var mixed = 0
  for shift in 0..32 by 8 {
    channel =
      (((Int(a) >> shift) & 255) * (256 - share) + ((Int(b) >> shift) & 255) * share + 128) / 256
    mixed += channel << shift
  }

  u32(mixed)
}

pub fn sample(page: Picture, x: F32, y: F32) -> u32 {
  across = (x * 256.0 - 127.5).to_int_clamped(0, (page.width - 1) * 256)
  down = (y * 256.0 - 127.5).to_int_clamped(0, (page.height - 1) * 256)
  (left, top) = (across / 256, down / 256)
  mix(
    mix(nearest(page, left, top), nearest(page, left + 1, top), across % 256),
    mix(nearest(page, left, top + 1), nearest(page, left + 1, top + 1), across % 256),
    down % 256,
  )
}

fn nearest(page: Picture, x: Int, y: Int) -> u32 {
  page.pixels[min(y, page.height - 1) * page.width + min(x, page.width - 1)]
}
