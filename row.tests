import ./samples { roll }
import ./sheet { Corner, Point }

test "a level drag divides a row into flat, reversed, curled and revealed" {
  sheet = Sheet { width: 300, height: 400, corner: :bottom_right }
  row = Row.of(try Fold.find(sheet, Point { x: 400.25, y: 400.0 }, 0.1), each(0, 399))
  expect row.flat == Span { start: 0, end: 453 }
  expect row.reversed == Span { start: 400, end: 453 }
  expect row.curled == Span { start: 453, end: 484 }
  expect row.revealed == Span { start: 484, end: 600 }
}

test "the flap's track leads to the paper that rolls to each pixel" {
  sheet = Sheet { width: 30, height: 40, corner: each(Corner.all) }
  fold = try Fold.find(sheet, sheet.within_reach(Point { x: 28.0, y: each(15.0, 25.0) }), 0.1)
  page_left = if sheet.corner.is_right { 30.0 } else { 0.0 }
  var checked = 0
  for y in 0..40 {
    row = Row.of(fold, y)
    for x in row.reversed.start..row.reversed.end {
      paper = Point {
        x: page_left + F64(row.flap.x.at(x)) / F64(one),
        y: F64(row.flap.y.at(x)) / F64(one),
      }

      expect roll(fold, paper).seen_at.distance_to(Point { x: F64(x) + 0.5, y: F64(y) + 0.5 })
        < 0.01
      checked += 1
    }
  }

  expect checked > 50
}

// Pictures this large are too big for a test to paint, so this checks what the painting relies on.
test "on the largest pages, all that's stepped along a span fits in 32 bits" (
  corner: Corner,
  x: u8,
  y: u8,
  line: u8,
) {
  (width, height) = each((16_384, 16_384), (16_384, 3), (3, 16_384))
  sheet = Sheet { width, height, corner }
  finger = Point { x: (F64(x) - 64.0) * F64(width) / 64.0, y: (F64(y) - 96.0) * 256.0 }
  fold = Fold.find(sheet, sheet.within_reach(finger), 0.25) else return
  row = Row.of(fold, (height - 1) * line / 255)
  for (span, followed) in [
    (row.flap_shadow, row.flap),
    (row.curled, row.axis),
    (row.roll_shadow, row.rim),
  ] {
    if span.is_empty() { continue }
    for ramp in [followed.x, followed.y] {
      expect ramp.step.abs() <= 2 * one
      expect max(ramp.at(span.start).abs(), ramp.at(span.end - 1).abs()) <= 32_700 * one
    }
  }
}
