import ./fold { Roundness }
import ./sheet { Corner, Point, Sheet }

fn expect_plain_rows(fold: Fold, top: Int) {
  band = Band.of(fold, top)
  for k in 0..lanes {
    plain = Row.of(fold, min(top + k, fold.sheet.height - 1))
    for (spans, span) in [
      (band.flat, plain.flat),
      (band.reversed, plain.reversed),
      (band.curled, plain.curled),
      (band.revealed, plain.revealed),
      (band.flap_shadow, plain.flap_shadow),
      (band.roll_shadow, plain.roll_shadow),
    ] {
      expect columns_of(spans.row(k)) == columns_of(span)
    }

    columns = Span { start: 0, end: 2 * fold.sheet.width }
    hidden = band.flap_x_inside.row(k).within(band.flap_y_inside.row(k))
    expect columns_of(hidden) == columns_of(plain.flap.on_page(fold.sheet, -one / 2, columns))
    expect columns_of(band.rim_inside.row(k))
      == columns_of(plain.rim.on_page(fold.sheet, 0, columns))

    // The changed area depends on where the axis is, even in a row that it doesn't cross.
    if fold.sheet.corner.is_right {
      expect band.flat.ends[k] == plain.flat.end
    } else {
      expect band.flat.starts[k] == plain.flat.start
    }
  }
}

test "a band's rows are the plain ones, on a page of any size" (
  sheet: Sheet,
  x: u16,
  y: u16,
  line: u8,
  roundness: Roundness,
) {
  finger = Point {
    x: (F64(x) / 21_845.0 - 0.5) * F64(sheet.width),
    y: (F64(y) / 32_768.0 - 0.5) * F64(sheet.height),
  }

  fold = Fold.find(sheet, sheet.within_reach(finger), roundness) else return
  expect_plain_rows(fold, (sheet.height - 1) * line / 255)
}

// These give ramps that don't change along a row, and limits that fall on a pixel's center.
test "a band's rows are the plain ones when the fold is level, upright or diagonal" {
  sheet = Sheet { width: each(64, 16_384), height: 40, corner: each(Corner.all) }
  (across, inward) = each((0.0, 0.1), (1.0, 0.0), (31.0, 0.0), (20.0, 20.0), (128.0, 0.0))
  home = sheet.home()
  finger = Point { x: (home.x - across).abs(), y: (home.y - inward).abs() }
  fold = try Fold.find(sheet, sheet.within_reach(finger), each(0.0, 0.25))
  for top in 0..40 by lanes { expect_plain_rows(fold, top) }
}

fn columns_of(span: Span) -> Span? {
  if span.is_empty() { none } else { span }
}
