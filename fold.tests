import ./samples { roll }
import ./sheet { Corner }

fn sheet_held_by(corner: Corner) -> Sheet { Sheet { width: 300, height: 400, corner } }

test "a corner that hasn't moved makes no fold" {
  sheet = sheet_held_by(each(Corner.all))
  expect Fold.find(sheet, sheet.home(), 0.1) is none
}

test "a level drag rolls the page around an upright cylinder" {
  fold = try Fold.find(sheet_held_by(:bottom_right), Point { x: 400.0, y: 400.0 }, 0.1)
  expect (fold.normal_x, fold.normal_y, fold.radius) == (one, 0, 30 * one)
  expect (F64(fold.offset) / F64(one)).is_near(200.0 - 15.0 * pi, 1e-4)
}

test "the corner is under the finger, unless the spine holds it back" {
  sheet = sheet_held_by(each(Corner.all))
  var followed = 0, held_back = 0
  for x in -95..700 by 20 {
    for y in -195..600 by 20 {
      held = sheet.within_reach(Point { x: F64(x), y: F64(y) })
      fold = Fold.find(sheet, held, 0.1) else continue
      lag = roll(fold, sheet.home()).seen_at.distance_to(held)
      if fold.depth(300, 0) == 0 or fold.depth(300, 400) == 0 {
        expect lag <= 30.0 * pi + 0.05
        held_back += 1
      } else {
        expect lag < 0.05
        followed += 1
      }
    }
  }

  expect followed > 200 and held_back > 200
}

test "no point of the spine moves" (sheet: Sheet, x: i16, y: i16, roundness: Roundness) {
  held = sheet.within_reach(Point { x: F64(x), y: F64(y) })
  fold = Fold.find(sheet, held, roundness) else return
  for quarter in 0..=4 {
    stitch = Point { x: F64(sheet.width), y: F64(sheet.height * quarter) / 4.0 }
    expect roll(fold, stitch).seen_at == stitch
  }
}
