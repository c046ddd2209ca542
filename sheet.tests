const sheet = Sheet { width: 300, height: 400, corner: :bottom_right }

fn reaches(x: F64, y: F64, expected: Point) -> Bool {
  sheet.within_reach(Point { x, y }).distance_to(expected) < 1e-9
}

expect reaches(450.0, 300.0, Point { x: 450.0, y: 300.0 })
expect reaches(300.0, -900.0, Point { x: 300.0, y: 100.0 })
expect reaches(300.0, 900.0, Point { x: 300.0, y: 400.0 })
expect reaches(900.0, 410.0, Point { x: 600.0, y: 400.0 })
expect reaches(-900.0, 410.0, Point { x: 0.0, y: 400.0 })
expect reaches(F64.max_value(), F64.max_value(), Point { x: 600.0, y: 400.0 })

expect reaches(F64.max_value(), -F64.max_value(), Point {
  x: 300.0 + 150.0 * F64(2).sqrt(),
  y: 400.0 - 150.0 * F64(2).sqrt(),
})

test "a finger past the corner's edge counts as level with it" (any_sheet: Sheet, x: i16, y: u16) {
  (across, beyond) = (F64(x) * each(0.01, 1.0, 1e300), F64(y) * each(0.01, 1.0, 1e300))
  (edge, past) = if any_sheet.corner.is_bottom {
    (F64(any_sheet.height), F64(any_sheet.height) + beyond)
  } else {
    (0.0, -beyond)
  }

  held = any_sheet.within_reach(Point { x: across, y: past })
  expect held == any_sheet.within_reach(Point { x: across, y: edge })
  expect held.distance_to(Point { x: across.clamp(0.0, F64(2 * any_sheet.width)), y: edge }) < 1e-9
}

test "a finger at minus zero is on the top edge like any other" {
  top = Sheet { width: 1, height: 1, corner: :top_left }
  expect top.within_reach(Point { x: -0.01, y: -0.0 })
    == top.within_reach(Point { x: -0.01, y: 0.0 })
}

test "the paper never stretches, however far the finger goes" (any_sheet: Sheet, x: i16, y: i16) {
  scale = each(0.01, 1.0, 1e300)
  held = any_sheet.within_reach(Point { x: F64(x) * scale, y: F64(y) * scale })
  for tenth in 0..=10 {
    stitch = Point { x: F64(any_sheet.width), y: F64(any_sheet.height * tenth) / 10.0 }
    expect stitch.distance_to(held) <= stitch.distance_to(any_sheet.home()) + 1e-6
  }
}

test "the corner never jumps: it moves no farther than the finger does" {
  gripped = Sheet { ..sheet, corner: each(Corner.all) }
  radius = each(100.0, 320.0, 500.0, 5000.0)
  fingers = List.filled_by(361, degrees => {
    angle = F64(degrees).to_radians()
    Point { x: 300.0 + radius * angle.cos(), y: 200.0 + radius * angle.sin() }
  })

  for i in 1..fingers.size {
    moved = gripped.within_reach(fingers[i]).distance_to(gripped.within_reach(fingers[i - 1]))
    expect moved <= fingers[i].distance_to(fingers[i - 1]) + 1e-6
  }
}
