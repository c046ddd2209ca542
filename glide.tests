import ./sheet { Corner }

test "a glide sets off from the hand, never turns around, and ends at its goal" {
  sheet = Sheet { width: 300, height: 400, corner: each(Corner.all) }
  outcome: Outcome = each(:turns, :falls_back)
  var at = sheet.within_reach(Point { x: each(100.0, 450.0), y: 200.0 })
  var glide = Glide.let_go(sheet, at, each(0.0, 500.0, -500.0, F64.max_value()), outcome, 1s)
  end = goal(sheet, outcome)
  while glide.after(5ms) is some(later) {
    glide = later
    next = glide.corner_at(sheet)
    expect (end.x - next.x).abs() <= (end.x - at.x).abs() and next.distance_to(at) < 10.0
    at = next
  }

  expect at.distance_to(end) < 0.5
}

test "a flicked page keeps the hand's speed" {
  sheet = Sheet { width: 300, height: 400, corner: :bottom_right }
  glide = Glide.let_go(sheet, Point { x: 500.0, y: 380.0 }, -1000.0, :turns, 1s)
  expect (try glide.after(1ms)).corner_at(sheet).x.is_near(499.0, 0.01)
}
