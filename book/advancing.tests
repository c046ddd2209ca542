import ../samples { finger_in_reach, noisy_pages }

test "the frame rate doesn't change a glide" {
  var smooth = Book.new(noisy_pages(20, 12, 4))
  smooth.drag(:top_right, Point { x: 15.0, y: 3.0 })
  _ = smooth.release(-10.0)
  var jerky = copy smooth
  for _ in 0..30 { smooth.advance(10ms) }
  jerky.advance(300ms)
  expect not jerky.is_at_rest() and smooth.lift == jerky.lift
}

test "a clock that's set back leaves a gliding page where it is, and costs it no time" {
  var book = projected_book().held_at(900.0, 1000.0).released().after(100ms).after_a_draw()
  progress = book.progress()
  book.advance(-1h)
  expect book.progress() == progress and book.draw() is none
  book.advance(900ms)
  expect book.is_at_rest() and book.spread == 1
}

test "a clock that's set back doesn't change a book that's at rest, or whose corner is held" {
  var book = projected_book()
  if each(false, true) { book.drag(:bottom_right, short_drag) }
  before = copy book
  book.advance(-5ms)
  expect book == before
}

test "with no time gone, a taut page that was just let go doesn't stir" {
  var book = projected_book().held_at(1860.0, 580.0).released()
  progress = book.progress()
  book.advance(each(0s, -5ms))
  expect book.progress() == progress
}

test "whatever times the clock gives, a page never moves backward" (
  width: Modest,
  corner: Corner,
  across: u8,
  inward: u8,
  velocity: i16,
  turn_time: TurnTime,
  ticks: [i8],
  jump: Duration,
) {
  options = Options { turn_time: each(900ms, turn_time) }
  var book = noisy_book(width, 1, options)
  finger = finger_in_reach(book.sheet(corner), across, inward, from_landing: each(false, true))
  book.drag(corner, finger)
  onward = if book.release(F64(velocity)) == :turns { 1.0 } else { -1.0 }

  for elapsed in ticks.map(ms => Duration.from_ms(ms)) + [jump] {
    var steady = copy book
    progress = book.progress()
    book.advance(elapsed)
    steady.advance(if elapsed < 0s { 0s } else { elapsed })
    expect book == steady

    // Each place on the way is worked out afresh, so its last bits are rounding.
    if not book.is_at_rest() { expect onward * (book.progress() - progress) >= -1e-14 }
  }
}
