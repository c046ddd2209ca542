import ../samples { finger_anywhere, finger_in_reach }

// --- The thresholds decide whether a page turns ---

// Lets go of a page that's 100 wide, `across` pixels from home and crossing at `speed`.
fn outcome_at(corner: Corner, across: F64, speed: F64, options: Options = Options {}) -> Outcome? {
  var book = noisy_book(100, 2, options)
  book.drag(corner, Point { x: if corner.is_right { 200.0 - across } else { across }, y: 1.0 })
  book.release(if corner.is_right { -speed } else { speed })
}

test "a page turns only once it's past a threshold" {
  corner = each(Corner.all)
  expect outcome_at(corner, 100.0, 200.0) == :falls_back
  expect outcome_at(corner, 100.01, 0.0) == :turns
  expect outcome_at(corner, 10.0, 200.01) == :turns
  expect outcome_at(corner, 10.0, -9000.0) == :falls_back
  expect outcome_at(corner, -9000.0, 0.0) == :falls_back
}

test "the thresholds can be chosen" {
  corner = each(Corner.all)
  eager = Options { position_threshold: 0.25, speed_threshold: 0.5 }
  expect outcome_at(corner, 50.0, 50.0, eager) == :falls_back
  expect outcome_at(corner, 51.0, 0.0, eager) == :turns
    and outcome_at(corner, 5.0, 51.0, eager) == :turns

  expect outcome_at(corner, 9000.0, 1e300, locked) == :falls_back
}

test "a flick back cancels a turn, however far over the page is" {
  (corner, across) = (each(Corner.all), each(100.01, 150.0, 9000.0))
  expect outcome_at(corner, across, each(-200.01, -9000.0, -F64.max_value())) == :falls_back
  expect outcome_at(corner, across, -200.0) == :turns

  touchy = Options { speed_threshold: 0.0 }
  expect outcome_at(corner, across, -0.01, touchy) == :falls_back
  expect outcome_at(corner, across, 0.0, touchy) == :turns
}

test "a projected page that's flicked back leaves the book where it was" {
  (velocity, options, outcome, spread) = each(
    (1921.0, Options {}, Outcome.falls_back, 0),
    (1920.0, Options {}, Outcome.turns, 1),
    (1921.0, Options { speed_threshold: F64.infinity() }, Outcome.turns, 1),
  )
  var book = projected_book(options: options)
  book.drag(:bottom_right, Point { x: 600.0, y: 1000.0 })
  expect book.progress() == 0.6875
  expect book.release(velocity) == outcome
  book.advance(options.turn_time)
  expect book.is_at_rest() and book.spread == spread
}

test "a finger that's right over the spine doesn't turn the page, even from out of reach" {
  corner = each(Corner.all)
  var book = noisy_book(each(100, 960, 1023), 1)
  book.drag(corner, Point { x: F64(book.page_width), y: each(-5000.0, 5000.0) })
  expect book.release() == :falls_back
  expect book.progress() == 0.5
}

// --- A page that falls back opens no farther, and settles ---

test "a corner that's dragged up the page's side opens no farther once it's let go" {
  var book = projected_book()
  book.drag(:bottom_right, Point { x: 1920.0, y: 700.0 })
  at_release = given_away(edit book)
  expect book.release() == :falls_back

  var most = 0.0
  while not book.is_at_rest() {
    most = max(most, given_away(edit book))
    book.advance(48ms)
  }

  expect most == at_release
}

test "wherever a page is let go, no frame of falling back shows more than the one before" (
  width: Modest,
  height: Modest,
  corner: Corner,
  across: u8,
  inward: u8,
  velocity: i16,
  roundness: Roundness,
) {
  var book = book_hiding_under(corner, width, height, Options { ..locked, roundness })
  book.drag(corner, finger_in_reach(book.sheet(corner), across, inward))
  _ = book.draw()
  expect book.release(F64(velocity)) == :falls_back
  expect_only_to_close(edit book)
}

test "wherever a page is let go, it's all but shut in the last frame of falling back" (
  width: Modest,
  height: Modest,
  corner: Corner,
  x: u8,
  y: u8,
  velocity: i16,
) {
  var book = book_hiding_under(corner, width, height, locked)
  book.drag(corner, finger_anywhere(book.sheet(corner), x, y))
  expect book.release(F64(velocity)) == :falls_back
  while (try book.glide()).time_left > 16ms { book.advance(16ms) }
  expect given_away(edit book) <= margin(book, 0.5)
}

// --- A page that's let go comes to rest, whatever the speed ---

test "a speed that isn't finite counts as 0" {
  (x, outcome, spread) = each((500.0, Outcome.turns, 1), (1500.0, Outcome.falls_back, 0))
  var book = projected_book().held_at(x, 1000.0), still = copy book
  expect book.release(each(-F64.infinity(), F64.infinity(), F64.nan())) == outcome
  expect still.release(0.0) == outcome
  expect_same_frames(edit book, edit still, [0ms, 100ms, 200ms, 600ms])
  expect rests_at(edit book, spread)
}

test "with no corner held, a release whose speed isn't finite changes nothing" {
  var book = each(projected_book(), half_turned(4000ms))
  before = copy book
  expect book.release(each(-F64.infinity(), F64.infinity(), F64.nan())) is none
  expect book == before
}

test "a page that's let go comes to rest, whatever speed the pointer reports" (
  corner: Corner,
  x: Tenths,
  y: Tenths,
  velocity: F64,
) {
  var book = noisy_book(10, 10)
  book.drag(corner, Point { x: F64(x), y: F64(y) })

  // A caller divides a distance by a time, which may be 0.
  outcome = try book.release(velocity / each(1.0, 0.0))
  book.advance(900ms)
  onward = if corner.is_right { 1 } else { -1 }
  expect rests_at(edit book, if outcome is :turns { 1 + onward } else { 1 })
}
