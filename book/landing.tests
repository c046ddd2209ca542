import ../samples { noisy_pages }

// --- When a page is landing ---

test "a page isn't landing at exactly 0.9, or if it's held or falling back" {
  held = projected_book().held_at(96.0, 1080.0)
  var book = each(projected_book().held_at(192.0, 1080.0).released(), held, held.released(1921.0))
  expect book.progress() == (if book.outcome() == :turns { 0.9 } else { 0.95 })
  expect book.drag(:top_right, Point { x: 1860.0, y: 40.0 }) fails :another_corner_is_lifted
  book.drag(:bottom_right, short_drag)
  expect book.held_corner() == :bottom_right and book.spread == 0
}

test "a turning page is landing once it's a pixel past 0.9" {
  (corner, y) = each((Corner.top_right, 40.0), (Corner.bottom_right, 1040.0))
  var book = projected_book().held_at(191.0, 1080.0).released()
  book.drag(corner, Point { x: 1860.0, y })
  expect book.held_corner() == corner and book.spread == 1
}

test "with a turn time of 0, a page that's let go to turn is landing at once" {
  (corner, finger, spread, progress) = each(
    (Corner.top_right, Point { x: 1860.0, y: 40.0 }, 1, 0.03125),
    (Corner.bottom_right, Point { x: 900.0, y: 1000.0 }, 0, 0.53125),
  )
  var book = projected_book(options: Options { turn_time: 0s }).held_at(900.0, 1000.0)
  expect book.release() == :turns
  book.drag(corner, finger)
  expect book.held_corner() == corner and book.spread == spread and is_at(book, progress)
}

// --- A drag catches a landing page, or lands it ---

// Drags, and returns why that was refused, if it was.
fn refusal_of(edit book: Book, corner: Corner, finger: Point) -> Refusal? {
  book.drag(corner, finger) catch refusal { return refusal }
  none
}

test "a short drag of the next page leaves a landing one turned" {
  // It's in the last tenth of a second of its turn.
  var book = projected_book().held_at(900.0, 1000.0).released().after(580ms)
  var screen = blank_screen(book)
  present(edit book, edit screen)
  expect book.spread == 0 and book.can_turn(:top_right) and not book.can_turn(:top_left)

  book.drag(:bottom_right, short_drag)
  expect (book.spread, book.progress()) == (1, 0.03125)
  present(edit book, edit screen)
  var rested = projected_book(spread: 1)
  expect screen == book.frame().pixels
    and screen == frame_for(edit rested, :bottom_right, short_drag)

  expect book.release() == :falls_back
  book.advance(900ms)
  expect book.is_at_rest() and book.spread == 1
}

test "a drag of any corner but its own lands a landing page" {
  (corner, x, y) = each(
    (Corner.top_right, 1860.0, 40.0),
    (Corner.bottom_left, 60.0, 1040.0),
    (Corner.top_left, 60.0, 40.0),
  )
  var book = projected_book().held_at(900.0, 1000.0).released().after(580ms)
  book.drag(corner, Point { x, y })
  expect book.held_corner() == corner
  expect (book.spread, book.progress()) == (1, 0.03125)
}

test "a landing page is caught only from past the spine" {
  (x, spread, progress) = each((120.0, 0, 0.9375), (959.0, 0, 961.0 / 1920.0), (960.0, 1, 0.5))
  var book = landing_book()
  expect book.progress() == 0.95
  book.drag(:bottom_right, Point { x, y: 1080.0 })
  expect book.held_corner() == :bottom_right
  expect (book.spread, book.progress()) == (spread, progress)
}

test "a page that's landing backward is caught from past the spine, and is otherwise landed" {
  (x, y, spread, progress) = each((60.0, 1040.0, 1, 0.03125), (1800.0, 1080.0, 2, 0.9375))
  var book = projected_book(spread: 2)
  book.drag(:bottom_left, Point { x: 1824.0, y: 1080.0 })
  expect book.release() == :turns
  book.drag(:bottom_left, Point { x, y })
  expect book.held_corner() == :bottom_left
  expect (book.spread, book.progress()) == (spread, progress)
}

test "a hand catches an instant turn from past the spine, and lands it from short of the spine" {
  (x, spread, progress) = each((900.0, 0, 0.53125), (1500.0, 1, 0.21875))
  var book = projected_book()
  book.turn(:forward, 0ms)
  book.drag(:bottom_right, Point { x, y: 1000.0 })
  expect book.held_corner() == :bottom_right and book.spread == spread and is_at(book, progress)
}

type Move { corner: Corner, x: Tenths, y: Tenths, velocity: i8?, wait_ms: u8 }

test "the book moves by a sheet for each turn that isn't caught, and at no other time" (
  moves: [Move],
) {
  var book = opened_at(1, noisy_pages(10, 10, 8), Options { turn_time: 500ms })

  // The corner that was let go to turn and isn't down yet, and the spread until it is.
  var turning: Corner? = none, spread = 1
  for Move { corner, x, y, velocity, wait_ms } in moves {
    finger = Point { x: F64(x), y: F64(y) }
    before = copy book
    refusal = refusal_of(edit book, corner, finger)
    if refusal is not none { expect book == before }

    if turning is some(own) and before.progress() > 0.9 {
      if corner == own and (if own.is_right { x < 10 } else { x > 10 }) {
        expect refusal is none
      } else {
        // The drag does what it would have done, had she waited for the page to land.
        var patient = copy before
        patient.advance(500ms)
        expect refusal == refusal_of(edit patient, corner, finger)
        if refusal is none {
          expect book == patient
          spread += if own.is_right { 1 } else { -1 }
        }
      }
    }

    if refusal is none { turning = none }
    expect book.spread == spread

    held = book.held_corner()
    if velocity is some(speed) and book.release(F64(speed)) == :turns { turning = held }
    book.advance(Duration.from_ms(wait_ms))
    if turning is some(own) and book.is_at_rest() {
      spread += if own.is_right { 1 } else { -1 }
      turning = none
    }

    expect book.spread == spread
  }
}

// --- A turn or a peek lands it first ---

test "a turn either way lands a landing page first" {
  (direction, spread) = each((Direction.forward, 2), (Direction.back, 0))
  var book = landing_book()
  book.turn(direction, 1000ms)
  expect (book.spread, book.progress()) == (1, 0.0)
  book.advance(1000ms)
  expect rests_at(edit book, spread)
}

test "a peek lands a landing page first" {
  var book = landing_book()
  book.peek(:forward, 0.25, 1000ms)
  expect (book.spread, book.progress()) == (1, 0.0)
  book.advance(1000ms)
  expect book.spread == 1 and looks_dragged(edit book, :bottom_right, 1440.0, 960.0)
}

// --- A call that's refused leaves it to glide on ---

test "a drag that's refused leaves a landing page to glide on" {
  (page_count, y, refusal) = each(
    (4, 1040.0, Refusal.no_page_to_turn),
    (6, F64.infinity(), Refusal.not_finite),
    (4, F64.infinity(), Refusal.not_finite),
  )
  var book = landing_book()
  book.pages.truncate(page_count)
  expect refusal_of(edit book, :bottom_right, Point { x: 1860.0, y }) == refusal
  expect (book.spread, book.progress()) == (0, 0.95)
  book.advance(900ms)
  expect book.is_at_rest() and book.spread == 1
}

test "a turn that's refused leaves a landing page to glide on" {
  var book = landing_book()
  book.pages.truncate(4)
  expect book.turn(:forward, 1000ms) fails :no_page_to_turn
  expect (book.spread, book.progress()) == (0, 0.95)
  book.advance(900ms)
  expect rests_at(edit book, 1)
}

test "a peek that's refused leaves a landing page to glide on" {
  var book = landing_book()
  book.pages.truncate(4)
  expect book.peek(:forward, 0.25, 1000ms) fails :no_page_to_turn
  book.advance(900ms)
  expect rests_at(edit book, 1)
}

// --- Putting back leaves it too, and opening at a spread forgets it ---

test "putting back does nothing to a page that's landing or falling back, or at rest" {
  var book = each(landing_book(), falling_from_taut(), projected_book())
  before = copy book
  book.put_back()
  expect book == before
  book.advance(900ms)
  expect rests_at(edit book, if before.outcome() == :turns { 1 } else { 0 })
}

test "an instant turn can't be put back" {
  var book = projected_book()
  book.turn(:forward, 0ms)
  before = copy book
  book.put_back()
  expect book == before
  book.advance(0ms)
  expect rests_at(edit book, 1)
}

test "opening at a spread forgets the page in the air, even one that's landing" {
  var book = projected_book().held_at(each(96.0, 1500.0), 1080.0).released()
  var screen = blank_screen(book)
  present(edit book, edit screen)
  spread = each(0, 2)
  book.open_at(spread)
  expect_screen_to_follow(edit book, edit screen)
  book.advance(1h)
  expect book.draw() is none and rests_at(edit book, spread)
}

test "opening at a spread forgets an instant turn" {
  var book = projected_book()
  book.turn(:forward, 0ms)
  book.open_at(0)
  book.advance(0ms)
  expect rests_at(edit book, 0)
}

// --- With animation off, no turn is lost ---

test "a turn that takes no time lands at the next advance" {
  var book = projected_book()
  book.turn(:forward, each(-5ms, 0s))
  expect book.spread == 0 and book.is_under_way()
  book.advance(0s)
  expect rests_at(edit book, 1)
}

test "two instant turns turn two pages" {
  var book = projected_book()
  for _ in 0..2 { book.turn(:forward, 0ms) }
  expect book.turn(:forward, 0ms) fails :no_page_to_turn
  book.advance(0ms)
  expect rests_at(edit book, 2)
}

test "an instant turn can be turned back before the next advance" {
  var book = projected_book()
  book.turn(:forward, 0ms)
  book.turn(:back, 0ms)
  book.advance(0ms)
  expect rests_at(edit book, 0)
}

// What a reader can do with animation off. A flick takes a corner a little way, and throws it over.
type Instant = turn(Direction) | flick(Corner) | peek(Direction) | put_back | wait

// Returns how many pages the call turns forward, if it's accepted.
fn Instant.make(self, edit book: Book, time: Duration) -> Int {
  match self {
    :turn(direction) => {
      book.turn(direction, time)
      return if direction is :forward { 1 } else { -1 }
    }
    :flick(corner) => {
      book.drag(corner, Point { x: if corner.is_right { 18.0 } else { 2.0 }, y: 5.0 })
      expect book.release(if corner.is_right { -100.0 } else { 100.0 }) == :turns
      return if corner.is_right { 1 } else { -1 }
    }
    :peek(direction) => book.peek(direction, 0.25, time)
    :put_back => book.put_back()
    :wait => book.advance(time)
  }

  0
}

test "with animation off, every turn that's accepted turns one page" (calls: [Instant]) {
  var book = opened_at(2, noisy_pages(10, 10, 10), Options { turn_time: 0s })
  var spread = 2
  time = each(0s, -5ms)
  for call in calls {
    spread += call.make(edit book, time) catch _ { 0 }
    var later = copy book
    later.advance(0s)
    expect later.spread == spread
  }
}
