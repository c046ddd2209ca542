import ../samples { finger_in_reach, noisy_pages, roll, side_by_side }

// --- Turning and peeking ---

test "a turn sets off and stops gently, and takes just its time, whatever the thresholds" {
  var book = projected_book(options: each(Options {}, locked))
  book.turn(:forward, 4000ms)
  expect book.outcome() == :turns and book.progress() == 0.0
  _ = book.draw()
  expect book.pixels == side_by_side(book.pages[0], book.pages[1])

  book.advance(400ms)
  expect 0.0 < book.progress() < 0.05
  book.advance(1600ms)
  expect is_at(book, 0.5)
  book.advance(1600ms)
  expect book.progress() > 0.95
  book.advance(399ms)
  expect book.spread == 0 and book.is_under_way()
  book.advance(1ms)
  expect rests_at(edit book, 1) and not book.is_under_way()
}

test "a peek goes to its share and waits there, until a turn takes it on" {
  var book = projected_book()
  book.peek(:forward, 0.25, 1000ms)
  book.advance(500ms)
  expect is_at(book, 0.125) and book.is_peeking() and book.is_under_way()
  book.advance(500ms)
  expect is_at(book, 0.25) and book.is_peeking() and not book.is_under_way()
  expect not book.is_at_rest() and book.held_corner() is none and book.outcome() is none
  expect looks_dragged(edit book, :bottom_right, 1440.0, 960.0)

  expect book.release() is none
  book.advance(1h)
  expect book.draw() is none
  book.turn(:forward, 2000ms)
  expect book.draw() is none and not book.is_peeking()
  book.advance(2000ms)
  expect rests_at(edit book, 1)

  book.peek(:back, 0.25, 1000ms)
  book.advance(1000ms)
  expect book.spread == 1 and looks_dragged(edit book, :bottom_left, 480.0, 960.0)
}

test "a peek that takes no time gets there at the next advance" {
  var book = projected_book()
  book.peek(:forward, 0.25, each(-5ms, 0s))
  expect book.progress() == 0.0 and book.is_peeking() and book.is_under_way()
  book.advance(each(-5ms, 0s))
  expect is_at(book, 0.25) and book.is_peeking() and not book.is_under_way()
}

test "a peek past the threshold doesn't turn the page, and nor does putting it back" {
  var book = projected_book(options: Options { position_threshold: 0.1 })
  book.peek(:forward, 0.5, 1000ms)
  book.advance(1h)
  expect looks_dragged(edit book, :bottom_right, 960.0, 840.0)
  book.put_back()
  expect book.outcome() == :falls_back and not book.is_peeking()

  var watched = copy book
  expect_only_to_close(edit watched)
  book.advance(900ms)
  expect rests_at(edit book, 0)
}

// --- A click that's refused ---

test "a peek's share is refused before anything else" {
  var book = Book.new(noisy_pages(8, 8, 6))
  if each(false, true) { book.drag(:bottom_right, Point { x: 12.0, y: 7.0 }) }
  share = each(0.0, -0.25, 0.51, F64.nan(), F64.infinity())
  expect book.peek(each(Direction.all), share, 1s) fails :bad_share
}

test "there's no peeking under a cover" {
  var book = projected_book()
  expect book.peek(:back, 0.25, 1s) fails :no_page_to_turn
  book.open_at(2)
  expect book.peek(:forward, 0.25, 1s) fails :no_page_to_turn
}

test "a hand catches a peek by its own corner, and then every click is refused" {
  var book = projected_book()
  book.peek(:forward, 0.25, 1000ms)
  book.advance(each(500ms, 1000ms))
  expect book.drag(:top_right, Point { x: 1860.0, y: 40.0 }) fails :another_corner_is_lifted
  book.drag(:bottom_right, Point { x: 1500.0, y: 1000.0 })
  expect book.held_corner() == :bottom_right and not book.is_peeking() and is_at(book, 0.21875)

  for direction in Direction.all {
    expect book.turn(direction, 1s) fails :corner_is_held
    expect book.peek(direction, 0.25, 1s) fails :corner_is_held
  }

  expect book.put_back() fails :corner_is_held
  expect book.open_at(1) fails :corner_is_held
}

// --- A click takes over a page that's in the air, with no jump ---

// A corner that's let go anywhere in its reach, and is taken over by a click as it falls back.
type Takeover {
  width: Modest,
  height: Modest,
  roundness: Roundness,
  corner: Corner,
  across: u8,
  inward: u8,
  fallen_ms: u8,
  // A turn has none.
  peek_to: Percent?,
}

// Returns the book as it's drawn just before the click.
fn Takeover.book(self) -> Book {
  options = Options { position_threshold: 1.0, roundness: @roundness }
  var book = book_hiding_under(@corner, @width, @height, options)
  book.drag(@corner, finger_in_reach(book.sheet(@corner), @across, @inward))
  book.released().after(Duration.from_ms(@fallen_ms)).after_a_draw()
}

fn Takeover.click(self, edit book: Book) {
  direction: Direction = if @corner.is_right { :forward } else { :back }
  if @peek_to is some(percent) {
    book.peek(direction, F64(percent) / 100.0, 1s)
  } else {
    book.turn(direction, 1s)
  }
}

// Where the paper's corner is drawn.
fn drawn_corner(book: Book, corner: Corner) -> Point {
  home = book.sheet(corner).home()
  if book.fold() is some(folded) { roll(folded, home).seen_at } else { home }
}

test "a turn takes over a falling page from where it's drawn" {
  var book = falling_from_taut()
  book.turn(:forward, 1000ms)
  expect book.draw() is none
  book.advance(1000ms)
  expect rests_at(edit book, 1)
}

test "a slow turn takes over a page that's falling back, and takes its whole time" {
  var book = projected_book().held_at(1500.0, 1000.0)
  expect book.release() == :falls_back
  book.advance(100ms)
  book.turn(:forward, 3000ms)
  book.advance(2999ms)
  expect book.spread == 0
  book.advance(1ms)
  expect rests_at(edit book, 1)
}

test "a peek takes over a falling page by its lifted corner, with no jump at either end" {
  var book = falling_from_taut()
  at_the_click = given_away(edit book)
  book.peek(:forward, 0.25, 1000ms)
  expect book.draw() is none
  book.advance(1ms)
  expect given_away(edit book).is_near(at_the_click, 1e-4)
  book.advance(998ms)
  all_but_there = given_away(edit book)
  book.advance(1ms)
  expect given_away(edit book).is_near(all_but_there, 1e-4)
  expect looks_dragged(edit book, :top_right, 1440.0, 120.0)
}

test "a peek brings a turning page back to its share" {
  var book = half_turned(4000ms)
  book.peek(:forward, 0.25, 500ms)
  book.advance(500ms)
  expect book.spread == 0 and looks_dragged(edit book, :bottom_right, 1440.0, 960.0)
}

test "from wherever a click takes a page, it goes smoothly to its goal, and just in time" (
  takeover: Takeover,
) {
  var book = takeover.book()

  // A page that had hardly any way to fall is down already.
  bottom: Corner = if takeover.corner.is_right { :bottom_right } else { :bottom_left }
  corner = if book.is_at_rest() { bottom } else { takeover.corner }
  takeover.click(edit book)
  expect book.draw() is none

  width = takeover.width
  (from, to) = (book.progress(), F64(takeover.peek_to else 100) / 100.0)
  for ms in 1..=1000 {
    expect book.is_under_way()
    (progress, seen) = (book.progress(), drawn_corner(book, corner))
    book.advance(1ms)
    next = if book.is_at_rest() { book.sheet(corner).landing() } else { drawn_corner(book, corner) }

    // A corner isn't drawn until it's a sixteenth of a pixel from home.
    stride = if ms is 1 | 1000 { 0.0001 } else { 0.005 }
    expect next.distance_to(seen) <= stride * F64(width) + 0.07
    if ms < 1000 {
      expect (to - book.progress()).abs() <= (to - progress).abs() + 1e-14
    }

    if ms == 500 { expect is_at(book, (from + to) / 2.0) }
  }

  expect not book.is_under_way()
  if takeover.peek_to is none {
    expect rests_at(edit book, if corner.is_right { 2 } else { 0 })
  } else {
    across = to * F64(2 * width)
    x = if corner.is_right { F64(2 * width) - across } else { across }
    y = if corner.is_bottom { F64(takeover.height) - across / 4.0 } else { across / 4.0 }
    expect book.spread == 1 and is_at(book, to) and looks_dragged(edit book, corner, x, y)
  }
}

// --- Asking again never makes a turn or a peek end later ---

// A projected book that's halfway through a peek of 1 second, to 0.25.
fn half_peeked() -> Book {
  var book = projected_book()
  book.peek(:forward, 0.25, 1000ms)
  book.after(500ms)
}

test "a second click hurries a slow turn, and doesn't turn a second page" {
  var book = half_turned(4000ms)
  _ = book.draw()
  expect book.turn(:back, 500ms) fails :another_corner_is_lifted
  book.turn(:forward, 500ms)
  expect book.draw() is none
  book.advance(500ms)
  expect rests_at(edit book, 1)
}

test "a second turn that would end no sooner changes nothing" {
  var book = half_turned(3000ms), left_alone = half_turned(3000ms)
  book.turn(:forward, each(3000ms, 1500ms))
  expect_same_frames(edit book, edit left_alone, [0ms, 16ms, 700ms, 783ms])
  expect book.spread == 0
  book.advance(1ms)
  expect rests_at(edit book, 1)
}

test "a second turn that would end a millisecond sooner takes the page over" {
  var book = half_turned(3000ms)
  book.turn(:forward, 1499ms)
  book.advance(1499ms)
  expect rests_at(edit book, 1)
}

test "a button that's held down doesn't hold a turn up" {
  var book = projected_book()
  for _ in 0..74 {
    book.turn(:forward, 3000ms)
    book.advance(33ms)
  }

  expect book.spread == 0 and is_at(book, 0.909081712)
  book.turn(:forward, 3000ms)
  expect (book.spread, book.progress()) == (1, 0.0)
}

test "a slow turn leaves alone a page that a hand has sent over" {
  var book = projected_book().held_at(900.0, 1000.0)
  expect book.release() == :turns
  book.advance(100ms)
  before = copy book
  book.turn(:forward, 3000ms)
  expect book == before
  book.advance(800ms)
  expect rests_at(edit book, 1)
}

test "asking again for a peek that's on its way doesn't hold it up" {
  var book = half_peeked()
  book.peek(:forward, 0.25, 1000ms)
  book.advance(500ms)
  expect is_at(book, 0.25) and book.is_peeking() and not book.is_under_way()
}

test "a quicker peek to the same share takes over one that's on its way" {
  var book = half_peeked()
  book.peek(:forward, 0.25, 200ms)
  book.advance(100ms)
  expect is_at(book, 0.1875) and book.is_under_way()
  book.advance(100ms)
  expect is_at(book, 0.25) and book.is_peeking() and not book.is_under_way()
}

test "a peek to another share takes over one that's on its way" {
  var book = half_peeked()
  book.peek(:forward, 0.5, 1000ms)
  book.advance(500ms)
  expect is_at(book, 0.3125) and book.is_under_way()
  book.advance(500ms)
  expect is_at(book, 0.5) and not book.is_under_way()
}

test "a peek to where the corner has stopped moves nothing, but is under way for its whole time" {
  var book = projected_book()
  book.peek(:forward, 0.25, 1000ms)
  book.advance(1000ms)
  _ = book.draw()
  book.peek(:forward, 0.25, 2000ms)
  for elapsed in [1000ms, 999ms] {
    book.advance(elapsed)
    expect book.is_peeking() and book.is_under_way() and book.draw() is none
  }

  book.advance(1ms)
  expect book.is_peeking() and not book.is_under_way()
  expect is_at(book, 0.25) and book.draw() is none
}

// --- Putting back ---

test "a turn that's put back falls as a page that's let go there does" {
  var book = half_turned(4000ms), by_hand = projected_book()
  by_hand.drag(:bottom_right, (try book.lift).at)
  expect by_hand.release() == :falls_back
  book.put_back()
  expect book == by_hand
  book.advance(900ms)
  expect rests_at(edit book, 0)
}

test "wherever a click has got a page to, it opens no farther once it's put back" (
  takeover: Takeover,
  moved: u8,
) {
  var book = takeover.book()
  takeover.click(edit book)
  book.advance(4ms * Int(moved))
  _ = book.draw()
  book.put_back()
  if book.outcome() == :falls_back { expect_only_to_close(edit book) }
}

// --- Opening at a spread ---

test "a book can be opened at a spread before it's drawn, and opening it there again is nothing" {
  var book = projected_book()
  book.open_at(2)
  expect rests_at(edit book, 2)
  book.open_at(2)
  expect book.draw() is none
}

test "a book won't open at a spread that it lacks, or while a corner is held" {
  var book = Book.new(noisy_pages(8, 8, 6))
  missing = each(-1, 3, Int.min_value(), Int.max_value())
  expect book.open_at(missing) fails :no_such_spread
  book.drag(:top_right, Point { x: 12.0, y: 1.0 })
  before = copy book
  expect book.open_at(missing) fails :no_such_spread
  expect book.open_at(1) fails :corner_is_held
  expect book == before
}

test "a turn goes on if opening the book is refused, and is forgotten if not" {
  var book = projected_book(), screen = blank_screen(book)
  book.open_at(2)
  expect_screen_to_follow(edit book, edit screen)
  expect book.turn(:forward, 1000ms) fails :no_page_to_turn
  book.turn(:back, 1000ms)
  book.advance(500ms)
  expect_screen_to_follow(edit book, edit screen)

  for missing in [3, -1] { expect book.open_at(missing) fails :no_such_spread }
  book.advance(100ms)
  expect book.outcome() == :turns and book.progress() > 0.6
  expect_screen_to_follow(edit book, edit screen)

  book.open_at(2)
  expect book.is_at_rest()
  expect_screen_to_follow(edit book, edit screen)
  book.advance(1h)
  expect book.draw() is none and rests_at(edit book, 2)
}
