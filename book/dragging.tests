import ../samples { noisy_pages, side_by_side }

// --- A drag that's refused ---

test "a drag that makes no sense is refused" {
  var book = Book.new(noisy_pages(8, 8, 4))
  middle = Point { x: 8.0, y: 4.0 }
  expect book.drag(:top_left, middle) fails :no_page_to_turn
  expect book.drag(:top_right, Point {
    x: each(F64.nan(), F64.infinity()),
    y: 0.0,
  }) fails :not_finite

  expect book.is_at_rest()
  book.drag(:top_right, middle)
  expect book.drag(:bottom_right, middle) fails :another_corner_is_lifted
}

// --- A finger past the edge counts as level with it ---

test "a finger that slips a pixel below the book barely lifts the corner" {
  var book = projected_book()
  level = frame_for(edit book, :bottom_right, Point { x: 1919.0, y: 1080.0 })
  slipped = frame_for(edit book, :bottom_right, Point { x: 1919.0, y: 1081.0 })
  expect given_away(edit book) < 0.02
  expect slipped == level
}

test "a finger that's off the book, beyond the corner, lifts nothing" {
  var book = projected_book()
  book.drag(:bottom_right, Point { x: 1925.0, y: 1090.0 })
  expect book.progress() == 0.0
  _ = book.draw()
  expect book.frame().pixels == side_by_side(book.pages[0], book.pages[1])

  y = each(F64.infinity(), -F64.infinity())
  expect book.drag(:bottom_right, Point { x: 1900.0, y }) fails :not_finite
  expect book.held_corner() == :bottom_right and book.progress() == 0.0 and book.draw() is none
}

test "at a top or a left corner, a finger past the edge draws what one on the edge does" {
  (corner, x, past, edge) = each(
    (Corner.top_right, 1900.0, -20.0, 0.0),
    (Corner.bottom_left, 20.0, 1100.0, 1080.0),
    (Corner.top_left, 20.0, -20.0, 0.0),
  )
  var book = projected_book(spread: 1)
  level = frame_for(edit book, corner, Point { x, y: edge })
  expect frame_for(edit book, corner, Point { x, y: past }) == level
}

test "a page that's let go below the book settles as it does from the edge" {
  var below = projected_book(), level = projected_book()
  below.drag(:bottom_right, Point { x: 1820.0, y: 1130.0 })
  level.drag(:bottom_right, Point { x: 1820.0, y: 1080.0 })
  expect below.release(0.0) == :falls_back and level.release(0.0) == :falls_back

  var last_seen = 1.0, frames_agree = true
  while not below.is_at_rest() {
    last_seen = given_away(edit below)
    _ = level.draw()
    frames_agree = frames_agree and below.pixels == level.pixels
    below.advance(16ms)
    level.advance(16ms)
  }

  expect last_seen < 0.01
  expect frames_agree and level.is_at_rest() and below.spread == 0
}

test "far below the book, only the way across counts" {
  (x, progress, outcome) = each((900.0, 0.53125, Outcome.turns), (960.0, 0.5, Outcome.falls_back))
  var book = projected_book()
  book.drag(:bottom_right, Point { x, y: 5000.0 })
  expect book.progress() == progress
  expect book.release(0.0) == outcome
}

// --- A corner that has barely moved barely shows the next page ---

test "no finger within 20 pixels of the corner shows 2% of the next page" {
  var book = projected_book()
  for distance in [1.0, 10.0, 20.0] {
    for degrees in 0..360 by 5 {
      angle = F64(degrees).to_radians()
      finger = Point { x: 1920.0 + distance * angle.cos(), y: 1080.0 + distance * angle.sin() }
      book.drag(:bottom_right, finger)
      expect given_away(edit book) < 0.02
    }
  }
}

test "whichever way a finger strays, no more of the next page shows than a margin that wide" (
  width: Modest,
  height: Modest,
  corner: Corner,
  across: i8,
  down: i8,
) {
  var book = book_hiding_under(corner, width, height)
  home = book.sheet(corner).home()
  finger = Point { x: home.x + F64(across) / 16.0, y: home.y + F64(down) / 16.0 }
  book.drag(corner, finger)
  expect given_away(edit book) <= margin(book, finger.distance_to(home))
}

// --- Catching a page ---

test "a page can be caught as it glides, and brought back" {
  var book = Book.new(noisy_pages(20, 12, 4))
  book.drag(:top_right, Point { x: 15.0, y: 3.0 })
  expect book.release() == :turns
  book.advance(100ms)
  book.drag(:top_right, Point { x: 35.0, y: 3.0 })
  book.advance(1h)
  expect book.release() == :falls_back
  book.advance(1h)
  expect book.is_at_rest() and book.spread == 0
}
