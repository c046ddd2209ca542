import ../samples { noisy_pages, side_by_side }

// --- A book at rest is its two pictures, pixel for pixel ---

test "a new book shows its first two pages, pixel for pixel" {
  pages = noisy_pages(each(1, 5, 33), each(1, 4), 4)
  var book = Book.new(pages)
  _ = book.draw()
  drawn = book.frame()
  expect (drawn.width, drawn.height) == (2 * pages[0].width, pages[0].height)
  expect drawn.pixels == side_by_side(pages[0], pages[1])
}

test "a corner that's dragged back home leaves the pages exact" {
  pages = noisy_pages(20, 10, 4)
  var book = Book.new(pages)
  for x in [5.0, 40.0] {
    book.drag(:bottom_right, Point { x, y: 10.0 })
    _ = book.draw()
  }

  expect book.frame().pixels == side_by_side(pages[0], pages[1])
}

test "a book can be read to its end and back, a frame at a time" {
  pages = noisy_pages(20, 12, 6)
  var book = Book.new(pages), screen = blank_screen(book)
  for (corner, spread) in [
    (Corner.top_right, 1),
    (:bottom_right, 2),
    (:top_left, 1),
    (:bottom_left, 0),
  ] {
    book.drag(corner, Point { x: if corner.is_right { 19.0 } else { 21.0 }, y: 6.0 })
    expect book.release() == :turns and book.release() is none
    while not book.is_at_rest() {
      book.advance(40ms)
      expect_screen_to_follow(edit book, edit screen)
    }

    expect screen == side_by_side(pages[2 * spread], pages[2 * spread + 1])
    expect book.can_turn(:top_right) == (spread < 2) and book.can_turn(:top_left) == (spread > 0)
  }
}

// --- The pages that a curl shows ---

// Draws a book of `tinted` pages, and returns the alphas of those that its top row shows, in order.
fn pages_along_the_top(edit book: Book) -> List<u32> {
  _ = book.draw()
  var seen = book.frame().pixels[..2 * book.page_width].map(pixel => pixel >> 24)
  seen.retain(alpha => alpha % 10 == 0)
  seen.dedup()
  seen
}

test "a drag shows the facing page, the front, the back and the next page, in that order" {
  var book = Book.new([10, 20, 30, 40].map(alpha => tinted(100, 50, u32(alpha))))
  book.drag(:bottom_right, Point { x: 140.0, y: 50.0 })
  seen = pages_along_the_top(edit book)
  expect seen == [10, 20, 30, 40]
}

test "a drag of any corner shows the facing page, the front, the back and the next, in order" {
  corner = each(Corner.all)
  pages = [10, 20, 30, 40, 50, 60].map(alpha => tinted(100, 50, u32(alpha)))
  var book = opened_at(1, pages)
  home = book.sheet(corner).home()
  book.drag(corner, Point { ..home, x: (home.x - 60.0).abs() })
  seen = pages_along_the_top(edit book)
  if corner.is_right {
    expect seen == [30, 40, 50, 60]
  } else {
    expect seen.reversed() == [40, 30, 20, 10]
  }
}

// --- How large the changed area is ---

test "the first draw changes everything, and a second changes nothing" {
  var book = Book.new(noisy_pages(20, 10, 4))
  if each(false, true) { book.drag(:top_right, Point { x: 30.0, y: 3.0 }) }
  expect book.draw() == Area { x: 0, y: 0, width: 40, height: 10 }
  expect book.draw() is none
}

test "a short drag of a corner changes only that corner" {
  var book = Book.new(noisy_pages(100, 100, 4))
  _ = book.draw()
  for finger in [
    Point { x: 180.0, y: 80.0 },
    Point { x: 181.0, y: 82.0 },
    Point { x: 200.0, y: 100.0 },
  ] {
    book.drag(:bottom_right, finger)
    area = try book.draw()
    expect area.x >= 160 and area.y >= 60
  }
}

test "the draw after a turn has landed returns the whole frame" {
  var book = projected_book()
  _ = book.draw()
  book.turn(:forward, 1000ms)
  book.advance(999ms)
  _ = book.draw()
  book.advance(1ms)
  expect book.draw() == Area { x: 0, y: 0, width: 1920, height: 1080 }
  expect book.draw() is none
}

// --- Copying only the changed areas keeps a screen right ---

// A finger over or around a frame of 42 by 35. It's in quarters of a pixel, so it can be right on
// an edge, the spine or a pixel's center.
fn finger_on_grid(x: u8, y: u8) -> Point {
  Point { x: F64(x) / 4.0 - 10.0, y: F64(y) / 4.0 - 10.0 }
}

type Step = drag(Corner, u8, u8) | release(i16) | wait(u8) | draw

test "copying only the changed areas keeps a screen right" (corner: Corner, fingers: [(u8, u8)]) {
  var book = noisy_book(21, 35, Options { roundness: 0.2 }), screen = blank_screen(book)
  for (x, y) in fingers {
    book.drag(corner, finger_on_grid(x, y))
    expect_screen_to_follow(edit book, edit screen)
  }
}

test "whatever the librarian does, the changed areas keep a screen right" (steps: [Step]) {
  pages = noisy_pages(21, 35, 6)
  var book = opened_at(1, pages, Options { roundness: 0.2, turn_time: 200ms })
  var screen = blank_screen(book)
  for step in steps {
    match step {
      :drag(corner, x, y) => {
        book.drag(corner, finger_on_grid(x, y)) catch refusal {
          is_down = book.is_at_rest() or (book.outcome() == :turns and book.progress() > 0.9)
          expect refusal == (if is_down { :no_page_to_turn } else { :another_corner_is_lifted })
        }
      }
      :release(velocity) => _ = book.release(F64(velocity))
      :wait(ms) => book.advance(Duration.from_ms(ms))
      :draw => expect_screen_to_follow(edit book, edit screen)
    }
  }

  _ = book.release()
  book.advance(200ms)
  expect_screen_to_follow(edit book, edit screen)
  expect screen == side_by_side(pages[2 * book.spread], pages[2 * book.spread + 1])
}

test "the slightest moves of a corner keep a screen right, on pages of awkward sizes" {
  (width, height) = each((1, 1), (1, 17), (2, 3), (5, 33), (19, 1))
  options = Options { roundness: each(0.0, 0.25) }
  var book = noisy_book(width, height, options), screen = blank_screen(book)
  corner = each(Corner.all)
  for end in [book.sheet(corner).home(), book.sheet(corner).landing()] {
    for (x, y) in [(0.0, 0.0), (0.07, 0.0), (0.0, 0.07), (0.05, 0.05), (0.3, 0.2), (0.0, 0.0)] {
      book.drag(corner, Point { x: (end.x - x).abs(), y: (end.y - y).abs() })
      expect_screen_to_follow(edit book, edit screen)
    }
  }
}

// --- A roundness of 0 casts no shadow ---

// Drags the bottom right corner of square white pages, and returns the left half's other pixels.
fn grays_on_the_left(side: Int, finger: Point, roundness: Roundness) -> List<u32> {
  var book = Book.new(List.filled(6, tinted(side, side, 255)), Options { roundness })
  frame = frame_for(edit book, :bottom_right, finger)
  var grays = List<u32>()
  for y in 0..side {
    grays.extend(frame.chunk(2 * y, side).filter(pixel => pixel != 0xffff_ffff))
  }

  grays
}

test "small pages have no shadow at a roundness of 0" {
  expect grays_on_the_left(16, Point { x: 8.0, y: 12.0 }, 0.0) == []
  expect grays_on_the_left(160, Point { x: 80.0, y: 140.0 }, 0.0) == []
}

test "small pages have a faint shadow at the least roundness over 0" {
  grays = grays_on_the_left(16, Point { x: 8.0, y: 12.0 }, F64.from_bits(1))
  expect grays.size == 25 and grays.min() == 0xfffc_fcfc
}
