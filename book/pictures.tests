import ../plain
import ../samples { finger_in_reach, noise, noisy_pages, side_by_side }

// Six noisy pages, open at the first two and drawn once.
fn drawn_book(width: Int = 960, height: Int = 1080) -> Book {
  Book.new(noisy_pages(width, height, 6)).after_a_draw()
}

// A picture that's unlike any of that book's pages.
fn door(book: Book, number: Int = 0) -> Picture {
  noise(book.page_width, book.page_height, 100 + number)
}

// --- A new picture changes its own page, and nothing else ---

test "a new picture shows from the next draw, on its own page alone" {
  var book = drawn_book(21, 35), pages = noisy_pages(21, 35, 6)
  index = each(0..6)
  book.set_picture(index, door(book))
  expect book.frame().pixels == side_by_side(pages[0], pages[1])

  pages[index] = door(book)
  for spread in [0, 1, 2, 0] {
    book.open_at(spread)
    _ = book.draw()
    expect book.frame().pixels == side_by_side(pages[2 * spread], pages[2 * spread + 1])
  }
}

test "a new picture that's given before any draw leaves the frame blank until the first" {
  var book = projected_book()
  book.set_picture(1, door(book))
  expect book.frame().pixels == blank_screen(book)
  expect book.draw() == Area { x: 0, y: 0, width: 1920, height: 1080 }
  expect book.frame().pixels == side_by_side(book.pages[0], door(book))
  expect book.draw() is none
}

test "a picture is refused for a page that the book lacks, and then for its size" {
  var book = drawn_book()
  before = copy book
  for (index, width, height, refusal) in [
    (6, 960, 1080, PictureRefusal.no_such_page),
    (-1, 960, 1080, :no_such_page),
    (Int.min_value(), 960, 1080, PictureRefusal.no_such_page),
    (Int.max_value(), 960, 1080, PictureRefusal.no_such_page),
    (6, 960, 1079, :no_such_page),
    (1, 960, 1079, :wrong_size),
    (1, 961, 1080, :wrong_size),
    (1, 1080, 960, :wrong_size),
  ] {
    expect book.set_picture(index, tinted(width, height, 0)) fails refusal
    expect book == before and book.draw() is none
  }
}

test "a new picture leaves a turn just the time that it had" {
  var book = drawn_book()
  book.turn(:forward, 4000ms)
  book.advance(2000ms)
  _ = book.draw()
  book.set_picture(5, door(book))
  expect is_at(book, 0.5) and book.outcome() == :turns and book.draw() is none
  book.advance(1999ms)
  expect book.spread == 0
  book.advance(1ms)
  expect rests_at(edit book, 1)
}

test "a new picture leaves a corner held" {
  var book = drawn_book()
  book.drag(:bottom_right, Point { x: 1500.0, y: 1000.0 })
  book.set_picture(5, door(book))
  expect book.held_corner() == :bottom_right and book.progress() == 0.21875
}

// --- What a new picture costs ---

// The left or the right half of a book's frame, grown to multiples of four pixels.
fn half_of(book: Book, is_right: Bool) -> Area {
  (width, height) = (book.page_width, book.page_height)
  x = if is_right { width - width % 4 } else { 0 }
  end = if is_right { 2 * width } else { min(width.round_up(4), 2 * width) }
  Area { x, y: 0, width: end - x, height }
}

test "an open page's new picture costs its half of the frame" {
  var book = drawn_book()
  pages = copy book.pages
  book.set_picture(1, door(book))
  expect book.frame().pixels == side_by_side(pages[0], pages[1])
  expect book.draw() == Area { x: 960, y: 0, width: 960, height: 1080 }
  expect book.frame().pixels == side_by_side(pages[0], door(book))
  expect book.draw() is none
  book.set_picture(0, door(book, 1))
  expect book.draw() == Area { x: 0, y: 0, width: 960, height: 1080 }
}

test "the half that an open page's new picture costs is grown to multiples of four pixels" {
  var book = drawn_book(683, 768)
  book.set_picture(1, door(book))
  expect book.draw() == Area { x: 680, y: 0, width: 686, height: 768 }
  book.set_picture(0, door(book))
  expect book.draw() == Area { x: 0, y: 0, width: 684, height: 768 }
}

test "giving an open page the picture that it has still costs its half, and changes no pixel" {
  var book = drawn_book()
  before = copy book.pixels
  book.set_picture(1, copy book.pages[1])
  expect book.draw() == Area { x: 960, y: 0, width: 960, height: 1080 }
  expect book.frame().pixels == before
}

test "a shut page's new picture costs nothing, and is there when the book is opened at it" {
  var book = drawn_book()
  pages = copy book.pages
  book.set_picture(4, door(book))
  expect book.draw() is none
  book.open_at(2)
  _ = book.draw()
  expect book.frame().pixels == side_by_side(door(book), pages[5])
  book.open_at(0)
  _ = book.draw()
  expect book.frame().pixels == side_by_side(pages[0], pages[1])
}

test "while a peek waits, each page that's in sight changes, and costs only where it shows" {
  var book = drawn_book(), screen = copy book.pixels
  book.peek(:forward, 0.25, 1s)
  book.advance(1s)
  curl = try (copy book).draw()
  present(edit book, edit screen)

  index = each(0..6)
  book.set_picture(index, door(book))
  expect (copy book).draw() == match index {
    0 | 1 => Area { x: 960 * index, y: 0, width: 960, height: 1080 }
    2 => plain.changed_area(try book.fold(), :folded(try book.fold()))
    3 => curl
    else => none
  }

  expect (screen == drawn_afresh(book)) == (index > 3)
  expect_screen_to_follow(edit book, edit screen)
  expect book.is_peeking() and is_at(book, 0.25) and book.draw() is none
}

test "wherever a corner is held, a new picture keeps the screen right, at its page's cost" (
  width: Modest,
  height: Modest,
  roundness: Roundness,
  corner: Corner,
  across: u8,
  inward: u8,
) {
  var book = noisy_book(width, height, Options { roundness }), screen = blank_screen(book)
  finger = finger_in_reach(book.sheet(corner), across, inward, from_landing: each(false, true))
  book.drag(corner, finger)
  present(edit book, edit screen)

  (back, under) = if corner.is_right { (4, 5) } else { (1, 0) }
  for index in 0..6 {
    book.set_picture(index, door(book, index))
    changed = (copy book).draw()
    if index is 2 | 3 {
      expect changed == half_of(book, index == 3)
    } else if book.fold() is none or (index != back and index != under) {
      expect changed is none
    } else if index == under and changed is some(area) {
      own = half_of(book, corner.is_right)
      expect own.x <= area.x and area.x + area.width <= own.x + own.width
    }

    expect_screen_to_follow(edit book, edit screen)
  }
}

test "what's changed between two draws is returned as one area" {
  var book = drawn_book()
  book.set_picture(0, door(book))
  book.set_picture(1, door(book))
  expect book.draw() == Area { x: 0, y: 0, width: 1920, height: 1080 }

  // The book is away from the page when it's changed, and back before the draw.
  book.open_at(2)
  book.set_picture(1, door(book, 1))
  book.set_picture(4, door(book, 2))
  book.open_at(0)
  expect book.draw() == Area { x: 960, y: 0, width: 960, height: 1080 }

  book.set_picture(1, door(book, 3))
  book.drag(:bottom_right, short_drag)
  expect book.draw() == Area { x: 960, y: 0, width: 960, height: 1080 }
}

// --- The frame is that of a book that was made with the new picture ---

// The first and the last are of no page.
type PageIndex = Int where -1 <= it <= 8

fn Call.make_on_both(self, edit book: Book, edit other: Book) {
  var refusal = "", expected = ""
  @make(edit book) catch reason { refusal = "{reason}" }
  @make(edit other) catch reason { expected = "{reason}" }
  expect refusal == expected
}

test "a turn shows a page's latest picture, as if the book had been made with it" {
  var book = drawn_book(), pages = copy book.pages
  book.set_picture(2, door(book, 1))
  book.set_picture(2, door(book, 2))
  expect book.draw() is none

  pages[2] = door(book, 2)
  var made = Book.new(pages)
  book.turn(:forward, 1000ms)
  made.turn(:forward, 1000ms)
  for _ in 0..2 {
    book.advance(500ms)
    made.advance(500ms)
    _ = book.draw()
    _ = made.draw()
    expect book.frame().pixels == made.frame().pixels
  }
}

test "a picture that's changed as the paper moves, lands or is put down leaves nothing behind" {
  var book = noisy_book(42, 35), screen = blank_screen(book)
  book.turn(each(Direction.all), 1s)
  book.advance(each(300ms, 700ms))
  present(edit book, edit screen)

  book.set_picture(each(0..6), door(book))
  if each(false, true) { book.put_back() }
  book.advance(each(50ms, 1s))
  expect_screen_to_follow(edit book, edit screen)
}

test "among any other calls, new pictures leave the book as if it had been made with them" (
  steps: [(Call, Beats?, PageIndex?, Bool)],
) {
  var pages = noisy_pages(10, 21, 8)
  var book = opened_at(1, pages), screen = blank_screen(book)

  // This one is read in the same way, but is given no pictures.
  var untouched = copy book
  for i, (call, pause, replaced, draws) in steps {
    call.make_on_both(edit book, edit untouched)
    if pause is some(beats) { Call.wait(beats).make_on_both(edit book, edit untouched) }

    if replaced is some(index) {
      if index is 0..=7 {
        book.set_picture(index, door(book, i))
        pages[index] = door(book, i)
      } else {
        expect book.set_picture(index, door(book, i)) fails :no_such_page
      }
    }

    expect (book.spread, book.lift, book.pages) == (untouched.spread, untouched.lift, pages)
    if draws {
      present(edit book, edit screen)
      expect screen == book.frame().pixels and screen == drawn_afresh(Book { ..untouched, pages })
    }
  }
}
