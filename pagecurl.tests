import ./samples { noise, noisy_pages, side_by_side }

test "a book needs pairs of pages, all of one size" {
  expect Book.new([]) fails :no_pages
  expect Book.new(noisy_pages(3, 2, 3)) fails :odd_page_count
  expect Book.new([noise(3, 2, 0), noise(each(2, 3), 3, 1)]) fails :page_differs_in_size(1)
}

test "a new book shows its first two pages, pixel for pixel" {
  pages = noisy_pages(each(1, 5, 33), each(1, 4), 4)
  var book = Book.new(pages)
  _ = book.draw()
  drawn = book.frame()
  expect (drawn.width, drawn.height) == (2 * pages[0].width, pages[0].height)
  expect drawn.pixels == side_by_side(pages[0], pages[1])
}

test "a drag shows the facing page, the front, the back and the next page, in that order" {
  var book = Book.new([10, 20, 30, 40].map(alpha => tinted(100, 50, u32(alpha))))
  book.drag(:bottom_right, Point { x: 140.0, y: 50.0 })
  _ = book.draw()
  var seen = book.frame().pixels[..200].map(pixel => pixel >> 24)
  seen.retain(alpha => alpha % 10 == 0)
  seen.dedup()
  expect seen == [10, 20, 30, 40]
}

// Lighting leaves alpha alone, so it tells which page a pixel came from.
fn tinted(width: Int, height: Int, alpha: u32) -> Picture {
  Picture.new(width, height, List.filled(width * height, (alpha << 24) | 0xff_ffff))
}

test "a drag that makes no sense is refused" {
  var book = Book.new(noisy_pages(8, 8, 4))
  middle = Point { x: 8.0, y: 4.0 }
  expect book.drag(:top_left, middle) fails :no_page_to_turn
  expect book.drag(:top_right, Point {
    x: each(F64.nan(), F64.infinity()),
    y: 0.0,
  }) fails :not_finite

  expect book.is_at_rest()
  book.drag(:top_right, middle)
  expect book.drag(:bottom_right, middle) fails :another_corner_is_lifted
}

test "a corner that's dragged back home leaves the pages exact" {
  pages = noisy_pages(20, 10, 4)
  var book = Book.new(pages)
  for x in [5.0, 40.0] {
    book.drag(:bottom_right, Point { x, y: 10.0 })
    _ = book.draw()
  }

  expect book.frame().pixels == side_by_side(pages[0], pages[1])
}

test "the first draw changes everything, and a second changes nothing" {
  var book = Book.new(noisy_pages(20, 10, 4))
  if each(false, true) { book.drag(:top_right, Point { x: 30.0, y: 3.0 }) }
  expect book.draw() == Area { x: 0, y: 0, width: 40, height: 10 }
  expect book.draw() is none
}

test "a peek under a corner changes only that corner" {
  var book = Book.new(noisy_pages(100, 100, 4))
  _ = book.draw()
  for finger in [
    Point { x: 180.0, y: 80.0 },
    Point { x: 181.0, y: 82.0 },
    Point { x: 200.0, y: 100.0 },
  ] {
    book.drag(:bottom_right, finger)
    area = try book.draw()
    expect area.x >= 160 and area.y >= 60
  }
}

// Draws, and copies only the changed area to the screen.
fn present(edit book: Book, edit screen: [u32]) {
  area = book.draw() else return
  frame = book.frame()
  for y in area.y..area.y + area.height {
    start = y * frame.width + area.x
    screen[start..start + area.width].copy_from(frame.pixels[start..start + area.width])
  }
}

fn drawn_afresh(book: Book) -> List<u32> {
  var fresh = Book { ..book, pixels: List.filled(book.pixels.size, 0), drawn: none }
  _ = fresh.draw()
  fresh.pixels
}

test "copying only the changed areas keeps a screen right" (corner: Corner, fingers: [(u8, u8)]) {
  var book = Book { ..Book.new(noisy_pages(21, 35, 6), Options { roundness: 0.2 }), spread: 1 }
  var screen = List.filled(42 * 35, u32(0))
  for (x, y) in fingers {
    book.drag(corner, Point { x: F64(x) / 4.0 - 10.0, y: F64(y) / 4.0 - 10.0 })
    present(edit book, edit screen)
    expect screen == book.frame().pixels and screen == drawn_afresh(book)
  }
}
