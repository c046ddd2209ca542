// Turns pages of a projector's size and of the longest sides allowed, on every core, and changes
// their pictures.

import pagecurl { Book, Corner, Direction, Options, Picture, Point }

// In page widths and heights. The last is past the spine, so the page turns.
const fingers = [(1.9, 0.9), (1.0, -9.0), (1.0, 9.0), (0.3, 0.5), (1.6, 0.1), (0.7, 0.8)]

fn main() {
  for (width, height) in [(960, 1080), (16_384, 40), (40, 16_384), (16_384, 1), (1, 16_384)] {
    pages = List.filled_by(4, seed => noise(width, height, seed))
    var book = Book.new(pages, Options { roundness: 0.25 })
    turn(edit book, :bottom_right)
    if not shows(book, pages[2], pages[3]) { panic("{width} x {height} didn't land exactly") }
    turn(edit book, :top_left)
    if not shows(book, pages[0], pages[1]) { panic("{width} x {height} didn't come back exactly") }
    click_through(edit book)
    if not shows(book, pages[2], pages[3]) {
      panic("{width} x {height} wasn't clicked over exactly")
    }

    hurry_back_and_forth(edit book)
    if not shows(book, pages[2], pages[3]) { panic("{width} x {height} lost a hurried turn") }

    book.open_at(0)
    _ = book.draw()
    if not shows(book, pages[0], pages[1]) { panic("{width} x {height} didn't open exactly") }
    if not changes_pictures(edit book) { panic("{width} x {height} kept some of an old picture") }
  }
}

fn noise(width: Int, height: Int, seed: Int) -> Picture {
  Picture.new(
    width,
    height,
    List.filled_by(width * height, i => u32.wrap((4 * i + seed) * 2_654_435_761)),
  )
}

fn turn(edit book: Book, corner: Corner) {
  for (across, down) in fingers {
    x = if corner.is_right { across } else { 2.0 - across }
    book.drag(corner, Point { x: x * F64(book.page_width), y: down * F64(book.page_height) })
    _ = book.draw()
  }

  _ = book.release()
  watch(edit book)
}

fn click_through(edit book: Book) {
  book.peek(:forward, 0.5, 1s)
  watch(edit book)
  book.put_back()
  book.advance(200ms)
  book.turn(:forward, 1s)
  watch(edit book)
}

// Lets go at no known speed, clicks too slowly to matter, and then turns three times in no time.
fn hurry_back_and_forth(edit book: Book) {
  book.drag(:bottom_left, Point { x: 1.5 * F64(book.page_width), y: F64(book.page_height) })
  _ = book.release(F64.nan())
  book.turn(:back, 1h)
  _ = book.draw()
  book.advance(book.options.turn_time)
  for direction in [Direction.forward, :back, :forward] { book.turn(direction, 0s) }
  watch(edit book)
}

// Gives each page a new picture while a peek waits, and compares with a book that's made of them.
fn changes_pictures(edit book: Book) -> Bool {
  book.peek(:forward, 0.5, 1s)
  watch(edit book)
  for index in 0..book.pages.size {
    book.set_picture(index, noise(book.page_width, book.page_height, 100 + index))
    _ = book.draw()

    var made = Book.new(copy book.pages, book.options)
    made.peek(:forward, 0.5, 0s)
    watch(edit made)
    if book.frame().pixels != made.frame().pixels { return false }
  }

  true
}

fn watch(edit book: Book) {
  while book.is_under_way() {
    book.advance(200ms)
    _ = book.draw()
  }
}

fn shows(book: Book, left: Picture, right: Picture) -> Bool {
  for y in 0..left.height {
    row = book.frame().pixels.chunk(y, 2 * left.width)
    if row[..left.width] != left.pixels.chunk(y, left.width) { return false }
    if row[left.width..] != right.pixels.chunk(y, left.width) { return false }
  }

  true
}
