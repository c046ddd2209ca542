import ./samples { noise, noisy_pages, side_by_side }

test "a book needs pairs of pages, all of one size" {
  expect Book.new([]) fails :no_pages
  expect Book.new(noisy_pages(3, 2, 3)) fails :odd_page_count
  expect Book.new([noise(3, 2, 0), noise(each(2, 3), 3, 1)]) fails :page_differs_in_size(1)
}

test "a new book shows its first two pages, pixel for pixel" {
  pages = noisy_pages(each(1, 5, 33), each(1, 4), 4)
  var book = Book.new(pages)
  book.draw()
  drawn = book.frame()
  expect (drawn.width, drawn.height) == (2 * pages[0].width, pages[0].height)
  expect drawn.pixels == side_by_side(pages[0], pages[1])
}
