// Draws the pages of a picture book as they curl and turn.

pub module

import ./render
import ./picture

pub type Side = picture.Side

pub type Picture = picture.Picture
pub type BadPicture = picture.BadPicture
pub type BadBook = no_pages | odd_page_count | page_differs_in_size(Int)

BadBook is Shown {
  fn text(self) -> Text {
    match self {
      :no_pages => "a book needs pages"
      :odd_page_count => "a book needs an even number of pages, since each is shown beside another"
      :page_differs_in_size(index) => "the page at index {index} isn't the size of the first"
    }
  }
}

// The open book, as rows of pixels from the top. The spine is in the middle.
pub data Frame { width: Int, height: Int, pixels: [u32] }

pub type Book {
  pub readonly page_width: Side,
  pub readonly page_height: Side,
  pub readonly pages: List<Picture>,
  // The book is open at pages[2 * spread] and pages[2 * spread + 1].
  pub readonly spread: Size = 0,
  pixels: List<u32>,
}
  claim 2 * @spread + 1 < @pages.size
  claim every page in @pages { page.width == @page_width and page.height == @page_height }
  claim @pixels.size == 2 * (@page_width * @page_height)

// Opens a book at its first two pages. They go left, right, left, right, and so on.
pub fn Book.new(take pages: List<Picture>) -> Book fails BadBook {
  claim if succeeds { identical(result.pages, old pages) and result.spread == 0 }

  if pages.is_empty() { fail BadBook.no_pages }
  if pages.size % 2 != 0 { fail BadBook.odd_page_count }
  (page_width, page_height) = (pages[0].width, pages[0].height)
  if pages.find_where(page => page.width != page_width or page.height != page_height)
      is some(index) {
    fail BadBook.page_differs_in_size(index)
  }

  Book { page_width, page_height, pages, pixels: List.filled(2 * (page_width * page_height), 0) }
}

// Brings the frame up to date.
pub fn Book.draw(edit self) {
  claim render.shows(@frame().pixels, @pages[2 * @spread], @pages[2 * @spread + 1])

  render.paint_at_rest(edit @pixels, @pages[2 * @spread], @pages[2 * @spread + 1])
}

// Lends the frame, as the last `draw` left it.
pub fn Book.frame(self) -> Frame {
  Frame { width: 2 * @page_width, height: @page_height, pixels: @pixels }
}
