// The pictures that a book is made of.

// Positions are stepped in 32 bits, of which 16 are a fraction, and a curl can reach most of a page
// beyond the paper's edge. That leaves room for pages of this size.
pub const max_side = 16_384

pub type Side = Int where 1 <= it <= max_side
pub type BadPicture = bad_side(Int) | wrong_pixel_count(Int)

BadPicture is Shown {
  fn text(self) -> Text {
    match self {
      :bad_side(side) => "a picture's side must be 1 to {max_side} pixels, not {side}"
      :wrong_pixel_count(count) => "{count} pixels isn't the picture's width times its height"
    }
  }
}

// Rows of pixels from the top, with no gaps. A pixel's top byte is its alpha, and the other three
// are its color in any order, such as 0xAARRGGBB.
pub type Picture {
  pub readonly width: Side,
  pub readonly height: Side,
  pub readonly pixels: List<u32>,
} where pixels.size == width * height

pub fn Picture.new(width: Int, height: Int, take pixels: List<u32>) -> Picture fails BadPicture {
  claim succeeds
    == (1 <= width <= 16_384 and 1 <= height <= 16_384 and (old pixels).size == width * height)
  claim if succeeds {
    result.width == width and result.height == height and result.pixels == old pixels
  }

  claim never panics

  columns = Side.of(width) else fail BadPicture.bad_side(width)
  rows = Side.of(height) else fail BadPicture.bad_side(height)
  if pixels.size != columns * rows { fail BadPicture.wrong_pixel_count(pixels.size) }
  Picture { width: columns, height: rows, pixels }
}

internal fn Picture.row(self, y: Int) -> [u32] {
  require 0 <= y < @height

  claim result.size == @width

  @pixels[y * @width..y * @width + @width]
}

internal fn Picture.rows(self, top: Int, count: Int) -> [u32] {
  require 0 <= top, 0 <= count, top + count <= @height

  @pixels[top * @width..(top + count) * @width]
}
