// Turns one page, and saves twelve moments of the turn side by side in turn.bmp.

import io
import pagecurl { Area, Book, Frame, Point }
import ./art

const columns = 3
const rows = 4
const gap = 12
const film_width = columns * (2 * art.width + gap) + gap
const film_height = rows * (art.height + gap) + gap

// Where the librarian's finger goes: a peek under the corner, and then on across the book.
const fingers = [(600, 340), (560, 310), (500, 270), (430, 230), (350, 230), (280, 260)]

fn main() {
  io.save("turn.bmp", bmp(film(), film_width, film_height))
  Console.print("Saved turn.bmp.")
}

fn film() -> List<u32> {
  var book = Book.new(art.pages())
  var screen = List.filled(2 * art.width * art.height, u32(0))
  var pixels = List.filled(film_width * film_height, u32(0xff30_3030))

  for shot in 0..columns * rows {
    if fingers.get(shot) is some((x, y)) {
      book.drag(:bottom_right, Point { x: F64(x), y: F64(y) })
    } else {
      if shot == fingers.size { _ = book.release() }
      book.advance(110ms)
    }

    if book.draw() is some(changed) { present(book.frame(), changed, edit screen) }
    photograph(screen, shot, edit pixels)
  }

  pixels
}

// A real program would upload this part of the frame to its window.
fn present(frame: Frame, changed: Area, edit screen: [u32]) {
  for y in changed.y..changed.y + changed.height {
    start = y * frame.width + changed.x
    screen[start..start + changed.width].copy_from(frame.pixels[start..start + changed.width])
  }
}

fn photograph(screen: [u32], shot: Int, edit pixels: [u32]) {
  width = 2 * art.width
  (left, top) = (gap + shot % columns * (width + gap), gap + shot / columns * (art.height + gap))
  for y in 0..art.height {
    start = (top + y) * film_width + left
    pixels[start..start + width].copy_from(screen.chunk(y, width))
  }
}

fn bmp(pixels: [u32], width: Int, height: Int) -> List<u8> {
  var bytes = copy "BM".bytes

  // The file's size and where its pixels start, and then a header for one plane of 32 bits.
  for field in [54 + 4 * pixels.size, 0, 54, 40, width, height, 1 | (32 << 16), 0, 0, 0, 0, 0, 0] {
    bytes.put_le32(u32(field))
  }

  for y in reverse 0..height {
    for pixel in pixels.chunk(y, width) { bytes.put_le32(pixel) }
  }

  bytes
}
