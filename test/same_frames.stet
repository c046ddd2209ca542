// Drags pages that are too large for the tests' plain renderer, and checks a hash of every frame
// and area. The hashes came from the renderer as it was before it was tuned, with each of its areas
// grown to whole tiles.

import pagecurl { Book, Corner, Options, Picture, Point }
import random

const cases: List<(Int, Int, F64, u32)> = [
  (960, 1080, 0.1, 3_290_685_506),
  (1920, 2160, 0.1, 520_613_147),
  (1001, 703, 0.25, 3_601_191_185),
  (777, 501, 0.0, 1_076_508_622),
  (16_384, 41, 0.25, 3_516_984_618),
  (41, 16_384, 0.25, 267_124_161),
  (16_384, 1, 0.01, 3_983_030_259),
  (1, 16_384, 0.1, 976_969_265),
]

fn main() -> u8 {
  var status: u8 = 0
  for (width, height, roundness, expected) in cases {
    found = hash_of_drags(width, height, Options { roundness })
    if found != expected {
      Log.line("{width} x {height} hashes to {found}, and not {expected}")
      status = 1
    }
  }

  status
}

fn hash_of_drags(width: Int, height: Int, options: Options) -> u32 {
  var rng = random.new(1), hash: u32 = 0
  pages = List.filled_by(6, _ => {
    Picture.new(width, height, List.filled_by(width * height, _ => u32(rng.below(1 << 32))))
  })

  var book = Book.new(pages, options)
  corners: List<Corner> = [:bottom_right, :top_right, :bottom_left, :top_left]
  for corner in corners {
    // The finger strays farther each time, and ends past the spine.
    for step in 1..=25 {
      reach = (F64(step) / 25.0).powi(2) * F64(width)
      across = if step == 25 { 1.3 * reach } else { 2.0 * reach * rng.float() }
      inward = if step % 6 == 0 { 0.0 } else { reach * rng.float().powi(2) }
      book.drag(corner, Point {
        x: if corner.is_right { F64(2 * width) - across } else { across },
        y: if corner.is_bottom { F64(height) - inward } else { inward },
      })

      hash = draw(edit book, hash)
    }

    _ = book.release()
    while not book.is_at_rest() {
      book.advance(70ms)
      hash = draw(edit book, hash)
    }
  }

  hash
}

fn draw(edit book: Book, earlier: u32) -> u32 {
  var hash = earlier
  if book.draw() is some(area) {
    for number in [area.x, area.y, area.width, area.height] { hash = hash *% 31 +% u32(number) }
  }

  var sum: u32 = 0
  for i, pixel in book.frame().pixels {
    sum = sum +% (pixel ^ (pixel >> 15)) *% (u32.wrap(2 * i) | 1)
  }

  hash *% 31 +% sum
}
