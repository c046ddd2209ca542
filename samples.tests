// Pictures for the tests.

import random
import ./picture { Picture }

// Every pixel is unlike its neighbors, so a slip of one pixel shows.
pub fn noise(width: Int, height: Int, seed: Int) -> Picture {
  var rng = random.new(seed)
  Picture.new(width, height, List.filled_by(width * height, _ => u32(rng.below(1 << 32))))
}

pub fn noisy_pages(width: Int, height: Int, count: Int) -> List<Picture> {
  List.filled_by(count, seed => noise(width, height, seed))
}

pub fn side_by_side(left: Picture, right: Picture) -> List<u32> {
  var pixels = List<u32>()
  for y in 0..left.height {
    for page in [left, right] {
      for x in 0..page.width { pixels.push(page.pixels[y * page.width + x]) }
    }
  }

  pixels
}
