// Paints the open book into a frame, which is two pages wide.

import ./picture { Picture }

// Whether `frame` is exactly the two pictures, side by side.
pub spec fn shows(frame: [u32], left: Picture, right: Picture) -> Bool {
  every y in 0..left.height { row_shows(frame, left, right, y) }
}

spec fn row_shows(frame: [u32], left: Picture, right: Picture, y: Int) -> Bool {
  width = left.width
  every x in 0..width {
    frame.get(2 * (y * width) + x) == left.pixels.get(y * width + x)
      and frame.get(2 * (y * width) + width + x) == right.pixels.get(y * width + x)
  }
}

pub fn paint_at_rest(edit frame: [u32], left: Picture, right: Picture) {
  require right.width == left.width, right.height == left.height
  require frame.size == 2 * left.pixels.size

  claim shows(frame, left, right)

  width = left.width
  for y in 0..left.height {
    invariant every done in 0..y { row_shows(frame, left, right, done) }

    start = 2 * (y * width)
    frame[start..start + width].copy_from(left.row(y))
    frame[start + width..start + 2 * width].copy_from(right.row(y))
  }
}
