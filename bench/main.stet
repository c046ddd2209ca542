// Times a slow turn of one page. Give it a page's width and height, or it tries projectors' sizes.

import math { pi }
import pagecurl { Book, Picture, Point }

const frames = 120

fn main() -> u8 {
  sizes = Env.args().map(arg => arg.to_int())
  match sizes {
    [] => for (width, height) in [(960, 1080), (1920, 2160)] { time_turn(width, height) }
    [some(width), some(height)] if width > 0 and height > 0 => time_turn(width, height)
    else => {
      Log.line("usage: bench [WIDTH HEIGHT]")
      return 2
    }
  }

  0
}

fn time_turn(width: Int, height: Int) {
  var book = Book.new(List.filled_by(4, seed => {
    Picture.new(
      width,
      height,
      List.filled_by(width * height, i => u32.wrap((i + seed) * 2_654_435_761)),
    )
  }))

  _ = book.draw()

  var total = 0s, slowest = 0s
  for frame in 1..=frames {
    angle = pi * F64(frame) / F64(frames)
    book.drag(:bottom_right, Point {
      x: F64(width) * (1.0 + angle.cos()),
      y: F64(height) * (1.0 - 0.3 * angle.sin()),
    })

    start = Clock.monotonic()
    _ = book.draw()
    took = Clock.monotonic() - start
    total += took
    slowest = max(slowest, took)
  }

  var checksum: u32 = 0
  for pixel in book.frame().pixels { checksum = checksum *% 31 +% pixel }
  Console.print(
    "{2 * width} x {height}: {total / frames} a frame, {slowest} at worst (checksum {checksum})"
  )
}
