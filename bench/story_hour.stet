// Times a story hour: a book of 32 pages is read aloud, and drawn at 60 frames a second.
//
// With `check` it also hashes every changed area, so that two builds can be compared exactly.

import math { pi }
import pagecurl { Book, Corner, Picture, Point }
import random

const page_count = 32
const frame_time = 1s / 60

type Projector {
  book: Book,
  hashes_areas: Bool,
  rng: random.Rng = random.new(1),
  frames: Int = 0,
  drawing: Duration = 0s,
  checksum: u32 = 0,
}

fn main() -> u8 {
  args = Env.args()
  hashes_areas = args.any(arg => arg == "check")
  match args.filter(arg => arg != "check").map(arg => arg.to_int()) {
    [] => for (width, height) in [(960, 1080), (1920, 2160)] {
      time(width, height, 3, hashes_areas)
    }
    [some(width), some(height), some(readings)] if width > 0 and height > 0 and readings > 0 => {
      time(width, height, readings, hashes_areas)
    }
    else => {
      Log.line("usage: story_hour [WIDTH HEIGHT READINGS] [check]")
      return 2
    }
  }

  0
}

fn time(width: Int, height: Int, readings: Int, hashes_areas: Bool) {
  pages = List.filled_by(page_count, seed => detailed_page(width, height, seed))
  var projector = Projector { book: Book.new(pages), hashes_areas }
  for _ in 0..readings { projector.read_aloud() }

  Projector { frames, drawing, checksum, .. } = projector
  Console.print("{2 * width} x {height}: {frames} frames, checksum {checksum}")
  Log.line("  {drawing} of drawing, {drawing / frames} a frame")
}

fn detailed_page(width: Int, height: Int, seed: Int) -> Picture {
  pixels = List.filled_by(width * height, i => {
    0xff00_0000 | (((u32.wrap(i) +% u32.wrap(seed << 24)) *% 2_654_435_761) >> 8)
  })

  Picture.new(width, height, pixels)
}

fn Projector.read_aloud(edit self) {
  while @book.can_turn(:bottom_right) {
    spread = @book.spread
    is_bottom = @rng.below(2) == 0
    forward: Corner = if is_bottom { :bottom_right } else { :top_right }
    if spread % 5 == 2 { @turn(forward, 0.35) }  // This one falls back.
    @turn(forward, 0.55 + 0.3 * @rng.float())
    if spread % 7 == 4 {
      @turn(if is_bottom { :bottom_left } else { :top_left }, 0.7)
      @turn(forward, 0.7)
    }
  }

  // The book is leafed back to its start with the projector off.
  while @book.can_turn(:top_left) {
    @book.drag(:top_left, Point { x: F64(2 * @book.page_width), y: 0.0 })
    _ = @book.release()
    @book.advance(1s)
  }
}

// Reads the page, peeks under its corner, drags it `share` of the way across the book and lets go.
fn Projector.turn(edit self, corner: Corner, share: F64) {
  for _ in 0..60 { @show() }

  (peek_across, peek_up) = (0.04 + 0.04 * @rng.float(), 0.05 + 0.08 * @rng.float())
  for frame in 1..=90 {
    lifted = min(F64(frame) / 24.0, 1.0)
    @hold(corner, peek_across * lifted, peek_up * lifted)
  }

  (frames, arch) = (150 + @rng.below(90), 0.05 + 0.25 * @rng.float())
  for frame in 1..=frames {
    way = (1.0 - (pi * F64(frame) / F64(frames)).cos()) / 2.0
    across = peek_across + (share - peek_across) * way
    @hold(corner, across, peek_up + arch * (0.8 * pi * way).sin())
  }

  _ = @book.release()
  while not @book.is_at_rest() {
    @book.advance(frame_time)
    @show()
  }
}

// Holds a corner for one frame, by shares of the book's width and height, in a trembling hand.
fn Projector.hold(edit self, corner: Corner, across: F64, inward: F64) {
  (width, height) = (F64(2 * @book.page_width), F64(@book.page_height))
  x = across * width + (@rng.float() - 0.5) * height / 400.0
  y = inward * height + (@rng.float() - 0.5) * height / 400.0
  @book.drag(corner, Point {
    x: if corner.is_right { width - x } else { x },
    y: if corner.is_bottom { height - y } else { y },
  })

  @show()
}

fn Projector.show(edit self) {
  start = Clock.monotonic()
  changed = @book.draw()
  @drawing += Clock.monotonic() - start
  @frames += 1

  area = changed else return
  frame = @book.frame()
  var sum = @checksum
  for number in [area.x, area.y, area.width, area.height] { sum = sum *% 31 +% u32(number) }
  if @hashes_areas {
    for y in area.y..area.y + area.height {
      sum = sum *% 31 +% hash(frame.pixels.chunk(y, frame.width)[area.x..area.x + area.width])
    }
  }

  middle = (area.y + area.height / 2) * frame.width + area.x + area.width / 2
  @checksum = sum *% 31 +% frame.pixels[middle]
}

simd fn hash(pixels: [u32]) -> u32 {
  var sum: u32 = 0
  for i, pixel in pixels {
    sum = sum +% (pixel ^ (pixel >> 15)) *% (u32.wrap(2 * i) | 1)
  }

  sum
}
