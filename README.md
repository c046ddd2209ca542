# pagecurl
A Stet package that turns the pages of a picture book. Give it the pages and the point to which a corner has been dragged, and it draws the page rolling around a cylinder, with its back, its shadows and the next page. Let go, and the page glides over or falls back. It works on pixels in memory, so you bring the window, the pointer and the clock.

Add it to your program with `stet add PATH/TO/THIS/FOLDER books/pagecurl`.

```stet
import books/pagecurl { Book, Picture, Point }

fn main() {
  // Pages go left, right, left, right. A pixel is 0xAARRGGBB.
  colors: List<u32> = [0xffbfe6f7, 0xffffd23f, 0xfff0567a, 0xff7cc26b]
  var book = Book.new(colors.map(color => Picture.new(300, 400, List.filled(300 * 400, color))))

  // As the pointer moves. The frame is 600 by 400, with the spine at x = 300.
  book.drag(:bottom_right, Point { x: 250.0, y: 320.0 })
  show(edit book)

  // When it's let go, moving left at 80 pixels a second.
  _ = book.release(-80.0)
  while not book.is_at_rest() {
    book.advance(16ms)
    show(edit book)
  }

  Console.print("The book is open at spread {book.spread}.")
}

fn show(edit book: Book) {
  changed = book.draw() else return
  frame = book.frame()

  // Copy that area of frame.pixels to your window here.
  Console.print("{changed.width} x {changed.height} of {frame.width} x {frame.height} changed")
}
```

| Call | What it does |
|-|-|
| `Picture.new(width, height, pixels)` | Makes a page, of 1 to 16,384 pixels a side. The limit comes from stepping in 32 bits. |
| `Book.new(pages, options)` | Opens a book at its first two pages. It needs an even number, all of one size. |
| `drag(corner, finger)` | Picks up, moves or catches a corner. A right corner turns forward, and a left one back. A finger below the book counts as level with its bottom edge while a bottom corner is held, and one above it as level with its top edge while a top corner is. It fails if there's no page to turn, if another corner is in the air, or if the point isn't finite. |
| `release(velocity)` | Lets go, and returns `:turns` or `:falls_back`, or none if nothing was held. The velocity is in pixels a second to the right, and must be finite. |
| `advance(elapsed)` | Moves a page that was let go. A negative time panics. |
| `draw()` | Updates the frame. Returns a rectangle that holds every changed pixel, or none if there was nothing to paint. |
| `frame()` | Lends the frame's pixels, which are two pages wide. Paper that swings above or below them is cut off. |
| `spread`, `can_turn(corner)`, `is_at_rest()`, `held_corner()`, `outcome()`, `progress()` | Say where the book is and what it's doing. |

| Option | Default | Meaning |
|-|-|-|
| `position_threshold` | 0.5 | The page turns if its corner was taken more than this share of the way across the book, from 0 to 1. The spine is at 0.5. |
| `speed_threshold` | 2.0 | It also turns if it's crossing faster than this, in page widths a second. If it's heading home faster than this, it falls back, however far over it is. Infinity turns both kinds of flick off. |
| `turn_time` | 900ms | How long a glide across the whole book takes. |
| `roundness` | 0.1 | The roll's largest radius, from 0 to 0.25 page widths. |

## The demo and the benchmark
The demo turns one page, and saves twelve moments of it in turn.bmp.

    stet build demo/main.stet -o tmp/demo && tmp/demo
    stet build bench/main.stet -o tmp/bench && tmp/bench

These are the times for `draw` during a slow turn, on a Xeon with AVX-512. With only AVX2, they're about a third longer.

| Frame | Four cores, mean and worst | One core, mean and worst |
|-|-|-|
| 1920 x 1080 | 1.2 ms, 2 ms | 4.8 ms, 8 ms |
| 3840 x 2160 | 4.6 ms, 9 ms | 17 ms, 36 ms |

## How it works
sheet.stet keeps the corner within the paper's reach, and fold.stet finds the cylinder. row.stet divides each row into flat, reversed, curled and revealed spans. render.stet copies the flat and revealed ones, and paint.stet steps along the rest, sixteen pixels at a time, through the tables in curves.stet. change.stet finds what has to be painted again, and glide.stet moves a page that was let go.

## What's proved
These hold for every call that returns.
- However far a corner is dragged, the fold lifts no point of the spine, and neither the roll nor the next page is given a pixel on the far side of it.
- A bottom corner is never taken below the book, nor a top corner above it, whether it's held or gliding. The page peels from that corner: no point of it is farther past the fold.
- When the book is at rest, `draw` leaves the frame equal to the two open pages, pixel for pixel, whatever came before.
- `release` decides to turn exactly when `progress()` or the speed toward the far side is over its threshold, and the speed toward home isn't. The book moves by one sheet when such a page lands, and at no other time.
- A page that's let go, and isn't caught, is at rest once it's been advanced by `turn_time`.
- Each pixel of a row is in exactly one of the flat, curled and revealed spans. The reversed span is painted over the flat one.

## What's only tested
- The pixels of a curl. They're compared exactly with a slow renderer that has no spans, and their places are compared with a model that rolls paper around the cylinder.
- That copying only the changed areas keeps a screen right, through generated drags, releases and waits.
- That the corner follows the finger without stretching the paper, that `progress()` measures it rightly, and that a glide is smooth.
- That a finger past the edge counts as level with it, that a corner which has barely moved barely shows the next page, and that a page which falls back is all but shut in its last frame. The last two are measured in the frame, at every corner and on pages of many shapes.
- That nothing panics. Indexes and sums that aren't proved are checked at run time.
