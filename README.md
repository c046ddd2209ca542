# pagecurl
A Stet package that turns the pages of a picture book. Give it the pages and the point to which a corner has been dragged, and it draws the page rolling around a cylinder, with its back, its shadows and the next page. Let go, and the page glides over or falls back. A click can turn it too, or peek under its corner, and any page can be given a new picture as you read. It works on pixels in memory, so you bring the window, the pointer or clicker, and the clock.

Add it to your program with `stet add PATH/TO/THIS/FOLDER books/pagecurl`.

```stet
import books/pagecurl { Book, Picture, Point }

fn main() {
  // Pages go left, right, left, right. A pixel is 0xAARRGGBB.
  colors: List<u32> = [0xffbfe6f7, 0xffffd23f, 0xfff0567a, 0xff7cc26b]
  var book = Book.new(colors.map(color => Picture.new(300, 400, List.filled(300 * 400, color))))

  // As the pointer moves. The frame is 600 by 400, with the spine at x = 300.
  book.drag(:bottom_right, Point { x: 250.0, y: 320.0 })
  show(edit book)

  // When it's let go, moving left at 80 pixels a second.
  _ = book.release(-80.0)
  while not book.is_at_rest() {
    book.advance(16ms)
    show(edit book)
  }

  Console.print("The book is open at spread {book.spread}.")
}

fn show(edit book: Book) {
  changed = book.draw() else return
  frame = book.frame()

  // Copy that area of frame.pixels to your window here.
  Console.print("{changed.width} x {changed.height} of {frame.width} x {frame.height} changed")
}
```

| Call | What it does |
|-|-|
| `Picture.new(width, height, pixels)` | Makes a page, of 1 to 16,384 pixels a side. The limit comes from stepping in 32 bits. |
| `Book.new(pages, options)` | Opens a book at its first two pages. It needs an even number, all of one size. |
| `drag(corner, finger)` | Picks up, moves or catches a corner. A right corner turns forward, and a left one back. A finger below the book counts as level with its bottom edge while a bottom corner is held, and one above it as level with its top edge while a top corner is. It fails if there's no page to turn, if another corner is in the air and isn't landing, or if the point isn't finite, and then changes nothing. |
| `release(velocity)` | Lets go, and returns `:turns` or `:falls_back`, or none if nothing was held. The velocity is in pixels a second to the right, and one that's infinite or not a number counts as 0. It's never refused. |
| `advance(elapsed)` | Moves a page that was let go, or sent by a click. A negative time, as from a clock that was set back, does just what 0 does, and isn't taken off later times. |
| `set_picture(index, picture)` | Gives one page a new picture, at any time. See [Changing a picture](#changing-a-picture). |
| `draw()` | Updates the frame. Returns a rectangle that holds every changed pixel, or none if there was nothing to paint. |
| `frame()` | Lends the frame's pixels, which are two pages wide. Paper that swings above or below them is cut off. |
| `spread`, `can_turn(corner)`, `is_at_rest()`, `is_peeking()`, `is_under_way()`, `held_corner()`, `outcome()`, `progress()` | Say where the book is and what it's doing. |

A page is *landing* while it has been let go to turn or sent by `turn`, forward or back, and either its `progress()` is over 0.9 or it has no time left. A drag of its own corner catches it only if the finger is past the spine, on the side where it's landing, and not right over it. Any other drag lands it at once, and then does what it would to a book at rest at the new spread. If that book would refuse the drag, it's refused for that reason, and the page glides on. Until the page has landed, `spread` and `can_turn` are those of the old spread, so try the `drag` rather than asking `can_turn` first.

| Option | Default | Meaning |
|-|-|-|
| `position_threshold` | 0.5 | The page turns if its corner was taken more than this share of the way across the book, from 0 to 1. The spine is at 0.5. |
| `speed_threshold` | 2.0 | It also turns if it's crossing faster than this, in page widths a second. If it's heading home faster than this, it falls back, however far over it is. Infinity turns both kinds of flick off. |
| `turn_time` | 900ms | How long a page that's let go or put back takes to glide across the whole book. |
| `roundness` | 0.1 | The roll's largest radius, from 0 to 0.25 page widths. Under 0.02 the shadows are fainter, and at 0 there are none. |

## Reading with a clicker
Here one click lifts a corner for the children to guess, and the next turns the page.

```stet
import books/pagecurl { Book, Picture }

type Button = next | previous | start_over | open_the_door

fn main() {
  colors: List<u32> = [0xffbfe6f7, 0xffffd23f, 0xfff0567a, 0xff7cc26b, 0xff8e7cc3, 0xffff9f45]
  var book = Book.new(colors.map(color => Picture.new(300, 400, List.filled(300 * 400, color))))
  show(edit book)

  // These stand in for your clicker.
  clicks: List<Button> = [:next, :next, :start_over, :next, :previous, :next, :next, :open_the_door]
  for button in clicks {
    press(edit book, button) catch refusal { Console.print("Not now: {refusal}.") }

    // You can also take clicks in this loop, as to hurry a slow turn.
    while book.is_under_way() {
      book.advance(16ms)
      show(edit book)
    }

    // Nothing moves now, so sleep until the next click. Leave that sleep out of the next `advance`.
  }

  Console.print("The book is open at spread {book.spread}.")
}

fn press(edit book: Book, button: Button) {
  match button {
    :next if book.is_peeking() => book.turn(:forward, 3s)
    :next if book.outcome() == :turns and book.progress() <= 0.9 => book.turn(:forward, 400ms)
    :next => book.peek(:forward, 0.25, 1s)
    :previous if book.is_at_rest() => book.turn(:back, 1s)
    :previous => book.put_back()
    :start_over => book.open_at(0)
    :open_the_door => book.set_picture(3, Picture.new(300, 400, List.filled(300 * 400, 0xff5a3825)))
  }
}

fn show(edit book: Book) {
  changed = book.draw() else return
  Console.print("{changed.width} x {changed.height} changed")
}
```

| Call | What it does |
|-|-|
| `turn(direction, time)` | Sends a page `:forward` or `:back` in that time, whatever the thresholds. Its outcome is `:turns`, so it's landing once its progress is over 0.9, or at once if the time is 0 or less. |
| `peek(direction, share, time)` | Takes a corner to that progress, which is over 0 and at most 0.5, and in from its own top or bottom edge by a quarter of its distance across. It stays there, drawn as a drag to that point is. |
| `put_back()` | Lets a page that's peeking, or turning and not yet landing, fall back as if let go at speed 0, whatever the thresholds. It does nothing to one that's landing or falling back, or to a book at rest. |
| `open_at(spread)` | Puts the book at rest at that spread at once, counting from 0, and forgets any page in the air. |

From rest, a turn or a peek takes the bottom corner. It sets off and stops gently, and is halfway there at half the time. If that side's page is in the air, the call takes it over by its lifted corner, from where it's drawn, so a second click can hurry a turn and doesn't turn a second page. But a landing page is landed first, and the call then does what it would at rest at the new spread. If it would be refused there, it's refused, and the page glides on.

Asking again never holds a page up. If it's turning already, from a click or a hand, and isn't landing, a turn takes it over only if `time` is less than the time that it has left. Otherwise the turn is accepted and changes nothing. The same goes for a peek to the very share that a peek is still on its way to.

A move ends exactly when the book has been advanced by `time`, which may be longer than `turn_time`. A time of 0 or less ends it at the next `advance`. `is_under_way()` says whether a move or a glide has yet to end.

A page `is_peeking()` from the call until something else takes it. It isn't at rest, held or landing, it has no outcome, and `release` does nothing to it. A drag of its corner catches it, and a drag of another is refused.

A call that's refused changes nothing, and fails with the first `ClickRefusal` that applies:
1. `:bad_share` or `:no_such_spread`.
2. `:corner_is_held`, for all four calls.
3. `:another_corner_is_lifted`, for a turn or a peek, if the other side's page is in the air and isn't landing.
4. `:no_page_to_turn`, for a turn or a peek.

## Changing a picture
`set_picture(index, picture)` gives a new picture to the page at that index, counting from 0 as the pages were given. The example above opens a door with it. The spread, the progress, the outcome, a held corner and the time that a move has left all stay as they were, and the frame changes at the next `draw`.

| The page is | That draw returns |
|-|-|
| One of the two open pages, even under a curl | Its half of the frame, grown to multiples of four pixels |
| The back of a curled page | The area of the lifted paper and its shadows |
| Under a curled page | The part of its half that the curl has reached |
| Any other | None |

If more has changed since the last draw, it returns one rectangle around it all.

A call that's refused changes nothing, and fails with the first `PictureRefusal` that applies:
1. `:no_such_page`.
2. `:wrong_size`, if the picture's width or height isn't that of the book's pages.

## The demo and the benchmarks
The demo turns one page, and saves twelve moments of it in turn.bmp. One benchmark reads a book of 32 pages aloud, with peeks, slow drags and glides, and the other times a single turn.

    stet build demo/main.stet -o tmp/demo && tmp/demo
    stet build bench/story_hour.stet -o tmp/story_hour && tmp/story_hour
    stet build bench/main.stet -o tmp/bench && tmp/bench

These are the mean times for `draw` in that reading, on a shared AMD EPYC with AVX-512. The memory is the pages and one frame, and the package keeps nothing else of any size.

| Frame | Four cores | Four cores, only AVX2 | One core | Peak memory |
|-|-|-|-|-|
| 1920 x 1080 | 0.09 ms | 0.18 ms | 0.33 ms | 140 MiB |
| 3840 x 2160 | 0.31 ms | 0.72 ms | 1.5 ms | 548 MiB |

After a change to the painting, see that `stet build -v` still lists each `simd fn` as having a version for AVX-512. A scalar loop in one can silently cost it that.

## How it works
sheet.stet keeps the corner within the paper's reach, fold.stet finds the cylinder, and glide.stet moves a page that was let go or sent by a click. band.stet divides each row into flat, reversed, curled and revealed spans, sixteen rows at a time, and row.stet is its plain version. change.stet finds what has to be painted again.

render.stet gives each core some bands, copies the flat and revealed spans, and has the rest painted in tiles of four pixels by four (strip.stet, tile.stet). A tile's pixels are close together on the paper and in the curve tables (curves.stet), so it can usually load a few vectors and shuffle them, where a run along a row would have to gather.

| To paint | See |
|-|-|
| The reversed flap | flap.stet |
| The roll | roll.stet, which reads its table through cylinder.stet |
| Shadows | shade.stet. Beside a straight edge, straight.stet reads the falloff as fade.stet has rearranged it |
| Any of them | patch.stet to read a page between its pixels, paper.stet for its edges, and color.stet to mix |

## What's proved
The proofs cover where the book is, what each call may change, and the frame of a book at rest. What a curl looks like is only tested: where its corner is drawn, which pictures it shows, and the color of each pixel.

**Any call**
- `Picture.new`, `Book.new`, `drag`, `release`, `turn`, `peek`, `put_back`, `open_at`, `set_picture`, `advance`, `progress` and `draw` never panic, at any page size and for any finger, share, spread, index or time. That leaves out running out of memory, and an option that's outside its range.
- `Book.new` accepts exactly the lists of two or more pages that are even in number and all of one size. The book is then at rest at its first two pages.
- A call that's refused changes nothing. `turn`, `peek`, `put_back`, `open_at` and `set_picture` are refused exactly as listed above, for the first reason. Which reason a drag gives, and which corners have a page for it to turn, are only tested.
- The book moves by one sheet when a turning page lands, by `advance`, `drag`, `turn` or `peek`. It moves to the spread that `open_at` is given. It moves at no other time.

**Dragging and letting go**
- However far a corner is dragged, the paper is never lifted at the spine.
- A bottom corner is never taken below the book, nor a top corner above it, whether it's held, gliding or peeking. The page peels from that corner: no point of it is farther past the fold.
- `progress()` is the share of the way across the book that the corner has been taken, from 0 to 1. A drag takes it as far as the finger, if the corner can reach the finger with a hair to spare. It never takes it past the spine unless the finger is past it too. Just where the corner stops for a finger that's out of reach is only tested.
- `release` is never refused and always lets go, whatever the speed. It turns the page exactly when `progress()` or the speed toward the far side is over its threshold, and the speed toward home isn't. A speed that isn't finite counts as 0 there. That it also gives the frames of a release at 0 is only tested.
- A drag lands a page exactly when that page is landing, the drag doesn't catch it, the point is finite, and the corner has a page to turn at the new spread. A landing page that's caught is still at least halfway across. That landing a page by a drag leaves the same book as waiting for it first is only tested.

**Clicks and time**
- A turn or a peek leaves the spread and the paper just as they were at the click, unless it lands a page first. It takes the corner that's still lifted, or else the bottom one from its home. That the paper doesn't jump later on the way is only tested.
- A turn or a peek that sets off ends exactly when its time is up.
- Asking again for the turn or the peek that's under way never makes it end later. Unless the page is landing, the call changes nothing if its time is no less than the time that's left. Any other turn or peek that's accepted sets off.
- With animation off, so that `turn_time` and each turn's time are 0, every turn that's accepted turns one page: it moves the spread where the book will come to rest by one. A later `open_at`, or a hand that catches the page, can still undo it.
- No `advance` or `release` turns a peeking page or ends its peek. Once the page has stopped, they change nothing at all. It never stops past the spine, but that it stops at its share is only tested.
- `put_back` makes a page fall back exactly when it's peeking, or turning and not yet landing. The call itself doesn't change `progress()`.
- A page that's let go or put back is at rest once it's been advanced by `turn_time`, unless it's caught or taken over.
- Advancing by 0 or less changes nothing, except to end a glide or a move that takes no time. That a longer time never moves a page away from its goal, but for rounding, is only tested.

**Pictures and the frame**
- When the book is at rest, `draw` leaves the frame equal to the two open pages, pixel for pixel, whatever came before.
- The area that `draw` returns is inside the frame, and holds every pixel that changed. If it returns none, no pixel changed, and no other call changes one. That the first draw returns the whole frame, and that a curl's area is small, are only tested.
- `set_picture` gives that page the new picture, and changes no other page. It leaves the spread, the lifted corner and its move just as they were. No other call changes a page.
- If a new picture for an open page is all that has changed since the last draw, `draw` returns that page's half, grown to multiples of four pixels. For any other page it returns none, unless that's the back of a lifted page or is under it. What those two cost is only tested.

**Inside the painting** (see [How it works](#how-it-works))
- The fast code divides each row into the same spans as the plain version does. Each pixel is in exactly one of the flat, curled and revealed spans, and the whole facing page is in the flat one.
- At a roundness of 0, both shadows have a strength of 0, at any size of page. That no pixel is then darkened, but in the crease, is only tested.
- The positions that are stepped from tile to tile never overflow, and nor does a channel when colors are mixed.
- The part of a page or of the cylinder's table that's loaded for a tile reaches all of that tile's positions. That the right pixel or table entry is then picked is only tested.

The longer proofs are in proofs/.

## What's checked at run time
An option that's outside its range panics.

`stet add` still counts guards in the package, since it doesn't prove the claims. The first rule above proves that those calls fail none of them. The two calls of `panic` are in code that builds the curve tables, which runs when your program is compiled.

## What's only tested
- The pixels of a curl, and that a frame which is painted over another is the one that would be painted afresh. Frames and areas are compared exactly with a slow renderer that has no tiles, through generated drags, releases and waits, and on large pages with hashes from before the package was tuned. The pixels' places are compared with a model that rolls paper around the cylinder.
- That the optimized painting gives those hashes both with AVX-512, if the machine has it, and without (test/without_avx512.sh). Other kinds of processor are only tested if the tests are run on one.
- Which corners have a page to turn, and which pictures a curl shows.
- That the paper's corner is drawn under the finger unless the paper is taut, that the paper doesn't stretch, and that a glide is smooth.
- That a finger past the edge counts as level with it, that a corner which has barely moved barely shows the next page, and that a page which falls back never opens farther and is all but shut in its last frame. All but the first are measured in the frame, at every corner and on pages of many shapes.
- That a turn or a peek sets off and stops gently, is halfway at half its time and never jumps on the way, that a peek ends with the frame of a drag, and that a page that's put back opens no farther. These are tried from anywhere in a corner's reach, on pages of many shapes. Generated runs of clicks, drags and waits are also compared with a model of the rules.
- That after a new picture a curl's frame is that of a book which was made with it. This is tried for every page, from anywhere in a corner's reach, and in generated runs of clicks, drags and waits.
- That both examples on this page prove and run in a project that has added the package (test/as_a_package.sh).
