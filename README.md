# pagecurl
This Stet package turns the pages of a picture book. It draws a page rolling around a cylinder, with its back, its shadows and the next page. A reader can drag a corner and let go, or turn and peek with a clicker. The package works on pixels in memory, so you bring the window, the input and the clock.

Add it to your program with `stet add PATH/TO/THIS/FOLDER books/pagecurl`.

This page uses four terms:
- A *spread* is a pair of open pages, counting from 0. Spread 0 shows pages 0 and 1.
- The *frame* is the picture of the open book. It's two pages wide, with the spine in the middle, and paper that swings above or below it is cut off.
- *Progress* is how far across the book a corner has been taken. It's 0 where the corner started, 0.5 at the spine and 1 at the far edge.
- A turning page is *landing* once its progress is over 0.9, or it has no time left to go.

## Turning a page by hand
Call `drag` as the pointer moves, `release` when it lets go, and `advance` as time passes. After each, `draw` updates the frame and says which area to copy to your window.

```stet
import books/pagecurl { Book, Picture, Point }

fn main() {
  // Pages go left, right, left, right. A pixel is 0xAARRGGBB.
  colors: List<u32> = [0xffbfe6f7, 0xffffd23f, 0xfff0567a, 0xff7cc26b]
  var book = Book.new(colors.map(color => Picture.new(300, 400, List.filled(300 * 400, color))))

  // As the pointer moves. The frame is 600 by 400, with the spine at x = 300.
  book.drag(:bottom_right, Point { x: 250.0, y: 320.0 })
  show(edit book)

  // When it's let go, moving left at 80 pixels a second.
  _ = book.release(-80.0)
  while not book.is_at_rest() {
    book.advance(16ms)
    show(edit book)
  }

  Console.print("The book is open at spread {book.spread}.")
}

fn show(edit book: Book) {
  changed = book.draw() else return
  frame = book.frame()

  // Copy that area of frame.pixels to your window here.
  Console.print("{changed.width} x {changed.height} of {frame.width} x {frame.height} changed")
}
```

- `Picture.new(width, height, pixels)` makes a page of 1 to 16,384 pixels a side.
- `Book.new(pages, options)` opens a book at spread 0. It needs an even number of pages, all of one size. The first and last are fixed to the covers, so the book never closes.
- `drag(corner, finger)` picks up, moves or catches a corner. A right corner turns forward, and a left one turns back.
- `release(velocity)` lets go, and returns `:turns`, `:falls_back`, or none if nothing was held. The velocity is in pixels a second to the right, and counts as 0 if it isn't finite.
- `advance(elapsed)` moves a page that's on its way. A negative time counts as 0.
- `draw()` returns one rectangle around all that has changed, or none if there was nothing to paint. The rectangle may hold unchanged pixels too. `frame()` lends you the pixels.
- `spread`, `progress()`, `can_turn(corner)`, `held_corner()`, `outcome()`, `is_at_rest()`, `is_peeking()` and `is_under_way()` say where the book is and what it's doing.

| Option | Default | Meaning |
|-|-|-|
| `position_threshold` | 0.5 | A page that's let go turns if its progress is over this, which is from 0 to 1. |
| `speed_threshold` | 2.0 | It also turns if it's crossing faster than this many page widths a second. If it's heading home faster than this, it falls back, however far over it is. Infinity turns both off. |
| `turn_time` | 900ms | A page that's let go or put back takes this long to cross the whole book. |
| `roundness` | 0.1 | This is the roll's largest radius, from 0 to 0.25 page widths. The shadows are fainter under 0.02, and there are none at 0. |

An option that's outside its range panics.

## Turning a page with a clicker
Here one click lifts a corner for the children to guess, and the next turns the page.

```stet
import books/pagecurl { Book, Picture }

type Button = next | previous | start_over | open_the_door

fn main() {
  colors: List<u32> = [0xffbfe6f7, 0xffffd23f, 0xfff0567a, 0xff7cc26b, 0xff8e7cc3, 0xffff9f45]
  var book = Book.new(colors.map(color => Picture.new(300, 400, List.filled(300 * 400, color))))
  show(edit book)

  // These stand in for your clicker.
  clicks: List<Button> = [:next, :next, :start_over, :next, :previous, :next, :next, :open_the_door]
  for button in clicks {
    press(edit book, button) catch refusal { Console.print("Not now: {refusal}.") }

    // You can also take clicks in this loop, as to hurry a slow turn.
    while book.is_under_way() {
      book.advance(16ms)
      show(edit book)
    }

    // Nothing moves now, so sleep until the next click. Leave that sleep out of the next `advance`.
  }

  Console.print("The book is open at spread {book.spread}.")
}

fn press(edit book: Book, button: Button) {
  match button {
    :next if book.is_peeking() => book.turn(:forward, 3s)
    // This hurries a slow turn. Past 0.9 the page is landing, and `turn` would take the next one.
    :next if book.outcome() == :turns and book.progress() <= 0.9 => book.turn(:forward, 400ms)
    :next => book.peek(:forward, 0.25, 1s)
    :previous if book.is_at_rest() => book.turn(:back, 1s)
    :previous => book.put_back()
    :start_over => book.open_at(0)
    :open_the_door => book.set_picture(3, Picture.new(300, 400, List.filled(300 * 400, 0xff5a3825)))
  }
}

fn show(edit book: Book) {
  changed = book.draw() else return
  Console.print("{changed.width} x {changed.height} changed")
}
```

- `turn(direction, time)` sends a page `:forward` or `:back` in that time, whatever the thresholds.
- `peek(direction, share, time)` takes a corner to a progress of `share`, which is over 0 and at most 0.5. It waits there until another call takes it.
- `put_back()` lets a page fall back if it's peeking, or turning and not yet landing. Otherwise it does nothing.
- `open_at(spread)` puts the book at rest at that spread at once, and forgets any page in the air.
- `set_picture(index, picture)` gives one page a new picture, at any time. The next `draw` shows it wherever that page is in sight, even on the back of a curl or under one.

A turn or a peek lifts the bottom corner. If that side's page is in the air already, the call takes it over from where it's drawn, so a second click can hurry a turn. But if the page is on its way to the same place, and will get there as soon, the call changes nothing. A time of 0 or less ends the move at the next `advance`.

## Reaching for the next page
A drag, a turn or a peek puts a landing page down at once, and then acts on the book at rest at its new spread. If it would be refused there, it's refused, and the page glides on. The exception is a drag of the landing page's own corner with the finger past the spine, which catches it.

`spread` and `can_turn` go by the old spread until the page has landed, so try a `drag` without asking `can_turn` first.

## When a call is refused
A call that's refused changes nothing, and fails with the first of these reasons that applies. `release` is never refused.

| Call | Fails with | Reasons, in order |
|-|-|-|
| `drag` | `Refusal` | `:not_finite`, `:another_corner_is_lifted`, `:no_page_to_turn` |
| `turn` | `ClickRefusal` | `:corner_is_held`, `:another_corner_is_lifted`, `:no_page_to_turn` |
| `peek` | `ClickRefusal` | `:bad_share`, and then those of `turn` |
| `put_back` | `ClickRefusal` | `:corner_is_held` |
| `open_at` | `ClickRefusal` | `:no_such_spread`, `:corner_is_held` |
| `set_picture` | `PictureRefusal` | `:no_such_page`, `:wrong_size` |

Another corner counts as lifted if it's in the air and isn't landing. For a turn or a peek, it also has to be on the other side of the book.

[NOTES.md](NOTES.md) has the finer rules, such as which area each change costs.

## What's proved
The proofs cover where the book is, what each call may change, and the frame of a book at rest.

**Any call**
- Making a picture or a book, `progress`, `draw` and each call that changes a book never panic, given enough memory and options that are in range.
- `Book.new` accepts exactly the lists of two or more pages that are even in number and all of one size, and starts at rest at spread 0.
- A call that's refused changes nothing. The four clicker calls and `set_picture` are refused exactly as the table says.
- The spread changes only when a turning page lands, by one in its direction, or to the one that `open_at` is given.

**Dragging and letting go**
- The fold never lifts any point of the spine, and no point of the page is farther past it than the lifted corner. A bottom corner is never taken below the book, nor a top corner above it.
- The progress is always from 0 to 1. A drag takes it as far as the finger, if the corner can reach it with a hair to spare. It never takes it past the spine unless the finger is past it too.
- `release` always lets go, and turns the page exactly when the two thresholds say so. A page that's let go or put back is at rest after `turn_time`, unless another call takes it.
- An accepted drag lands a page exactly when that page is landing and the drag doesn't catch it. A landing page that's caught is still at least halfway across.

**Clicks and time**
- Unless it lands a page first, a turn or a peek leaves the spread and the fold as they were at the click. It takes the corner that's lifted, or else the bottom one.
- A turn or a peek that sets off ends exactly when its time is up. Asking again for the one that's under way never makes it end later.
- If `turn_time` and each turn's time are 0, every accepted turn moves the spread where the book will come to rest by one.
- No `advance` or `release` turns a peeking page or ends its peek. It never stops past the spine, and once it has stopped, they change nothing.
- `put_back` makes a page fall back exactly when it's peeking, or turning and not yet landing. The call itself doesn't change the progress.
- Advancing by 0 or less changes nothing, except to end a move that takes no time.

**Pictures and the frame**
- When the book is at rest, `draw` leaves the frame equal to the two open pages, pixel for pixel.
- The area that `draw` returns is inside the frame, and holds every pixel that changed. No other call changes a pixel.
- `set_picture` changes that one page, and leaves the spread, the lifted corner and its move as they were. No other call changes a page.
- If one new picture is all that has changed, `draw` returns an open page's half of the frame, grown to multiples of four pixels. For a shut page it returns none, unless that's the back of a lifted page or is under it.

**Inside the painting**
- The fast code divides each row into the same spans as the plain version. Each pixel is in exactly one of the flat, curled and revealed spans, and the facing page is all in the flat one.
- At a roundness of 0, both shadows have a strength of 0.
- The positions that are stepped from tile to tile never overflow, and nor does a channel when colors are mixed. The part of a page or of the cylinder's table that's loaded for a tile reaches all of its positions.

`stet add` still counts guards in the package, since it doesn't prove the claims. The two calls of `panic` that it counts are in code that builds tables, which runs when your program is compiled.

## What's only tested
- **The pixels of a curl** are compared with a slow renderer, with a model that rolls paper around the cylinder, and on large pages with saved hashes. The hashes are checked without AVX-512, and with it if the machine has it. Tests also check which pictures a curl shows, that a frame is the same whether it's painted over another or afresh, and that only the crease is darkened at a roundness of 0.
- **The size of the changed area** is tested for a first draw, a landing, a curl, and a new picture on the back of a curl or under it. So is that a curl shows a new picture as if the book had been made with it.
- **Where a dragged corner is drawn** is tested. It's under the finger unless the paper is taut, the paper doesn't stretch, a finger past the edge counts as level with it, and a corner that has barely moved barely shows the next page.
- **The way that a page moves** is tested. One that's on its way never jumps or moves away from its goal, and one that falls back opens no farther and doesn't snap shut. A turn or a peek sets off and stops gently, and a peek stops at its share. A speed that isn't finite gives the frames of a release at 0.
- **Which corners a drag can turn,** and which reason it gives when it's refused, are tested. So is that landing a page by a drag leaves the same book as waiting for it. Generated runs of clicks, drags and waits are compared with a model of the rules.
- **Both examples above** are proved and run in a project that has added the package.

## Working on the package
pagecurl.stet has the `Book`, and book/ has a file for each job that a caller can give it, with that job's tests beside it. The longer proofs, and the terms that the claims use, are in proofs/.

sheet.stet keeps a corner within the paper's reach, fold.stet finds the cylinder, and glide.stet moves a page that's on its way. band.stet divides sixteen rows at a time into flat, reversed, curled and revealed spans, and row.stet is its plain version. change.stet finds what has to be painted again. render.stet copies the flat and revealed spans, and has flap.stet, roll.stet and shade.stet paint the rest in tiles of four pixels by four. A tile's pixels are close together on the paper and in the curve tables, so it can usually shuffle a few vectors where a row would have to gather.

The demo saves twelve moments of a turn in turn.bmp. One benchmark reads a book of 32 pages aloud, and the other times a single turn.

    stet build demo/main.stet -o tmp/demo && tmp/demo
    stet build bench/story_hour.stet -o tmp/story_hour && tmp/story_hour
    stet build bench/main.stet -o tmp/bench && tmp/bench

These are the mean times for `draw` in that reading, on a shared AMD EPYC with AVX-512. The memory is the pages and one frame.

| Frame | Four cores | Four cores, only AVX2 | One core | Peak memory |
|-|-|-|-|-|
| 1920 x 1080 | 0.09 ms | 0.18 ms | 0.33 ms | 140 MiB |
| 3840 x 2160 | 0.31 ms | 0.72 ms | 1.5 ms | 548 MiB |

After a change to the painting, see that `stet build -v` still lists each `simd fn` as having a version for AVX-512. A scalar loop in one can silently cost it that.
