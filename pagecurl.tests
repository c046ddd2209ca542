import ./plain
import ./samples { finger_in_reach, noise, noisy_pages, side_by_side, solid }

// With these, no release turns a page.
const locked = Options { position_threshold: 1.0, speed_threshold: F64.infinity() }

fn opened_at(spread: Int, take pages: List<Picture>, options: Options = Options {}) -> Book {
  var book = Book.new(pages, options)
  book.open_at(spread)
  book
}

// Six noisy pages, open in the middle, so that every corner has a page to turn.
fn noisy_book(width: Int, height: Int, options: Options = Options {}) -> Book {
  opened_at(1, noisy_pages(width, height, 6), options)
}

// Six pages. Each is one color, and only the one at `hidden` has any alpha.
fn pages_hiding(hidden: Int, width: Int, height: Int) -> List<Picture> {
  List.filled_by(6, index => {
    alpha: u32 = if index == hidden { 0xff00_0000 } else { 0 }
    solid(width, height, alpha | u32(0x20_2020 * (index + 1)))
  })
}

// A book that's open in the middle, with the hidden page under `corner`.
fn book_hiding_under(
  corner: Corner,
  width: Int,
  height: Int,
  options: Options = Options {},
) -> Book {
  opened_at(1, pages_hiding(if corner.is_right { 5 } else { 0 }, width, height), options)
}

// A book of a projector's size, with the hidden page under the first one that turns.
fn projected_book(spread: Int = 0, options: Options = Options {}) -> Book {
  opened_at(spread, pages_hiding(3, 960, 1080), options)
}

// Each of these returns the book after one call, so that a test can set its scene in a line.
fn Book.held_at(take self, x: F64, y: F64, corner: Corner = :bottom_right) -> Book {
  @drag(corner, Point { x, y })
  self
}

fn Book.released(take self, velocity: F64 = 0.0) -> Book {
  _ = @release(velocity)
  self
}

fn Book.after(take self, elapsed: Duration) -> Book {
  @advance(elapsed)
  self
}

fn Book.after_a_draw(take self) -> Book {
  _ = @draw()
  self
}

// A projected book whose first page has just been let go at a progress of 0.95.
fn landing_book() -> Book { projected_book().held_at(96.0, 1080.0).released() }

// A projected book that's halfway through a turn that takes `time`.
fn half_turned(time: Duration) -> Book {
  var book = projected_book()
  book.turn(:forward, time)
  book.after(time / 2)
}

// A projected book whose top right corner is falling back from where the paper was taut.
fn falling_from_taut() -> Book {
  projected_book().held_at(1000.0, 1000.0, :top_right).released().after(100ms).after_a_draw()
}

// Six noisy pages, open at the first two and drawn once.
fn drawn_book(width: Int = 960, height: Int = 1080) -> Book {
  Book.new(noisy_pages(width, height, 6)).after_a_draw()
}

fn blank_screen(book: Book) -> List<u32> { List.filled(2 * book.page_width * book.page_height, 0) }

test "a book needs pairs of pages, all of one size" {
  expect Book.new([]) fails :no_pages
  expect Book.new(noisy_pages(3, 2, 3)) fails :odd_page_count
  expect Book.new([noise(3, 2, 0), noise(each(2, 3), 3, 1)]) fails :page_differs_in_size(1)
}

test "a book of two pages has no page to turn, and no other spread to open at" {
  var book = Book.new(noisy_pages(960, 1080, 2))
  for corner in Corner.all {
    expect book.drag(corner, Point { x: 960.0, y: 540.0 }) fails :no_page_to_turn
  }

  for direction in Direction.all {
    expect book.turn(direction, 1s) fails :no_page_to_turn
    expect book.peek(direction, 0.25, 1s) fails :no_page_to_turn
  }

  expect book.open_at(1) fails :no_such_spread
  book.open_at(0)
  book.put_back()
  expect rests_at(edit book, 0)
}

test "a new book shows its first two pages, pixel for pixel" {
  pages = noisy_pages(each(1, 5, 33), each(1, 4), 4)
  var book = Book.new(pages)
  _ = book.draw()
  drawn = book.frame()
  expect (drawn.width, drawn.height) == (2 * pages[0].width, pages[0].height)
  expect drawn.pixels == side_by_side(pages[0], pages[1])
}

test "a drag shows the facing page, the front, the back and the next page, in that order" {
  var book = Book.new([10, 20, 30, 40].map(alpha => tinted(100, 50, u32(alpha))))
  book.drag(:bottom_right, Point { x: 140.0, y: 50.0 })
  seen = pages_along_the_top(edit book)
  expect seen == [10, 20, 30, 40]
}

test "a drag of any corner shows the facing page, the front, the back and the next, in order" {
  corner = each(Corner.all)
  pages = [10, 20, 30, 40, 50, 60].map(alpha => tinted(100, 50, u32(alpha)))
  var book = opened_at(1, pages)
  home = book.sheet(corner).home()
  book.drag(corner, Point { ..home, x: (home.x - 60.0).abs() })
  seen = pages_along_the_top(edit book)
  if corner.is_right {
    expect seen == [30, 40, 50, 60]
  } else {
    expect seen.reversed() == [40, 30, 20, 10]
  }
}

// Draws a book of `tinted` pages, and returns the alphas of those that its top row shows, in order.
fn pages_along_the_top(edit book: Book) -> List<u32> {
  _ = book.draw()
  var seen = book.frame().pixels[..2 * book.page_width].map(pixel => pixel >> 24)
  seen.retain(alpha => alpha % 10 == 0)
  seen.dedup()
  seen
}

// Lighting leaves alpha alone, so it tells which page a pixel came from.
fn tinted(width: Int, height: Int, alpha: u32) -> Picture {
  solid(width, height, (alpha << 24) | 0xff_ffff)
}

test "a corner that's dragged back home leaves the pages exact" {
  pages = noisy_pages(20, 10, 4)
  var book = Book.new(pages)
  for x in [5.0, 40.0] {
    book.drag(:bottom_right, Point { x, y: 10.0 })
    _ = book.draw()
  }

  expect book.frame().pixels == side_by_side(pages[0], pages[1])
}

test "the first draw changes everything, and a second changes nothing" {
  var book = Book.new(noisy_pages(20, 10, 4))
  if each(false, true) { book.drag(:top_right, Point { x: 30.0, y: 3.0 }) }
  expect book.draw() == Area { x: 0, y: 0, width: 40, height: 10 }
  expect book.draw() is none
}

test "the draw after a turn has landed returns the whole frame" {
  var book = projected_book()
  _ = book.draw()
  book.turn(:forward, 1000ms)
  book.advance(999ms)
  _ = book.draw()
  book.advance(1ms)
  expect book.draw() == Area { x: 0, y: 0, width: 1920, height: 1080 }
  expect book.draw() is none
}

test "a short drag of a corner changes only that corner" {
  var book = Book.new(noisy_pages(100, 100, 4))
  _ = book.draw()
  for finger in [
    Point { x: 180.0, y: 80.0 },
    Point { x: 181.0, y: 82.0 },
    Point { x: 200.0, y: 100.0 },
  ] {
    book.drag(:bottom_right, finger)
    area = try book.draw()
    expect area.x >= 160 and area.y >= 60
  }
}

// Draws, and copies only the changed area to the screen.
fn present(edit book: Book, edit screen: [u32]) {
  area = book.draw() else return
  frame = book.frame()
  for y in area.y..area.y + area.height {
    start = y * frame.width + area.x
    screen[start..start + area.width].copy_from(frame.pixels[start..start + area.width])
  }
}

fn drawn_afresh(book: Book) -> List<u32> {
  var fresh = Book { ..book, pixels: blank_screen(book), drawn: none, outdated: none }
  _ = fresh.draw()
  fresh.pixels
}

// A finger over or around a frame of 42 by 35. It's in quarters of a pixel, so it can be right on
// an edge, the spine or a pixel's center.
fn finger_on_grid(x: u8, y: u8) -> Point {
  Point { x: F64(x) / 4.0 - 10.0, y: F64(y) / 4.0 - 10.0 }
}

type Step = drag(Corner, u8, u8) | release(i16) | wait(u8) | draw

test "whatever the librarian does, the changed areas keep a screen right" (steps: [Step]) {
  pages = noisy_pages(21, 35, 6)
  var book = opened_at(1, pages, Options { roundness: 0.2, turn_time: 200ms })
  var screen = blank_screen(book)
  for step in steps {
    match step {
      :drag(corner, x, y) => {
        book.drag(corner, finger_on_grid(x, y)) catch refusal {
          is_down = book.is_at_rest() or (book.outcome() == :turns and book.progress() > 0.9)
          expect refusal == (if is_down { :no_page_to_turn } else { :another_corner_is_lifted })
        }
      }
      :release(velocity) => _ = book.release(F64(velocity))
      :wait(ms) => book.advance(Duration.from_ms(ms))
      :draw => expect_screen_to_follow(edit book, edit screen)
    }
  }

  _ = book.release()
  book.advance(200ms)
  expect_screen_to_follow(edit book, edit screen)
  expect screen == side_by_side(pages[2 * book.spread], pages[2 * book.spread + 1])
}

test "copying only the changed areas keeps a screen right" (corner: Corner, fingers: [(u8, u8)]) {
  var book = noisy_book(21, 35, Options { roundness: 0.2 }), screen = blank_screen(book)
  for (x, y) in fingers {
    book.drag(corner, finger_on_grid(x, y))
    expect_screen_to_follow(edit book, edit screen)
  }
}

fn expect_screen_to_follow(edit book: Book, edit screen: [u32]) {
  present(edit book, edit screen)
  expect screen == book.frame().pixels and screen == drawn_afresh(book)
}

test "a book can be read to its end and back, a frame at a time" {
  pages = noisy_pages(20, 12, 6)
  var book = Book.new(pages), screen = blank_screen(book)
  for (corner, spread) in [
    (Corner.top_right, 1),
    (:bottom_right, 2),
    (:top_left, 1),
    (:bottom_left, 0),
  ] {
    book.drag(corner, Point { x: if corner.is_right { 19.0 } else { 21.0 }, y: 6.0 })
    expect book.release() == :turns and book.release() is none
    while not book.is_at_rest() {
      book.advance(40ms)
      expect_screen_to_follow(edit book, edit screen)
    }

    expect screen == side_by_side(pages[2 * spread], pages[2 * spread + 1])
    expect book.can_turn(:top_right) == (spread < 2) and book.can_turn(:top_left) == (spread > 0)
  }
}

// Draws, and returns the share of the hidden page that's in sight.
fn given_away(edit book: Book) -> F64 {
  _ = book.draw()
  alpha = book.frame().pixels.sum(pixel => Int(pixel >> 24))
  F64(alpha) / F64(255 * book.page_width * book.page_height)
}

fn frame_for(edit book: Book, corner: Corner, finger: Point) -> List<u32> {
  book.drag(corner, finger)
  _ = book.draw()
  book.pixels
}

type Modest = Int where 1 <= it <= 150

// The share of a page that's in a strip along its side and another along its foot.
fn margin(book: Book, thickness: F64) -> F64 {
  thickness / F64(book.page_width) + thickness / F64(book.page_height)
}

// Follows a page home, which was drawn just before it began to fall.
fn expect_only_to_close(edit book: Book) {
  // It sets off from just where it's drawn.
  expect book.draw() is none
  var shown = given_away(edit book)
  while not book.is_at_rest() {
    book.advance(32ms)
    earlier = shown
    shown = given_away(edit book)

    // The paper's edges are soft, so their pixels measure it only to a twentieth of one.
    expect shown <= earlier + margin(book, 0.05)
  }
}

test "the slightest moves of a corner keep a screen right, on pages of awkward sizes" {
  (width, height) = each((1, 1), (1, 17), (2, 3), (5, 33), (19, 1))
  options = Options { roundness: each(0.0, 0.25) }
  var book = noisy_book(width, height, options), screen = blank_screen(book)
  corner = each(Corner.all)
  for end in [book.sheet(corner).home(), book.sheet(corner).landing()] {
    for (x, y) in [(0.0, 0.0), (0.07, 0.0), (0.0, 0.07), (0.05, 0.05), (0.3, 0.2), (0.0, 0.0)] {
      book.drag(corner, Point { x: (end.x - x).abs(), y: (end.y - y).abs() })
      expect_screen_to_follow(edit book, edit screen)
    }
  }
}

// A finger that barely lifts a projected book's bottom right corner.
const short_drag = Point { x: 1860.0, y: 1040.0 }

// A finger is in tenths of a page from the top left, so it's often right on a threshold.
type Tenths = Int where -2 <= it <= 22

// Draws, and says whether the book is at rest and shows that spread, pixel for pixel.
fn rests_at(edit book: Book, spread: Int) -> Bool {
  _ = book.draw()
  book.is_at_rest()
    and book.spread == spread
    and book.pixels == side_by_side(book.pages[2 * spread], book.pages[2 * spread + 1])
}

// A progress is right to a billionth.
fn is_at(book: Book, progress: F64) -> Bool { (book.progress() - progress).abs() <= 1e-9 }

// Draws, and says whether the frame is that of a corner dragged to a point, at the same spread.
fn looks_dragged(edit book: Book, corner: Corner, x: F64, y: F64) -> Bool {
  var by_hand = opened_at(book.spread, book.pages, book.options)
  _ = book.draw()
  book.pixels == frame_for(edit by_hand, corner, Point { x, y })
}

// In hundredths, so that it's seldom too small to see.
type Percent = Int where 1 <= it <= 50

type Doing = resting | held | peeking(Percent) | turning | falling_back

// A book of eight pages, as the rules for clicks tell it. It reads the progress from the real one.
type Model {
  spread: Int = 1,
  doing: Doing = :resting,
  corner: Corner = :bottom_right,
  // Of a page that's turning, or a peek that's on its way.
  time_left: Duration? = none,
}

fn Model.is_landing(self, progress: F64) -> Bool {
  @doing is :turning and (progress > 0.9 or (@time_left is some(left) and left <= 0s))
}

fn Model.landed(self) -> Model {
  Model { spread: @spread + (if @corner.is_right { 1 } else { -1 }) }
}

fn Model.click(self, direction: Direction, doing: Doing, time: Duration, progress: F64) -> Model {
  if @doing is :held { fail ClickRefusal.corner_is_held }
  if @is_landing(progress) { return @landed().click(direction, doing, time, 0.0) }

  is_forward = direction is :forward
  if @doing is not :resting {
    if @corner.is_right != is_forward { fail ClickRefusal.another_corner_is_lifted }
    if @doing == doing and @time_left is some(left) and time >= left { return self }
    return Model { ..self, doing, time_left: time }
  }

  if @spread == (if is_forward { 3 } else { 0 }) { fail ClickRefusal.no_page_to_turn }
  corner: Corner = if is_forward { :bottom_right } else { :bottom_left }
  Model { ..self, doing, corner, time_left: time }
}

fn Model.put_back(self, progress: F64) -> Model {
  if @doing is :held { fail ClickRefusal.corner_is_held }
  if @doing is :resting or @is_landing(progress) { return self }
  Model { ..self, doing: :falling_back, time_left: none }
}

fn Model.open_at(self, spread: Int) -> Model {
  if spread is not 0..=3 { fail ClickRefusal.no_such_spread }
  if @doing is :held { fail ClickRefusal.corner_is_held }
  Model { spread }
}

// Only the real book knows how long a page takes to fall back.
fn Model.advance(self, elapsed: Duration, is_down: Bool) -> Model {
  passed = max(elapsed, 0s)
  if @time_left is some(left) and passed < left {
    return Model { ..self, time_left: left - passed }
  }

  if @time_left is none and not is_down { return self }
  match @doing {
    :turning => @landed()
    :falling_back => Model { spread: @spread }
    :resting | :held | :peeking(_) => Model { ..self, time_left: none }
  }
}

// A time is in tenths of a second, so that a wait often ends just as a move does.
type Beats = Int where -1 <= it <= 9

type Call =
  | turn(Direction, Beats)
  | peek(Direction, Percent, Beats)
  | put_back
  | open_at(Beats)
  | drag(Corner, Tenths, Tenths)
  | release
  | wait(Beats)

fn Call.make(self, edit book: Book) {
  match self {
    :turn(direction, beats) => book.turn(direction, 100ms * beats)
    :peek(direction, percent, beats) => book.peek(direction, F64(percent) / 100.0, 100ms * beats)
    :put_back => book.put_back()
    :open_at(spread) => book.open_at(spread)
    :drag(corner, x, y) => book.drag(corner, Point { x: F64(x), y: F64(y) })
    :release => _ = book.release()
    :wait(beats) => book.advance(100ms * beats)
  }
}

fn Model.drag(self, corner: Corner, x: Tenths, progress: F64) -> Model {
  catches = corner == @corner and (if corner.is_right { x < 10 } else { x > 10 })
  if @is_landing(progress) and not catches { return @landed().drag(corner, x, 0.0) }
  if @doing is not :resting and corner != @corner { fail Refusal.another_corner_is_lifted }
  if @spread == (if corner.is_right { 3 } else { 0 }) { fail Refusal.no_page_to_turn }
  Model { spread: @spread, doing: :held, corner }
}

// `gliding_for` is the time that the real book's page has left, after the call.
fn Model.after(self, call: Call, progress: F64, gliding_for: Duration?) -> Model {
  match call {
    :turn(direction, beats) => @click(direction, :turning, 100ms * beats, progress)
    :peek(direction, percent, beats) =>
      @click(direction, :peeking(percent), 100ms * beats, progress)
    :put_back => @put_back(progress)
    :open_at(spread) => @open_at(spread)
    :drag(corner, x, _) => @drag(corner, x, progress)
    :release if @doing is :held and progress > 0.5 => {
      Model { ..self, doing: :turning, time_left: gliding_for }
    }
    :release if @doing is :held => Model { ..self, doing: :falling_back }
    :release => self
    :wait(beats) => @advance(100ms * beats, gliding_for is none)
  }
}

test "with a clicker and a hand, the book does as the model does, and the screen follows" (
  calls: [(Call, Beats?, Bool)],
) {
  var book = opened_at(1, noisy_pages(10, 10, 8)), model = Model {}, screen = blank_screen(book)
  for (call, pause, draws) in calls {
    expect_to_agree(edit book, edit model, call)
    if pause is some(beats) { expect_to_agree(edit book, edit model, :wait(beats)) }
    if draws { expect_screen_to_follow(edit book, edit screen) }
  }
}

test "the book does as the model does when each call is repeated, as by a button held down" (
  calls: [(Call, [Beats; 3])],
) {
  var book = opened_at(1, noisy_pages(10, 10, 8)), model = Model {}
  for (call, pauses) in calls {
    for beats in pauses {
      expect_to_agree(edit book, edit model, call)
      expect_to_agree(edit book, edit model, :wait(beats))
    }
  }
}

fn expect_to_agree(edit book: Book, edit model: Model, call: Call) {
  before = copy book
  var refusal = "", expected = ""
  call.make(edit book) catch reason { refusal = "{reason}" }
  model = model.after(call, before.progress(), book.glide()?.time_left) catch reason {
    expected = "{reason}"
    expect book == before
    model
  }

  expect refusal == expected
  expect book.spread == model.spread
  expect book.lift?.corner == if model.doing is :resting { none } else { model.corner }
  expect (book.held_corner() is not none) == (model.doing is :held)
  expect book.is_peeking() == (model.doing is :peeking(_))
  expect (book.outcome() == :turns) == (model.doing is :turning)
  expect (book.outcome() == :falls_back) == (model.doing is :falling_back)
  expect book.is_under_way()
    == (model.doing is :turning | :falling_back or model.time_left is not none)

  if call is :turn(_, _) | :peek(_, _, _) | :put_back and book.spread == before.spread {
    expect book.fold() == before.fold()
  }
}

// A picture that's unlike any of that book's pages.
fn door(book: Book, number: Int = 0) -> Picture {
  noise(book.page_width, book.page_height, 100 + number)
}

test "a new picture shows from the next draw, on its own page alone" {
  var book = drawn_book(21, 35), pages = noisy_pages(21, 35, 6)
  index = each(0..6)
  book.set_picture(index, door(book))
  expect book.frame().pixels == side_by_side(pages[0], pages[1])

  pages[index] = door(book)
  for spread in [0, 1, 2, 0] {
    book.open_at(spread)
    _ = book.draw()
    expect book.frame().pixels == side_by_side(pages[2 * spread], pages[2 * spread + 1])
  }
}

test "a new picture that's given before any draw leaves the frame blank until the first" {
  var book = projected_book()
  book.set_picture(1, door(book))
  expect book.frame().pixels == blank_screen(book)
  expect book.draw() == Area { x: 0, y: 0, width: 1920, height: 1080 }
  expect book.frame().pixels == side_by_side(book.pages[0], door(book))
  expect book.draw() is none
}

test "a picture is refused for a page that the book lacks, and then for its size" {
  var book = drawn_book()
  before = copy book
  for (index, width, height, refusal) in [
    (6, 960, 1080, PictureRefusal.no_such_page),
    (-1, 960, 1080, :no_such_page),
    (Int.min_value(), 960, 1080, PictureRefusal.no_such_page),
    (Int.max_value(), 960, 1080, PictureRefusal.no_such_page),
    (6, 960, 1079, :no_such_page),
    (1, 960, 1079, :wrong_size),
    (1, 961, 1080, :wrong_size),
    (1, 1080, 960, :wrong_size),
  ] {
    expect book.set_picture(index, tinted(width, height, 0)) fails refusal
    expect book == before and book.draw() is none
  }
}

test "a new picture leaves a turn just the time that it had" {
  var book = drawn_book()
  book.turn(:forward, 4000ms)
  book.advance(2000ms)
  _ = book.draw()
  book.set_picture(5, door(book))
  expect is_at(book, 0.5) and book.outcome() == :turns and book.draw() is none
  book.advance(1999ms)
  expect book.spread == 0
  book.advance(1ms)
  expect rests_at(edit book, 1)
}

test "a new picture leaves a corner held" {
  var book = drawn_book()
  book.drag(:bottom_right, Point { x: 1500.0, y: 1000.0 })
  book.set_picture(5, door(book))
  expect book.held_corner() == :bottom_right and book.progress() == 0.21875
}

test "an open page's new picture costs its half of the frame" {
  var book = drawn_book()
  pages = copy book.pages
  book.set_picture(1, door(book))
  expect book.frame().pixels == side_by_side(pages[0], pages[1])
  expect book.draw() == Area { x: 960, y: 0, width: 960, height: 1080 }
  expect book.frame().pixels == side_by_side(pages[0], door(book))
  expect book.draw() is none
  book.set_picture(0, door(book, 1))
  expect book.draw() == Area { x: 0, y: 0, width: 960, height: 1080 }
}

test "the half that an open page's new picture costs is grown to multiples of four pixels" {
  var book = drawn_book(683, 768)
  book.set_picture(1, door(book))
  expect book.draw() == Area { x: 680, y: 0, width: 686, height: 768 }
  book.set_picture(0, door(book))
  expect book.draw() == Area { x: 0, y: 0, width: 684, height: 768 }
}

test "giving an open page the picture that it has still costs its half, and changes no pixel" {
  var book = drawn_book()
  before = copy book.pixels
  book.set_picture(1, copy book.pages[1])
  expect book.draw() == Area { x: 960, y: 0, width: 960, height: 1080 }
  expect book.frame().pixels == before
}

test "a shut page's new picture costs nothing, and is there when the book is opened at it" {
  var book = drawn_book()
  pages = copy book.pages
  book.set_picture(4, door(book))
  expect book.draw() is none
  book.open_at(2)
  _ = book.draw()
  expect book.frame().pixels == side_by_side(door(book), pages[5])
  book.open_at(0)
  _ = book.draw()
  expect book.frame().pixels == side_by_side(pages[0], pages[1])
}

test "a turn shows a page's latest picture, as if the book had been made with it" {
  var book = drawn_book(), pages = copy book.pages
  book.set_picture(2, door(book, 1))
  book.set_picture(2, door(book, 2))
  expect book.draw() is none

  pages[2] = door(book, 2)
  var made = Book.new(pages)
  book.turn(:forward, 1000ms)
  made.turn(:forward, 1000ms)
  for _ in 0..2 {
    book.advance(500ms)
    made.advance(500ms)
    _ = book.draw()
    _ = made.draw()
    expect book.frame().pixels == made.frame().pixels
  }
}

test "while a peek waits, each page that's in sight changes, and costs only where it shows" {
  var book = drawn_book(), screen = copy book.pixels
  book.peek(:forward, 0.25, 1s)
  book.advance(1s)
  curl = try (copy book).draw()
  present(edit book, edit screen)

  index = each(0..6)
  book.set_picture(index, door(book))
  expect (copy book).draw() == match index {
    0 | 1 => Area { x: 960 * index, y: 0, width: 960, height: 1080 }
    2 => plain.changed_area(try book.fold(), :folded(try book.fold()))
    3 => curl
    else => none
  }

  expect (screen == drawn_afresh(book)) == (index > 3)
  expect_screen_to_follow(edit book, edit screen)
  expect book.is_peeking() and is_at(book, 0.25) and book.draw() is none
}

// The left or the right half of a book's frame, grown to multiples of four pixels.
fn half_of(book: Book, is_right: Bool) -> Area {
  (width, height) = (book.page_width, book.page_height)
  x = if is_right { width - width % 4 } else { 0 }
  end = if is_right { 2 * width } else { min(width.round_up(4), 2 * width) }
  Area { x, y: 0, width: end - x, height }
}

test "wherever a corner is held, a new picture keeps the screen right, at its page's cost" (
  width: Modest,
  height: Modest,
  roundness: Roundness,
  corner: Corner,
  across: u8,
  inward: u8,
) {
  var book = noisy_book(width, height, Options { roundness }), screen = blank_screen(book)
  finger = finger_in_reach(book.sheet(corner), across, inward, from_landing: each(false, true))
  book.drag(corner, finger)
  present(edit book, edit screen)

  (back, under) = if corner.is_right { (4, 5) } else { (1, 0) }
  for index in 0..6 {
    book.set_picture(index, door(book, index))
    changed = (copy book).draw()
    if index is 2 | 3 {
      expect changed == half_of(book, index == 3)
    } else if book.fold() is none or (index != back and index != under) {
      expect changed is none
    } else if index == under and changed is some(area) {
      own = half_of(book, corner.is_right)
      expect own.x <= area.x and area.x + area.width <= own.x + own.width
    }

    expect_screen_to_follow(edit book, edit screen)
  }
}

// The first and the last are of no page.
type PageIndex = Int where -1 <= it <= 8

test "among any other calls, new pictures leave the book as if it had been made with them" (
  steps: [(Call, Beats?, PageIndex?, Bool)],
) {
  var pages = noisy_pages(10, 21, 8)
  var book = opened_at(1, pages), screen = blank_screen(book)

  // This one is read in the same way, but is given no pictures.
  var untouched = copy book
  for i, (call, pause, replaced, draws) in steps {
    call.make_on_both(edit book, edit untouched)
    if pause is some(beats) { Call.wait(beats).make_on_both(edit book, edit untouched) }

    if replaced is some(index) {
      if index is 0..=7 {
        book.set_picture(index, door(book, i))
        pages[index] = door(book, i)
      } else {
        expect book.set_picture(index, door(book, i)) fails :no_such_page
      }
    }

    expect (book.spread, book.lift, book.pages) == (untouched.spread, untouched.lift, pages)
    if draws {
      present(edit book, edit screen)
      expect screen == book.frame().pixels and screen == drawn_afresh(Book { ..untouched, pages })
    }
  }
}

fn Call.make_on_both(self, edit book: Book, edit other: Book) {
  var refusal = "", expected = ""
  @make(edit book) catch reason { refusal = "{reason}" }
  @make(edit other) catch reason { expected = "{reason}" }
  expect refusal == expected
}

test "a picture that's changed as the paper moves, lands or is put down leaves nothing behind" {
  var book = noisy_book(42, 35), screen = blank_screen(book)
  book.turn(each(Direction.all), 1s)
  book.advance(each(300ms, 700ms))
  present(edit book, edit screen)

  book.set_picture(each(0..6), door(book))
  if each(false, true) { book.put_back() }
  book.advance(each(50ms, 1s))
  expect_screen_to_follow(edit book, edit screen)
}

test "what's changed between two draws is returned as one area" {
  var book = drawn_book()
  book.set_picture(0, door(book))
  book.set_picture(1, door(book))
  expect book.draw() == Area { x: 0, y: 0, width: 1920, height: 1080 }

  // The book is away from the page when it's changed, and back before the draw.
  book.open_at(2)
  book.set_picture(1, door(book, 1))
  book.set_picture(4, door(book, 2))
  book.open_at(0)
  expect book.draw() == Area { x: 960, y: 0, width: 960, height: 1080 }

  book.set_picture(1, door(book, 3))
  book.drag(:bottom_right, short_drag)
  expect book.draw() == Area { x: 960, y: 0, width: 960, height: 1080 }
}

// Advances both books by each of the times, and expects the same frames of them.
fn expect_same_frames(edit book: Book, edit other: Book, times: [Duration]) {
  for elapsed in times {
    book.advance(elapsed)
    other.advance(elapsed)
    expect book.draw() == other.draw() and book.pixels == other.pixels
  }
}

// Drags the bottom right corner of square white pages, and returns the left half's other pixels.
fn grays_on_the_left(side: Int, finger: Point, roundness: Roundness) -> List<u32> {
  var book = Book.new(List.filled(6, tinted(side, side, 255)), Options { roundness })
  frame = frame_for(edit book, :bottom_right, finger)
  var grays = List<u32>()
  for y in 0..side {
    grays.extend(frame.chunk(2 * y, side).filter(pixel => pixel != 0xffff_ffff))
  }

  grays
}

test "small pages have no shadow at a roundness of 0" {
  expect grays_on_the_left(16, Point { x: 8.0, y: 12.0 }, 0.0) == []
  expect grays_on_the_left(160, Point { x: 80.0, y: 140.0 }, 0.0) == []
}

test "small pages have a faint shadow at the least roundness over 0" {
  grays = grays_on_the_left(16, Point { x: 8.0, y: 12.0 }, F64.from_bits(1))
  expect grays.size == 25 and grays.min() == 0xfffc_fcfc
}
