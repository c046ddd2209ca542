// The helpers that the tests in book/ share, and the tests of a book as a whole.

import ./samples { noise, noisy_pages, side_by_side, solid }

// --- Books to start from ---

// With these, no release turns a page.
const locked = Options { position_threshold: 1.0, speed_threshold: F64.infinity() }

// A finger that barely lifts a projected book's bottom right corner.
const short_drag = Point { x: 1860.0, y: 1040.0 }

// Lighting leaves alpha alone, so it tells which page a pixel came from.
fn tinted(width: Int, height: Int, alpha: u32) -> Picture {
  solid(width, height, (alpha << 24) | 0xff_ffff)
}

// Six pages. Each is one color, and only the one at `hidden` has any alpha.
fn pages_hiding(hidden: Int, width: Int, height: Int) -> List<Picture> {
  List.filled_by(6, index => {
    alpha: u32 = if index == hidden { 0xff00_0000 } else { 0 }
    solid(width, height, alpha | u32(0x20_2020 * (index + 1)))
  })
}

fn opened_at(spread: Int, take pages: List<Picture>, options: Options = Options {}) -> Book {
  var book = Book.new(pages, options)
  book.open_at(spread)
  book
}

// Six noisy pages, open in the middle, so that every corner has a page to turn.
fn noisy_book(width: Int, height: Int, options: Options = Options {}) -> Book {
  opened_at(1, noisy_pages(width, height, 6), options)
}

// A book that's open in the middle, with the hidden page under `corner`.
fn book_hiding_under(
  corner: Corner,
  width: Int,
  height: Int,
  options: Options = Options {},
) -> Book {
  opened_at(1, pages_hiding(if corner.is_right { 5 } else { 0 }, width, height), options)
}

// A book of a projector's size, with the hidden page under the first one that turns.
fn projected_book(spread: Int = 0, options: Options = Options {}) -> Book {
  opened_at(spread, pages_hiding(3, 960, 1080), options)
}

// Each of these returns the book after one call, so that a test can set its scene in a line.
fn Book.held_at(take self, x: F64, y: F64, corner: Corner = :bottom_right) -> Book {
  @drag(corner, Point { x, y })
  self
}

fn Book.released(take self, velocity: F64 = 0.0) -> Book {
  _ = @release(velocity)
  self
}

fn Book.after(take self, elapsed: Duration) -> Book {
  @advance(elapsed)
  self
}

fn Book.after_a_draw(take self) -> Book {
  _ = @draw()
  self
}

// A projected book whose first page has just been let go at a progress of 0.95.
fn landing_book() -> Book { projected_book().held_at(96.0, 1080.0).released() }

// A projected book that's halfway through a turn that takes `time`.
fn half_turned(time: Duration) -> Book {
  var book = projected_book()
  book.turn(:forward, time)
  book.after(time / 2)
}

// A projected book whose top right corner is falling back from where the paper was taut.
fn falling_from_taut() -> Book {
  projected_book().held_at(1000.0, 1000.0, :top_right).released().after(100ms).after_a_draw()
}

// --- Looking at a book ---

// A progress is right to a billionth.
fn is_at(book: Book, progress: F64) -> Bool { (book.progress() - progress).abs() <= 1e-9 }

// Draws, and says whether the book is at rest and shows that spread, pixel for pixel.
fn rests_at(edit book: Book, spread: Int) -> Bool {
  _ = book.draw()
  book.is_at_rest()
    and book.spread == spread
    and book.pixels == side_by_side(book.pages[2 * spread], book.pages[2 * spread + 1])
}

fn frame_for(edit book: Book, corner: Corner, finger: Point) -> List<u32> {
  book.drag(corner, finger)
  _ = book.draw()
  book.pixels
}

// Draws, and says whether the frame is that of a corner dragged to a point, at the same spread.
fn looks_dragged(edit book: Book, corner: Corner, x: F64, y: F64) -> Bool {
  var by_hand = opened_at(book.spread, book.pages, book.options)
  _ = book.draw()
  book.pixels == frame_for(edit by_hand, corner, Point { x, y })
}

// Advances both books by each of the times, and expects the same frames of them.
fn expect_same_frames(edit book: Book, edit other: Book, times: [Duration]) {
  for elapsed in times {
    book.advance(elapsed)
    other.advance(elapsed)
    expect book.draw() == other.draw() and book.pixels == other.pixels
  }
}

// Draws, and returns the share of the hidden page that's in sight.
fn given_away(edit book: Book) -> F64 {
  _ = book.draw()
  alpha = book.frame().pixels.sum(pixel => Int(pixel >> 24))
  F64(alpha) / F64(255 * book.page_width * book.page_height)
}

// The share of a page that's in a strip along its side and another along its foot.
fn margin(book: Book, thickness: F64) -> F64 {
  thickness / F64(book.page_width) + thickness / F64(book.page_height)
}

// Follows a page home, which was drawn just before it began to fall.
fn expect_only_to_close(edit book: Book) {
  // It sets off from just where it's drawn.
  expect book.draw() is none
  var shown = given_away(edit book)
  while not book.is_at_rest() {
    book.advance(32ms)
    earlier = shown
    shown = given_away(edit book)

    // The paper's edges are soft, so their pixels measure it only to a twentieth of one.
    expect shown <= earlier + margin(book, 0.05)
  }
}

// --- A screen that's given only the changed areas ---

fn blank_screen(book: Book) -> List<u32> { List.filled(2 * book.page_width * book.page_height, 0) }

// Draws, and copies only the changed area to the screen.
fn present(edit book: Book, edit screen: [u32]) {
  area = book.draw() else return
  frame = book.frame()
  for y in area.y..area.y + area.height {
    start = y * frame.width + area.x
    screen[start..start + area.width].copy_from(frame.pixels[start..start + area.width])
  }
}

fn drawn_afresh(book: Book) -> List<u32> {
  var fresh = Book { ..book, pixels: blank_screen(book), drawn: none, outdated: none }
  _ = fresh.draw()
  fresh.pixels
}

fn expect_screen_to_follow(edit book: Book, edit screen: [u32]) {
  present(edit book, edit screen)
  expect screen == book.frame().pixels and screen == drawn_afresh(book)
}

// --- What the tests generate ---

// A side of a page that's quick to paint.
type Modest = Int where 1 <= it <= 150

// A finger is in tenths of a page from the top left, so it's often right on a threshold.
type Tenths = Int where -2 <= it <= 22

// A peek's share is in hundredths, so that it's seldom too small to see.
type Percent = Int where 1 <= it <= 50

// A time is in tenths of a second, so that a wait often ends just as a move does.
type Beats = Int where -1 <= it <= 9

type Call =
  | turn(Direction, Beats)
  | peek(Direction, Percent, Beats)
  | put_back
  | open_at(Beats)
  | drag(Corner, Tenths, Tenths)
  | release
  | wait(Beats)

fn Call.make(self, edit book: Book) {
  match self {
    :turn(direction, beats) => book.turn(direction, 100ms * beats)
    :peek(direction, percent, beats) => book.peek(direction, F64(percent) / 100.0, 100ms * beats)
    :put_back => book.put_back()
    :open_at(spread) => book.open_at(spread)
    :drag(corner, x, y) => book.drag(corner, Point { x: F64(x), y: F64(y) })
    :release => _ = book.release()
    :wait(beats) => book.advance(100ms * beats)
  }
}

// --- Making a book ---

test "a book needs pairs of pages, all of one size" {
  expect Book.new([]) fails :no_pages
  expect Book.new(noisy_pages(3, 2, 3)) fails :odd_page_count
  expect Book.new([noise(3, 2, 0), noise(each(2, 3), 3, 1)]) fails :page_differs_in_size(1)
}

test "a book of two pages has no page to turn, and no other spread to open at" {
  var book = Book.new(noisy_pages(960, 1080, 2))
  for corner in Corner.all {
    expect book.drag(corner, Point { x: 960.0, y: 540.0 }) fails :no_page_to_turn
  }

  for direction in Direction.all {
    expect book.turn(direction, 1s) fails :no_page_to_turn
    expect book.peek(direction, 0.25, 1s) fails :no_page_to_turn
  }

  expect book.open_at(1) fails :no_such_spread
  book.open_at(0)
  book.put_back()
  expect rests_at(edit book, 0)
}

// --- All the calls together, against a model of the rules ---

type Doing = resting | held | peeking(Percent) | turning | falling_back

// A book of eight pages, as the rules for clicks tell it. It reads the progress from the real one.
type Model {
  spread: Int = 1,
  doing: Doing = :resting,
  corner: Corner = :bottom_right,
  // Of a page that's turning, or a peek that's on its way.
  time_left: Duration? = none,
}

fn Model.is_landing(self, progress: F64) -> Bool {
  @doing is :turning and (progress > 0.9 or (@time_left is some(left) and left <= 0s))
}

fn Model.landed(self) -> Model {
  Model { spread: @spread + (if @corner.is_right { 1 } else { -1 }) }
}

fn Model.drag(self, corner: Corner, x: Tenths, progress: F64) -> Model {
  catches = corner == @corner and (if corner.is_right { x < 10 } else { x > 10 })
  if @is_landing(progress) and not catches { return @landed().drag(corner, x, 0.0) }
  if @doing is not :resting and corner != @corner { fail Refusal.another_corner_is_lifted }
  if @spread == (if corner.is_right { 3 } else { 0 }) { fail Refusal.no_page_to_turn }
  Model { spread: @spread, doing: :held, corner }
}

fn Model.click(self, direction: Direction, doing: Doing, time: Duration, progress: F64) -> Model {
  if @doing is :held { fail ClickRefusal.corner_is_held }
  if @is_landing(progress) { return @landed().click(direction, doing, time, 0.0) }

  is_forward = direction is :forward
  if @doing is not :resting {
    if @corner.is_right != is_forward { fail ClickRefusal.another_corner_is_lifted }
    if @doing == doing and @time_left is some(left) and time >= left { return self }
    return Model { ..self, doing, time_left: time }
  }

  if @spread == (if is_forward { 3 } else { 0 }) { fail ClickRefusal.no_page_to_turn }
  corner: Corner = if is_forward { :bottom_right } else { :bottom_left }
  Model { ..self, doing, corner, time_left: time }
}

fn Model.put_back(self, progress: F64) -> Model {
  if @doing is :held { fail ClickRefusal.corner_is_held }
  if @doing is :resting or @is_landing(progress) { return self }
  Model { ..self, doing: :falling_back, time_left: none }
}

fn Model.open_at(self, spread: Int) -> Model {
  if spread is not 0..=3 { fail ClickRefusal.no_such_spread }
  if @doing is :held { fail ClickRefusal.corner_is_held }
  Model { spread }
}

// Only the real book knows how long a page takes to fall back.
fn Model.advance(self, elapsed: Duration, is_down: Bool) -> Model {
  passed = max(elapsed, 0s)
  if @time_left is some(left) and passed < left {
    return Model { ..self, time_left: left - passed }
  }

  if @time_left is none and not is_down { return self }
  match @doing {
    :turning => @landed()
    :falling_back => Model { spread: @spread }
    :resting | :held | :peeking(_) => Model { ..self, time_left: none }
  }
}

// `gliding_for` is the time that the real book's page has left, after the call.
fn Model.after(self, call: Call, progress: F64, gliding_for: Duration?) -> Model {
  match call {
    :turn(direction, beats) => @click(direction, :turning, 100ms * beats, progress)
    :peek(direction, percent, beats) =>
      @click(direction, :peeking(percent), 100ms * beats, progress)
    :put_back => @put_back(progress)
    :open_at(spread) => @open_at(spread)
    :drag(corner, x, _) => @drag(corner, x, progress)
    :release if @doing is :held and progress > 0.5 => {
      Model { ..self, doing: :turning, time_left: gliding_for }
    }
    :release if @doing is :held => Model { ..self, doing: :falling_back }
    :release => self
    :wait(beats) => @advance(100ms * beats, gliding_for is none)
  }
}

fn expect_to_agree(edit book: Book, edit model: Model, call: Call) {
  before = copy book
  var refusal = "", expected = ""
  call.make(edit book) catch reason { refusal = "{reason}" }
  model = model.after(call, before.progress(), book.glide()?.time_left) catch reason {
    expected = "{reason}"
    expect book == before
    model
  }

  expect refusal == expected
  expect book.spread == model.spread
  expect book.lift?.corner == if model.doing is :resting { none } else { model.corner }
  expect (book.held_corner() is not none) == (model.doing is :held)
  expect book.is_peeking() == (model.doing is :peeking(_))
  expect (book.outcome() == :turns) == (model.doing is :turning)
  expect (book.outcome() == :falls_back) == (model.doing is :falling_back)
  expect book.is_under_way()
    == (model.doing is :turning | :falling_back or model.time_left is not none)

  if call is :turn(_, _) | :peek(_, _, _) | :put_back and book.spread == before.spread {
    expect book.fold() == before.fold()
  }
}

test "with a clicker and a hand, the book does as the model does, and the screen follows" (
  calls: [(Call, Beats?, Bool)],
) {
  var book = opened_at(1, noisy_pages(10, 10, 8)), model = Model {}, screen = blank_screen(book)
  for (call, pause, draws) in calls {
    expect_to_agree(edit book, edit model, call)
    if pause is some(beats) { expect_to_agree(edit book, edit model, :wait(beats)) }
    if draws { expect_screen_to_follow(edit book, edit screen) }
  }
}

test "the book does as the model does when each call is repeated, as by a button held down" (
  calls: [(Call, [Beats; 3])],
) {
  var book = opened_at(1, noisy_pages(10, 10, 8)), model = Model {}
  for (call, pauses) in calls {
    for beats in pauses {
      expect_to_agree(edit book, edit model, call)
      expect_to_agree(edit book, edit model, :wait(beats))
    }
  }
}
