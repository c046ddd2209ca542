// Draws the pages of a picture book as they curl and turn.
//
// This file makes a `Book`, and has the calls that ask where it is. The others are in book/:
//
//   dragging.stet    drag
//   releasing.stet   release
//   clicking.stet    turn, peek, put_back, open_at
//   advancing.stet   advance
//   drawing.stet     draw, frame
//   pictures.stet    set_picture
//
// They share landing.stet, for the end of a turn, and refusals.stet, for why a call can fail.

pub module

must be proved

part book/dragging, book/releasing, book/clicking, book/advancing, book/landing
part book/drawing, book/pictures, book/refusals, proofs/pagecurl

import ./change { Before }
import ./fold { Fold }
import ./glide { Cause, Glide, PeekShare }
import ./render { Pages }
import ./sheet { Sheet }
import ./picture

pub type Side = picture.Side

pub type Picture = picture.Picture
pub type BadPicture = picture.BadPicture
pub type Area = change.Area
pub type Point = sheet.Point
pub type Corner = sheet.Corner
pub type Roundness = fold.Roundness
pub type Outcome = glide.Outcome
pub type TurnTime = glide.TurnTime
pub type Direction = forward | back

pub data Options {
  // A page that's let go turns if its `progress` is over this. At 0.5 the corner is at the spine.
  position_threshold: F64 where 0.0 <= it <= 1.0 = 0.5,
  // It also turns if it's crossing the book faster than this, in page widths a second. If it's
  // heading home faster than this, it falls back, however far over it is.
  speed_threshold: F64 where it >= 0.0 = 2.0,
  // How long a page takes to glide all the way across. A shorter way takes less.
  turn_time: TurnTime = 900ms,
  // The radius of the roll at its largest, in page widths.
  roundness: Roundness = 0.1,
}

pub type Book {
  pub readonly page_width: Side,
  pub readonly page_height: Side,
  pub readonly pages: List<Picture>,
  // The book is open at pages[2 * spread] and pages[2 * spread + 1].
  pub readonly spread: Size = 0,
  pub readonly options: Options,
  lift: Lift? = none,
  pixels: List<u32>,
  drawn: Scene? = none,
  // Where the frame may still show a picture that has been replaced.
  outdated: Area? = none,
}
  claim 2 * @spread + 1 < @pages.size
  claim if @lift is some(lift) { has_sheet(@pages.size, @spread, lift.corner) }
  claim if @lift is some(lift) { not @sheet(lift.corner).is_past_edge(lift.at) }
  claim if @lift is some(lift) { @sheet(lift.corner).is_in_bounds(lift.at) }
  claim if @glide() is some(going) and going.cause is :let_go(_) {
    going.time_left <= @options.turn_time
  }
  claim every page in @pages { page.width == @page_width and page.height == @page_height }
  claim @pixels.size == 2 * (@page_width * @page_height)
  claim change.is_in(@outdated, @sheet(:top_left))
  claim if @drawn is none { @outdated is none }
  claim if @drawn is some(scene) and scene.fold is none and @outdated is none {
    2 * scene.spread + 1 < @pages.size
      and render.shows(@pixels, @pages[2 * scene.spread], @pages[2 * scene.spread + 1])
  }
  claim if @drawn is some(scene) and scene.fold is some(folded) {
    folded.sheet.width == @page_width
      and folded.sheet.height == @page_height
      and has_sheet(@pages.size, scene.spread, folded.sheet.corner)
  }
  claim if @drawn is some(scene) {
    2 * scene.spread + 1 < @pages.size
      and render.shows_around(
        @pixels,
        @pages[2 * scene.spread],
        @pages[2 * scene.spread + 1],
        scene.fold,
        @outdated,
      )
  }
  claim every pub method { identical(@options, old @options) }
  claim every pub method except [set_picture] { identical(@pages, old @pages) }
  // Only `draw` changes the frame.
  claim every pub method except [draw] { @pixels == old @pixels }

// A corner that's off the book.
type Lift { corner: Corner, at: Point, motion: Motion = :held }

// Only a peek stops in the air. Any other glide ends with the book at rest.
type Motion = held | gliding(Glide) | stopped

// Only a glide has a setback, so a page that's caught or has stopped is drawn as if picked up.
fn Lift.setback(self) -> F64 {
  if @motion is :gliding(going) { going.setback() } else { 0.0 }
}

fn Book.sheet(self, corner: Corner) -> Sheet {
  Sheet { width: @page_width, height: @page_height, corner }
}

fn Book.fold(self) -> Fold? {
  lift = try @lift
  Fold.find(@sheet(lift.corner), lift.at, @options.roundness, lift.setback())
}

fn Book.glide(self) -> Glide? {
  if (try @lift).motion is :gliding(going) { going } else { none }
}

// Opens a book at its first two pages. They go left, right, left, right, and so on.
pub fn Book.new(take pages: List<Picture>, options: Options = Options {}) -> Book fails BadBook {
  spec given = old pages

  claim succeeds
    == (given.size >= 2 and given.size % 2 == 0 and every page in given {
      page.width == given[0].width and page.height == given[0].height
    })

  claim if succeeds { identical(result.pages, given) and result.spread == 0 }
  claim if succeeds { identical(result.options, options) and result.is_at_rest() }

  claim never panics

  if pages.is_empty() { fail BadBook.no_pages }
  if pages.size % 2 != 0 { fail BadBook.odd_page_count }
  (page_width, page_height) = (pages[0].width, pages[0].height)
  if pages.find_where(page => page.width != page_width or page.height != page_height)
      is some(index) {
    fail BadBook.page_differs_in_size(index)
  }

  Book {
    page_width,
    page_height,
    pages,
    options,
    pixels: List.filled(2 * (page_width * page_height), 0),
  }
}

// Whether there's a page to turn by that corner at `spread`, which stays as it is until a turning
// page has landed. The first and last pages are fixed to the covers.
pub fn Book.can_turn(self, corner: Corner) -> Bool { has_sheet(@pages.size, @spread, corner) }

fn has_sheet(page_count: Size, spread: Size, corner: Corner) -> Bool {
  if corner.is_right { 2 * spread + 3 < page_count } else { spread > 0 }
}

pub fn Book.is_at_rest(self) -> Bool { @lift is none }

// The corner that's being dragged, until it's let go.
pub fn Book.held_corner(self) -> Corner? {
  lift = try @lift
  if lift.motion is :held { lift.corner } else { none }
}

// What a page that was let go or turned is doing, until it comes to rest.
pub fn Book.outcome(self) -> Outcome? { @glide()?.outcome() }

// Whether a page is still on its way. If not, `advance` does nothing, and the caller can sleep.
pub fn Book.is_under_way(self) -> Bool { @glide() is not none }

// Whether a peek has the page, on its way or stopped, until another call takes it.
pub fn Book.is_peeking(self) -> Bool {
  claim result == (not @is_at_rest() and @held_corner() is none and @outcome() is none)

  lift = @lift else return false
  match lift.motion {
    :held => false
    :gliding(going) => going.cause is :peek(_)
    :stopped => true
  }
}

// How far across the book the lifted corner has been taken, from 0 at home to 1 at the far edge.
pub fn Book.progress(self) -> F64 {
  claim 0.0 <= result <= 1.0
  claim if @lift is some(lift) {
    @is_share_across(result, lift.corner, lift.at.x)
      and (result <= 0.5 or @is_past_spine(lift.corner, lift.at.x))
      and (result >= 0.5 or @is_short_of_spine(lift.corner, lift.at.x))
  } else {
    result == 0.0
  }

  claim never panics

  lift = @lift else return 0.0
  width = F64(2 * @page_width)
  across = if lift.corner.is_right { width - lift.at.x } else { lift.at.x }
  prove if lift.at.x >= F64(@page_width) { width - lift.at.x <= width - F64(@page_width) }
  prove if lift.at.x <= F64(@page_width) { width - lift.at.x >= width - F64(@page_width) }
  share_of_book(across, @page_width)
}

fn share_of_book(across: F64, page_width: Side) -> F64 {
  proved require 0.0 <= across <= F64(2 * page_width)

  claim 0.0 <= result <= 1.0
  claim (result * F64(2 * page_width) - across).abs() <= 1e-9
  claim if across <= F64(page_width) { result <= 0.5 }
  claim if across >= F64(page_width) { result >= 0.5 }

  min(across / F64(page_width) / 2.0, 1.0)
}
