// Draws the pages of a picture book as they curl and turn.

pub module

must be proved

part book/drawing, book/pictures, book/refusals, proofs/pagecurl

import ./change { Before }
import ./fold { Fold }
import ./glide { Cause, Glide, PeekShare }
import ./render { Pages }
import ./sheet { Sheet }
import ./picture

pub type Side = picture.Side

pub type Picture = picture.Picture
pub type BadPicture = picture.BadPicture
pub type Area = change.Area
pub type Point = sheet.Point
pub type Corner = sheet.Corner
pub type Roundness = fold.Roundness
pub type Outcome = glide.Outcome
pub type TurnTime = glide.TurnTime
pub type Direction = forward | back

pub data Options {
  // A page that's let go turns if its `progress` is over this. At 0.5 the corner is at the spine.
  position_threshold: F64 where 0.0 <= it <= 1.0 = 0.5,
  // It also turns if it's crossing the book faster than this, in page widths a second. If it's
  // heading home faster than this, it falls back, however far over it is.
  speed_threshold: F64 where it >= 0.0 = 2.0,
  // How long a page takes to glide all the way across. A shorter way takes less.
  turn_time: TurnTime = 900ms,
  // The radius of the roll at its largest, in page widths.
  roundness: Roundness = 0.1,
}

// A corner that's off the book.
type Lift { corner: Corner, at: Point, motion: Motion = :held }

// Only a peek stops in the air. Any other glide ends with the book at rest.
type Motion = held | gliding(Glide) | stopped

// Only a glide has a setback, so a page that's caught or has stopped is drawn as if picked up.
fn Lift.setback(self) -> F64 {
  if @motion is :gliding(going) { going.setback() } else { 0.0 }
}

pub type Book {
  pub readonly page_width: Side,
  pub readonly page_height: Side,
  pub readonly pages: List<Picture>,
  // The book is open at pages[2 * spread] and pages[2 * spread + 1].
  pub readonly spread: Size = 0,
  pub readonly options: Options,
  lift: Lift? = none,
  pixels: List<u32>,
  drawn: Scene? = none,
  // Where the frame may still show a picture that has been replaced.
  outdated: Area? = none,
}
  claim 2 * @spread + 1 < @pages.size
  claim if @lift is some(lift) { has_sheet(@pages.size, @spread, lift.corner) }
  claim if @lift is some(lift) { not @sheet(lift.corner).is_past_edge(lift.at) }
  claim if @lift is some(lift) { @sheet(lift.corner).is_in_bounds(lift.at) }
  claim if @glide() is some(going) and going.cause is :let_go(_) {
    going.time_left <= @options.turn_time
  }
  claim every page in @pages { page.width == @page_width and page.height == @page_height }
  claim @pixels.size == 2 * (@page_width * @page_height)
  claim change.is_in(@outdated, @sheet(:top_left))
  claim if @drawn is none { @outdated is none }
  claim if @drawn is some(scene) and scene.fold is none and @outdated is none {
    2 * scene.spread + 1 < @pages.size
      and render.shows(@pixels, @pages[2 * scene.spread], @pages[2 * scene.spread + 1])
  }
  claim if @drawn is some(scene) and scene.fold is some(folded) {
    folded.sheet.width == @page_width
      and folded.sheet.height == @page_height
      and has_sheet(@pages.size, scene.spread, folded.sheet.corner)
  }
  claim if @drawn is some(scene) {
    2 * scene.spread + 1 < @pages.size
      and render.shows_around(
        @pixels,
        @pages[2 * scene.spread],
        @pages[2 * scene.spread + 1],
        scene.fold,
        @outdated,
      )
  }
  claim every pub method { identical(@options, old @options) }
  claim every pub method except [set_picture] { identical(@pages, old @pages) }
  // Only `draw` changes the frame.
  claim every pub method except [draw] { @pixels == old @pixels }

// Opens a book at its first two pages. They go left, right, left, right, and so on.
pub fn Book.new(take pages: List<Picture>, options: Options = Options {}) -> Book fails BadBook {
  spec given = old pages

  claim succeeds
    == (given.size >= 2 and given.size % 2 == 0 and every page in given {
      page.width == given[0].width and page.height == given[0].height
    })

  claim if succeeds { identical(result.pages, given) and result.spread == 0 }
  claim if succeeds { identical(result.options, options) and result.is_at_rest() }

  claim never panics

  if pages.is_empty() { fail BadBook.no_pages }
  if pages.size % 2 != 0 { fail BadBook.odd_page_count }
  (page_width, page_height) = (pages[0].width, pages[0].height)
  if pages.find_where(page => page.width != page_width or page.height != page_height)
      is some(index) {
    fail BadBook.page_differs_in_size(index)
  }

  Book {
    page_width,
    page_height,
    pages,
    options,
    pixels: List.filled(2 * (page_width * page_height), 0),
  }
}

pub fn Book.is_at_rest(self) -> Bool { @lift is none }

// The corner that's being dragged, until it's let go.
pub fn Book.held_corner(self) -> Corner? {
  lift = try @lift
  if lift.motion is :held { lift.corner } else { none }
}

// What a page that was let go or turned is doing, until it comes to rest.
pub fn Book.outcome(self) -> Outcome? { @glide()?.outcome() }

// Whether a page is still on its way. If not, `advance` does nothing, and the caller can sleep.
pub fn Book.is_under_way(self) -> Bool { @glide() is not none }

// Whether a peek has the page, on its way or stopped, until another call takes it.
pub fn Book.is_peeking(self) -> Bool {
  claim result == (not @is_at_rest() and @held_corner() is none and @outcome() is none)

  lift = @lift else return false
  match lift.motion {
    :held => false
    :gliding(going) => going.cause is :peek(_)
    :stopped => true
  }
}

fn Book.glide(self) -> Glide? {
  if (try @lift).motion is :gliding(going) { going } else { none }
}

// How far across the book the lifted corner has been taken, from 0 at home to 1 at the far edge.
pub fn Book.progress(self) -> F64 {
  claim 0.0 <= result <= 1.0
  claim if @lift is some(lift) {
    @is_share_across(result, lift.corner, lift.at.x)
      and (result <= 0.5 or @is_past_spine(lift.corner, lift.at.x))
      and (result >= 0.5 or @is_short_of_spine(lift.corner, lift.at.x))
  } else {
    result == 0.0
  }

  claim never panics

  lift = @lift else return 0.0
  width = F64(2 * @page_width)
  across = if lift.corner.is_right { width - lift.at.x } else { lift.at.x }
  prove if lift.at.x >= F64(@page_width) { width - lift.at.x <= width - F64(@page_width) }
  prove if lift.at.x <= F64(@page_width) { width - lift.at.x >= width - F64(@page_width) }
  share_of_book(across, @page_width)
}

fn share_of_book(across: F64, page_width: Side) -> F64 {
  proved require 0.0 <= across <= F64(2 * page_width)

  claim 0.0 <= result <= 1.0
  claim (result * F64(2 * page_width) - across).abs() <= 1e-9
  claim if across <= F64(page_width) { result <= 0.5 }
  claim if across >= F64(page_width) { result >= 0.5 }

  min(across / F64(page_width) / 2.0, 1.0)
}

// Whether there's a page to turn by that corner at `spread`, which stays as it is until a turning
// page has landed. The first and last pages are fixed to the covers.
pub fn Book.can_turn(self, corner: Corner) -> Bool { has_sheet(@pages.size, @spread, corner) }

fn has_sheet(page_count: Size, spread: Size, corner: Corner) -> Bool {
  if corner.is_right { 2 * spread + 3 < page_count } else { spread > 0 }
}

// Brings a corner as near to `finger` as the spine allows, picking it up or catching it if it isn't
// held yet. A landing page is caught only by its own corner, from past the spine. Any other drag
// lands it, and then goes on as it would with the book at rest.
pub fn Book.drag(edit self, corner: Corner, finger: Point) fails Refusal {
  spec before = old self
  spec is_all_but_down = before.is_all_but_down()
  spec lifted = before.lift?.corner else corner
  spec lands = is_all_but_down and not (corner == lifted and before.is_past_spine(corner, finger.x))
  spec spread_then = before.spread + (if not lands { 0 } else if lifted.is_right { 1 } else { -1 })

  claim succeeds
    == (finger.x.is_finite()
      and finger.y.is_finite()
      and if lands {
        has_sheet(@pages.size, spread_then, corner)
      } else {
        corner == lifted and before.can_turn(corner)
      })

  claim if fails { identical(self, before) }
  claim if succeeds { @held_corner() == corner and @spread == spread_then }

  // A page that's all but down never jumps back across the spine.
  claim if succeeds and is_all_but_down and @spread == before.spread {
    @lift?.corner == lifted and @progress() >= 0.5
  }

  // The corner is under any finger that it can reach, and never crosses the spine by itself.
  claim if succeeds and @sheet(corner).can_reach(finger) {
    @is_share_across(@progress(), corner, finger.x)
  }

  claim if succeeds and not @is_past_spine(corner, finger.x) { @progress() <= 0.5 }

  claim never panics

  if not (finger.x.is_finite() and finger.y.is_finite()) { fail :not_finite }

  // The book moves only once the drag can't be refused.
  var spread = @spread
  if @lift is some(lift) {
    spine = F64(@page_width)
    is_across = if corner.is_right { finger.x < spine } else { finger.x > spine }
    if @is_landing() and not (corner == lift.corner and is_across) {
      spread += if lift.corner.is_right { 1 } else { -1 }
    } else if lift.corner != corner {
      fail :another_corner_is_lifted
    }
  }

  if not has_sheet(@pages.size, spread, corner) { fail :no_page_to_turn }
  @lift = Lift { corner, at: @sheet(corner).within_reach(finger) }
  @spread = spread
}

// Whether a turning page is so nearly over that it looks down, or has no time left to go.
fn Book.is_landing(self) -> Bool {
  @outcome() == :turns and (@progress() > 0.9 or @glide()?.time_left == 0s)
}

// Lets go of the held corner, which was moving at `velocity` pixels a second to the right. One that
// isn't finite counts as 0. Returns what the page will do as it's advanced, or none if no corner
// was held. It never fails, but without `fails`, a caller that has a `catch` wouldn't compile.
pub fn Book.release(edit self, velocity: F64 = 0.0) -> Outcome? fails Refusal {
  spec before = old self
  spec known = if velocity.is_finite() { velocity } else { 0.0 }
  spec leftward = -known / F64(before.page_width)
  spec rightward = known / F64(before.page_width)

  // Whatever the pointer reports, a page that was held is now on its way to rest.
  claim succeeds and @held_corner() is none
  claim if before.held_corner() is not none {
    @glide() is some(going) and going.cause is :let_go(_) and going.time_left <= @options.turn_time
  }

  claim if succeeds and before.held_corner() is some(corner) {
    onward = if corner.is_right { leftward } else { rightward }
    result is some(decided)
      and @outcome() == decided
      and (decided is :turns)
        == ((before.progress() > @options.position_threshold or onward > @options.speed_threshold)
          and not (-onward > @options.speed_threshold))
  }

  // A page never turns against a fast hand.
  claim if succeeds and result == :turns and before.held_corner() is some(corner) {
    if corner.is_right {
      known < 0.0 or leftward.abs() <= @options.speed_threshold
    } else {
      known > 0.0 or rightward.abs() <= @options.speed_threshold
    }
  }

  claim if succeeds and result is some(decided) { @glide()?.cause == :let_go(decided) }
  claim @lift?.corner == before.lift?.corner
  claim if before.held_corner() is none { succeeds and result is none and identical(self, before) }
  claim @spread == before.spread

  claim never panics

  lift = try @lift
  if lift.motion is not :held { return none }

  counted = if velocity.is_finite() { velocity } else { 0.0 }
  speed = (if lift.corner.is_right { -counted } else { counted }) / F64(@page_width)
  decided = @options.decide(@progress(), speed)
  @lift = @let_go(lift, counted, decided)
  decided
}

// Returns the lifted corner as it is once it's let go. It sets off from where it's drawn.
fn Book.let_go(self, lift: Lift, velocity: F64, decided: Outcome) -> Lift {
  setback = @fold()?.setback(lift.at) else 0.0
  going = Glide.new(@sheet(lift.corner), lift.at, velocity, decided, @options.turn_time, setback)
  Lift { ..lift, motion: :gliding(going) }
}

fn Options.decide(self, progress: F64, speed: F64) -> Outcome {
  if -speed > @speed_threshold { return :falls_back }
  if progress > @position_threshold or speed > @speed_threshold { :turns } else { :falls_back }
}

// Sends a page over in `time`, whatever the thresholds, unless it's turning sooner already.
pub fn Book.turn(edit self, direction: Direction, time: Duration) fails ClickRefusal {
  spec before = old self

  claim if before.click_refusal(direction) is some(reason) { fails reason } else { succeeds }
  claim if fails { identical(self, before) }
  claim if succeeds { @outcome() == :turns }
  claim if before.outcome() == :turns
      and not before.is_all_but_down()
      and before.ends_within(time) {
    identical(self, before)
  } else if succeeds {
    @sets_off(before, direction, time)
  }

  // No click is lost. Each turns one more page, unless a turning page still has time to go.
  claim if succeeds and (before.outcome() != :turns or before.ends_within(0s)) {
    @spread_in_the_end()
      == before.spread_in_the_end() + (if direction is :forward { 1 } else { -1 })
  }

  // A page that was turning has landed, or will land no later than it would have.
  claim if before.glide() is some(earlier) and earlier.outcome() == :turns {
    @spread != before.spread or (@outcome() == :turns and @ends_within(earlier.time_left))
  }

  // The paper never jumps, except to finish a landing.
  claim before.is_all_but_down() or @looks_like(before)

  claim never panics

  @click(direction, :turn, time)
}

// Takes a corner `share` of the way across the book in `time`, and leaves it there. A peek that
// will get there sooner is left to go on.
pub fn Book.peek(edit self, direction: Direction, share: F64, time: Duration) fails ClickRefusal {
  spec before = old self

  claim if not (0.0 < share <= 0.5) {
    fails :bad_share
  } else if before.click_refusal(direction) is some(reason) {
    fails reason
  } else {
    succeeds
  }

  claim if fails { identical(self, before) }
  claim if succeeds { @is_peeking() }
  claim if before.is_on_its_way_to(share) and before.ends_within(time) {
    identical(self, before)
  } else if succeeds {
    @sets_off(before, direction, time)
  }

  // A peek that was on its way there gets there no later than it would have.
  claim if before.glide() is some(earlier) and before.is_on_its_way_to(share) {
    @is_on_its_way_to(share) and @ends_within(earlier.time_left)
  }

  // The paper never jumps, except to finish a landing.
  claim before.is_all_but_down() or @looks_like(before)

  claim never panics

  checked = PeekShare.of(share) else fail :bad_share
  @click(direction, :peek(checked), time)
}

// Sets that side's page gliding from where it's drawn, or by its bottom corner if it's down. A
// landing page is landed first, and one that would get there as soon anyway is left alone.
fn Book.click(edit self, direction: Direction, cause: Cause, time: Duration) fails ClickRefusal {
  proved require cause is not :let_go(_)

  claim (old self).is_all_but_down() or @looks_like(old self)

  if @held_corner() is not none { fail :corner_is_held }

  // The book moves only once the click can't be refused.
  bottom: Corner = if direction is :forward { :bottom_right } else { :bottom_left }
  var spread = @spread, taken = Lift { corner: bottom, at: @sheet(bottom).home() }
  if @lift is some(lift) {
    if @is_landing() {
      spread += if lift.corner.is_right { 1 } else { -1 }
    } else if lift.corner.is_right == bottom.is_right {
      if lift.motion is :gliding(going) and going.arrives_within(cause, time) { return }
      taken = lift
    } else {
      fail :another_corner_is_lifted
    }
  }

  if not has_sheet(@pages.size, spread, taken.corner) { fail :no_page_to_turn }
  @lift = Lift { ..taken, motion: :gliding(Glide.timed(cause, taken.at, taken.setback(), time)) }
  @spread = spread
}

// Lets a page that's peeking, or turning and not yet landing, fall back, whatever the thresholds.
pub fn Book.put_back(edit self) fails ClickRefusal {
  spec before = old self

  claim if before.held_corner() is not none { fails :corner_is_held } else { succeeds }
  claim if before.is_peeking() or (before.outcome() == :turns and not before.is_all_but_down()) {
    @glide()?.cause == :let_go(:falls_back) and identical(@lift?.at, before.lift?.at)
  } else {
    identical(self, before)
  }

  claim @spread == before.spread and @lift?.corner == before.lift?.corner

  claim never panics

  if @held_corner() is not none { fail :corner_is_held }
  lift = @lift else return
  if @is_landing() or @outcome() == :falls_back { return }
  @lift = @let_go(lift, 0.0, :falls_back)
}

// Puts the book at rest at `spread`, which counts from 0, and forgets any page in the air.
pub fn Book.open_at(edit self, spread: Int) fails ClickRefusal {
  spec before = old self

  claim if spread < 0 or 2 * spread + 1 >= @pages.size {
    fails :no_such_spread
  } else if before.held_corner() is not none {
    fails :corner_is_held
  } else {
    succeeds and @is_at_rest() and @spread == spread
  }

  claim if fails { identical(self, before) }

  claim never panics

  if not (0 <= spread < @pages.size / 2) { fail :no_such_spread }
  if @held_corner() is not none { fail :corner_is_held }
  @lift = none
  @spread = spread
}

// Moves a page that's under way, by the time since the last call. Otherwise it does nothing. A
// negative time, as from a clock that was set back, counts as 0.
pub fn Book.advance(edit self, elapsed: Duration) {
  spec before = old self

  claim if not before.is_under_way() { identical(self, before) }
  claim @is_at_rest() or @outcome() == before.outcome()
  claim if before.glide()?.cause is some(:let_go(_)) and elapsed >= @options.turn_time {
    @is_at_rest()
  }

  claim if @glide() is some(later) and before.glide() is some(earlier) {
    later.time_left == earlier.time_left - max(elapsed, 0s)
  }

  // A glide ends exactly when its time is up.
  claim if before.glide() is some(earlier) {
    @is_under_way() == (max(elapsed, 0s) < earlier.time_left)
  }

  // No wait turns a peeking page, or lets it down.
  claim @is_peeking() == before.is_peeking()
  claim if before.is_peeking() { @spread == before.spread }

  // A peek never stops past the spine.
  claim if before.is_under_way() and not @is_under_way() { @progress() <= 0.5 }

  // Unless time has passed, nothing moves, but for a page that needs none to get there.
  claim if elapsed <= 0s and before.glide() is some(earlier) {
    if earlier.time_left > 0s {
      identical(self, before)
    } else if before.is_peeking() {
      not @is_under_way()
    } else {
      @is_at_rest()
    }
  }

  claim @is_at_rest() or @lift?.corner == before.lift?.corner

  // The book moves on by one sheet as a turning page lands, and at no other time.
  claim if before.outcome() == :turns and @is_at_rest() and before.lift is some(lift) {
    @spread == before.spread + (if lift.corner.is_right { 1 } else { -1 })
  } else {
    @spread == before.spread
  }

  claim never panics

  lift = @lift else return
  :gliding(going) = lift.motion else return
  if going.after(max(elapsed, 0s)) is some(later) {
    // Working out the same place again could move the corner by a rounding error.
    if elapsed <= 0s { return }
    @lift = Lift { ..lift, at: later.corner_at(@sheet(lift.corner)), motion: :gliding(later) }
    return
  }

  if going.cause is :peek(_) {
    page = @sheet(lift.corner)
    @lift = Lift { ..lift, at: page.within_reach(going.end(page)), motion: :stopped }
    return
  }

  @lift = none
  if going.outcome() == :turns {
    @spread += if lift.corner.is_right { 1 } else { -1 }
  }
}

fn Book.sheet(self, corner: Corner) -> Sheet {
  Sheet { width: @page_width, height: @page_height, corner }
}

fn Book.fold(self) -> Fold? {
  lift = try @lift
  Fold.find(@sheet(lift.corner), lift.at, @options.roundness, lift.setback())
}
