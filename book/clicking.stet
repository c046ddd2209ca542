// The calls that need no pointer, as for a clicker.

part of pagecurl

// Sends a page over in `time`, whatever the thresholds, unless it's turning sooner already.
pub fn Book.turn(edit self, direction: Direction, time: Duration) fails ClickRefusal {
  spec before = old self

  claim if before.click_refusal(direction) is some(reason) { fails reason } else { succeeds }
  claim if fails { identical(self, before) }
  claim if succeeds { @outcome() == :turns }
  claim if before.outcome() == :turns and not before.is_landing() and before.ends_within(time) {
    identical(self, before)
  } else if succeeds {
    @sets_off(before, direction, time)
  }

  // No click is lost. Each turns one more page, unless a turning page still has time to go.
  claim if succeeds and (before.outcome() != :turns or before.ends_within(0s)) {
    @spread_in_the_end()
      == before.spread_in_the_end() + (if direction is :forward { 1 } else { -1 })
  }

  // A page that was turning has landed, or will land no later than it would have.
  claim if before.glide() is some(earlier) and earlier.outcome() == :turns {
    @spread != before.spread or (@outcome() == :turns and @ends_within(earlier.time_left))
  }

  // The paper never jumps, except to finish a landing.
  claim before.is_landing() or @looks_like(before)

  claim never panics

  @click(direction, :turn, time)
}

// Takes a corner `share` of the way across the book in `time`, and leaves it there. A peek that
// will get there sooner is left to go on.
pub fn Book.peek(edit self, direction: Direction, share: F64, time: Duration) fails ClickRefusal {
  spec before = old self

  claim if not (0.0 < share <= 0.5) {
    fails :bad_share
  } else if before.click_refusal(direction) is some(reason) {
    fails reason
  } else {
    succeeds
  }

  claim if fails { identical(self, before) }
  claim if succeeds { @is_peeking() }
  claim if before.is_on_its_way_to(share) and before.ends_within(time) {
    identical(self, before)
  } else if succeeds {
    @sets_off(before, direction, time)
  }

  // A peek that was on its way there gets there no later than it would have.
  claim if before.glide() is some(earlier) and before.is_on_its_way_to(share) {
    @is_on_its_way_to(share) and @ends_within(earlier.time_left)
  }

  // The paper never jumps, except to finish a landing.
  claim before.is_landing() or @looks_like(before)

  claim never panics

  checked = PeekShare.of(share) else fail :bad_share
  @click(direction, :peek(checked), time)
}

// Sets that side's page gliding from where it's drawn, or by its bottom corner if it's down. A
// landing page is landed first, and one that would get there as soon anyway is left alone.
fn Book.click(edit self, direction: Direction, cause: Cause, time: Duration) fails ClickRefusal {
  proved require cause is not :let_go(_)

  claim (old self).is_landing() or @looks_like(old self)

  if @held_corner() is not none { fail :corner_is_held }

  bottom: Corner = if direction is :forward { :bottom_right } else { :bottom_left }
  var taken = Lift { corner: bottom, at: @sheet(bottom).home() }
  landing = @landing_corner()
  if landing is none and @lift is some(lift) {
    if lift.corner.is_right != bottom.is_right { fail :another_corner_is_lifted }
    if lift.motion is :gliding(going) and going.arrives_within(cause, time) { return }
    taken = lift
  }

  sent = Lift { ..taken, motion: :gliding(Glide.timed(cause, taken.at, taken.setback(), time)) }
  if not @land_and_lift(landing, sent) { fail :no_page_to_turn }
}

// Lets a page that's peeking, or turning and not yet landing, fall back, whatever the thresholds.
pub fn Book.put_back(edit self) fails ClickRefusal {
  spec before = old self

  claim if before.held_corner() is not none { fails :corner_is_held } else { succeeds }
  claim if before.is_peeking() or (before.outcome() == :turns and not before.is_landing()) {
    @glide()?.cause == :let_go(:falls_back) and identical(@lift?.at, before.lift?.at)
  } else {
    identical(self, before)
  }

  claim @spread == before.spread and @lift?.corner == before.lift?.corner

  claim never panics

  if @held_corner() is not none { fail :corner_is_held }
  lift = @lift else return
  if @landing_corner() is not none or @outcome() == :falls_back { return }
  @lift = @let_go(lift, 0.0, :falls_back)
}

// Puts the book at rest at `spread`, which counts from 0, and forgets any page in the air.
pub fn Book.open_at(edit self, spread: Int) fails ClickRefusal {
  spec before = old self

  claim if spread < 0 or 2 * spread + 1 >= @pages.size {
    fails :no_such_spread
  } else if before.held_corner() is not none {
    fails :corner_is_held
  } else {
    succeeds and @is_at_rest() and @spread == spread
  }

  claim if fails { identical(self, before) }

  claim never panics

  if not (0 <= spread < @pages.size / 2) { fail :no_such_spread }
  if @held_corner() is not none { fail :corner_is_held }
  @lift = none
  @spread = spread
}
