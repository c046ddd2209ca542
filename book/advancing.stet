// Moves a page as time passes.

part of pagecurl

// Moves a page that's under way, by the time since the last call. Otherwise it does nothing. A
// negative time, as from a clock that was set back, counts as 0.
pub fn Book.advance(edit self, elapsed: Duration) {
  spec before = old self

  claim if not before.is_under_way() { identical(self, before) }
  claim @is_at_rest() or @outcome() == before.outcome()
  claim if before.glide()?.cause is some(:let_go(_)) and elapsed >= @options.turn_time {
    @is_at_rest()
  }

  claim if @glide() is some(later) and before.glide() is some(earlier) {
    later.time_left == earlier.time_left - max(elapsed, 0s)
  }

  // A glide ends exactly when its time is up.
  claim if before.glide() is some(earlier) {
    @is_under_way() == (max(elapsed, 0s) < earlier.time_left)
  }

  // No wait turns a peeking page, or lets it down.
  claim @is_peeking() == before.is_peeking()
  claim if before.is_peeking() { @spread == before.spread }

  // A peek never stops past the spine.
  claim if before.is_under_way() and not @is_under_way() { @progress() <= 0.5 }

  // Unless time has passed, nothing moves, but for a page that needs none to get there.
  claim if elapsed <= 0s and before.glide() is some(earlier) {
    if earlier.time_left > 0s {
      identical(self, before)
    } else if before.is_peeking() {
      not @is_under_way()
    } else {
      @is_at_rest()
    }
  }

  claim @is_at_rest() or @lift?.corner == before.lift?.corner

  // The book moves on by one sheet as a turning page lands, and at no other time.
  claim @spread == before.spread_if(lands: before.outcome() == :turns and @is_at_rest())

  claim never panics

  lift = @lift else return
  :gliding(going) = lift.motion else return
  if going.after(max(elapsed, 0s)) is some(later) {
    // Working out the same place again could move the corner by a rounding error.
    if elapsed <= 0s { return }
    @lift = Lift { ..lift, at: later.corner_at(@sheet(lift.corner)), motion: :gliding(later) }
    return
  }

  if going.cause is :peek(_) {
    page = @sheet(lift.corner)
    @lift = Lift { ..lift, at: page.within_reach(going.end(page)), motion: :stopped }
    return
  }

  @lift = none
  if going.outcome() == :turns { @spread = next_spread(@spread, lift.corner) }
}
