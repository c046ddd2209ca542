// Lets go of a corner, and decides whether its page turns.

part of pagecurl

// Lets go of the held corner, which was moving at `velocity` pixels a second to the right. One that
// isn't finite counts as 0. Returns what the page will do as it's advanced, or none if no corner
// was held. It never fails, but without `fails`, a caller that has a `catch` wouldn't compile.
pub fn Book.release(edit self, velocity: F64 = 0.0) -> Outcome? fails Refusal {
  spec before = old self
  spec known = if velocity.is_finite() { velocity } else { 0.0 }
  spec leftward = -known / F64(before.page_width)
  spec rightward = known / F64(before.page_width)

  claim succeeds and result == (if before.held_corner() is none { none } else { @outcome() })

  // Whatever the pointer reports, a page that was held is now on its way to rest.
  claim @held_corner() is none
  claim if before.held_corner() is not none {
    @glide() is some(going) and going.cause is :let_go(_) and going.time_left <= @options.turn_time
  }

  claim if before.held_corner() is some(corner) {
    onward = if corner.is_right { leftward } else { rightward }
    @outcome() is some(decided)
      and @glide()?.cause == :let_go(decided)
      and (decided is :turns)
        == ((before.progress() > @options.position_threshold or onward > @options.speed_threshold)
          and not (-onward > @options.speed_threshold))
  }

  // A page never turns against a fast hand.
  claim if before.held_corner() is some(corner) and @outcome() == :turns {
    if corner.is_right {
      known < 0.0 or leftward.abs() <= @options.speed_threshold
    } else {
      known > 0.0 or rightward.abs() <= @options.speed_threshold
    }
  }

  claim @lift?.corner == before.lift?.corner
  claim if before.held_corner() is none { identical(self, before) }
  claim @spread == before.spread

  claim never panics

  lift = try @lift
  if lift.motion is not :held { return none }

  counted = if velocity.is_finite() { velocity } else { 0.0 }
  speed = (if lift.corner.is_right { -counted } else { counted }) / F64(@page_width)
  decided = @options.decide(@progress(), speed)
  @lift = @let_go(lift, counted, decided)
  decided
}

// Returns the lifted corner as it is once it's let go. It sets off from where it's drawn.
fn Book.let_go(self, lift: Lift, velocity: F64, decided: Outcome) -> Lift {
  setback = @fold()?.setback(lift.at) else 0.0
  going = Glide.let_go(@sheet(lift.corner), lift.at, velocity, decided, @options.turn_time, setback)
  Lift { ..lift, motion: :gliding(going) }
}

fn Options.decide(self, progress: F64, speed: F64) -> Outcome {
  if -speed > @speed_threshold { return :falls_back }
  if progress > @position_threshold or speed > @speed_threshold { :turns } else { :falls_back }
}
