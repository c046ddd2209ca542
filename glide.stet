// Carries a corner that was let go, or sent by a click, to where it comes to rest.

import math { pi }
import ./sheet { Point, Sheet }

pub type Outcome = turns | falls_back
pub type TurnTime = Duration where it >= 0s

// How far across the book a peek takes its corner.
pub type PeekShare = F64 where 0.0 < it <= 0.5

// What set a corner gliding.
pub type Cause = let_go(Outcome) | turn | peek(PeekShare)

pub type Glide {
  pub readonly cause: Cause,
  pub readonly time_left: Duration,
  duration: Duration,
  start: Point,
  start_setback: F64,
  // The speed at the start, as a multiple of the average.
  launch: F64,
}
  claim 0s <= @time_left <= @duration
  claim if @cause is :let_go(:turns) { @start_setback == 0.0 }

// The glide of a page that's let go or put back. `velocity` is in pixels a second to the right, and
// `turn_time` is for crossing the whole book.
pub fn Glide.let_go(
  sheet: Sheet,
  start: Point,
  velocity: F64,
  outcome: Outcome,
  turn_time: TurnTime,
  setback: F64 = 0.0,
) -> Glide {
  claim result.cause == :let_go(outcome) and result.time_left <= turn_time

  end = goal(sheet, outcome)
  distance = start.distance_to(end)

  // As with anything that falls, four times as far takes twice as long.
  thousandths = (1000.0 * (distance / F64(2 * sheet.width)).sqrt()).to_int_clamped(0, 1000)
  duration = turn_time / 1000 * thousandths

  // The page keeps the hand's speed, up to 3 times the average. Any faster, and it would overshoot.
  toward_end = if end.x > start.x { velocity } else { -velocity }
  launch = (toward_end * duration.float_seconds() / max(distance, 1.0)).clamp(0.0, 3.0)

  // A taut page's corner trails the finger. If it caught up on the way home, the page would open
  // farther, so it keeps its setback.
  start_setback = if outcome is :falls_back { setback } else { 0.0 }
  Glide { cause: :let_go(outcome), time_left: duration, duration, start, start_setback, launch }
}

// A glide that sets off from a standstill and takes `time`, however far it has to go.
pub fn Glide.timed(cause: Cause, start: Point, setback: F64, time: Duration) -> Glide {
  proved require cause is not :let_go(_)

  duration = max(time, 0s)
  Glide { cause, time_left: duration, duration, start, start_setback: setback, launch: 0.0 }
}

pub fn Glide.outcome(self) -> Outcome? {
  match @cause {
    :let_go(decided) => decided
    :turn => :turns
    :peek(_) => none
  }
}

// Whether it takes the page where `wanted` would, in `time` or less.
pub fn Glide.arrives_within(self, wanted: Cause, time: Duration) -> Bool {
  has_that_goal = if wanted is :turn { @outcome() == :turns } else { @cause == wanted }
  has_that_goal and @time_left <= time
}

// Where the corner stops.
pub fn Glide.end(self, sheet: Sheet) -> Point {
  match @cause {
    :let_go(decided) => goal(sheet, decided)
    :turn => sheet.landing()
    :peek(share) => peek_goal(sheet, share)
  }
}

// Returns the glide as it is `elapsed` later, or none if it's over by then.
pub fn Glide.after(self, elapsed: Duration) -> Glide? {
  require elapsed >= 0s

  if elapsed >= @time_left { return none }
  Glide { ..self, time_left: @time_left - elapsed }
}

pub fn Glide.corner_at(self, sheet: Sheet) -> Point {
  require @time_left > 0s

  end = @end(sheet)
  way = @share_of_way()

  // The corner swings toward the middle of the page on its way, as it does in a hand. A peek
  // goes straight, since its goal is in from the edge already.
  swing = if @cause is :peek(_) { 0.0 } else { 0.1 * (end.x - @start.x).abs() * (pi * way).sin() }
  sheet.within_reach(Point {
    x: @start.x + (end.x - @start.x) * way,
    y: @start.y + (end.y - @start.y) * way + (if sheet.corner.is_bottom { -swing } else { swing }),
  })
}

// How far the paper trails the corner, as `Fold.find` takes it. After a click it catches up on the
// way, so that it jumps at neither end.
pub fn Glide.setback(self) -> F64 {
  if @cause is :let_go(_) or @time_left == @duration { return @start_setback }
  @start_setback * (1.0 - @share_of_way())
}

fn Glide.share_of_way(self) -> F64 {
  left = @time_left.float_seconds() / @duration.float_seconds()
  done = 1.0 - left

  // This cubic sets off at the launch speed, and comes to a stop.
  @launch * done * left * left + done * done * (3.0 - 2.0 * done)
}

fn goal(sheet: Sheet, outcome: Outcome) -> Point {
  match outcome {
    :turns => sheet.landing()
    :falls_back => sheet.home()
  }
}

fn peek_goal(sheet: Sheet, share: PeekShare) -> Point {
  claim if sheet.corner.is_right {
    result.x >= F64(sheet.width)
  } else {
    result.x <= F64(sheet.width)
  }

  prove 0.0 <= 2.0 * share <= 1.0
  across = 2.0 * share * F64(sheet.width)
  prove 0.0 <= across <= F64(sheet.width)
  prove F64(2 * sheet.width) - across >= F64(2 * sheet.width) - F64(sheet.width)
  inward = across / 4.0
  home = sheet.home()
  Point {
    x: if sheet.corner.is_right { home.x - across } else { across },
    y: if sheet.corner.is_bottom { home.y - inward } else { inward },
  }
}
