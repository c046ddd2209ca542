// Says when a turning page is landing, and where that leaves the book.

part of pagecurl

// Past this progress a turning page looks down, so a hand or a click is after the next one.
const landing_progress = 0.9

// The corner of a page that's landing, which is one that's turning and looks down, or has no time
// left to go.
fn Book.landing_corner(self) -> Corner? {
  is_nearly_over = @progress() > landing_progress or @glide()?.time_left == 0s
  if @outcome() == :turns and is_nearly_over { @lift?.corner } else { none }
}

// The spread that turning a page by that corner leads to.
fn next_spread(spread: Size, corner: Corner) -> Int {
  if corner.is_right { spread + 1 } else { spread - 1 }
}

// Lands the page of the corner `landing`, if one is given, and then puts `lift` in the air. If that
// would have no page to turn, it does neither, and returns false.
fn Book.land_and_lift(edit self, landing: Corner?, lift: Lift) -> Bool {
  proved require if landing is some(corner) { @can_turn(corner) }
  proved require @sheet(lift.corner).is_in_bounds(lift.at)
  proved require not @sheet(lift.corner).is_past_edge(lift.at)
  proved require if lift.motion is :gliding(going) { going.cause is not :let_go(_) }

  spread = if landing is some(corner) { next_spread(@spread, corner) } else { @spread }
  if not has_sheet(@pages.size, spread, lift.corner) { return false }
  @lift = lift
  @spread = spread
  true
}
