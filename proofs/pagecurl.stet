// The terms that the claims on a book are written in. Several say again what the code works out, on
// purpose: if the code shared them, one slip would change both.

part of pagecurl

// Whether that share of the book's width is between a corner's home and `x`, but for rounding.
spec fn Book.is_share_across(self, share: F64, corner: Corner, x: F64) -> Bool {
  width = F64(2 * @page_width)
  (share * width - (if corner.is_right { width - x } else { x })).abs() <= 1e-9
}

spec fn Book.is_past_spine(self, corner: Corner, x: F64) -> Bool {
  if corner.is_right { x < F64(@page_width) } else { x > F64(@page_width) }
}

spec fn Book.is_short_of_spine(self, corner: Corner, x: F64) -> Bool {
  if corner.is_right { x > F64(@page_width) } else { x < F64(@page_width) }
}

spec fn Book.is_landing(self) -> Bool {
  @outcome() == :turns and (@progress() > 0.9 or @ends_within(0s))
}

// The spread once the lifted page is down on the far side, if it `lands`, and else the present one.
spec fn Book.spread_if(self, lands: Bool) -> Int {
  if lands and @lift is some(lift) {
    @spread + (if lift.corner.is_right { 1 } else { -1 })
  } else {
    @spread
  }
}

// Where the book will come to rest if it's left alone.
spec fn Book.spread_in_the_end(self) -> Int { @spread_if(lands: @outcome() == :turns) }

spec fn Book.ends_within(self, time: Duration) -> Bool {
  @glide() is some(going) and going.time_left <= time
}

// Whether a peek has yet to get to that share.
spec fn Book.is_on_its_way_to(self, share: F64) -> Bool {
  @glide()?.cause is some(:peek(goal)) and goal == share
}

// Why a turn, or a peek to a good share, would be refused.
spec fn Book.click_refusal(self, direction: Direction) -> ClickRefusal? {
  is_forward = direction is :forward
  if @held_corner() is not none {
    :corner_is_held
  } else if @lift is some(lift) and lift.corner.is_right != is_forward and not @is_landing() {
    :another_corner_is_lifted
  } else if @spread_if(lands: @is_landing()) == (if is_forward { @pages.size / 2 - 1 } else { 0 }) {
    :no_page_to_turn
  } else {
    none
  }
}

// Whether that side's page is setting off for `time`, by the corner that was lifted or else from
// its bottom corner's home.
spec fn Book.sets_off(self, before: Book, direction: Direction, time: Duration) -> Bool {
  lift = @lift else return false
  @spread == before.spread_if(lands: before.is_landing())
    and @glide()?.time_left == max(time, 0s)
    and lift.corner.is_right == (direction is :forward)
    and if before.is_at_rest() or before.is_landing() {
      lift.corner.is_bottom and lift.at == @sheet(lift.corner).home()
    } else {
      before.lift?.corner == lift.corner
    }
}

// Whether `draw` would paint the same scene for both.
spec fn Book.looks_like(self, other: Book) -> Bool {
  @spread == other.spread and @fold() == other.fold()
}

// Whether `draw` has nothing to paint.
spec fn Book.is_drawn(self) -> Bool { @drawn == @scene() and @outdated is none }

// Whether an area is all that the frame has of the columns from `start` up to `end`.
spec fn Book.is_columns(self, area: Area, start: Int, end: Int) -> Bool {
  area.x == start
    and area.x + area.width == min(end, 2 * @page_width)
    and area.y == 0
    and area.height == @page_height
}

// Whether a page is the back of the lifted one, or is under it.
spec fn Book.is_turning_to(self, index: Int) -> Bool {
  lift = @lift else return false
  if lift.corner.is_right { index - 2 * @spread is 2 | 3 } else { 2 * @spread - index is 1 | 2 }
}
