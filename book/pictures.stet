// Gives a page a new picture, and notes where the frame still shows the old one.

part of pagecurl

// Gives the page at `index`, which counts from 0, a new picture. The next `draw` shows it.
pub fn Book.set_picture(edit self, index: Int, take picture: Picture) fails PictureRefusal {
  spec before = old self
  spec given = old picture

  claim if index < 0 or index >= before.pages.size {
    fails :no_such_page
  } else if given.width != before.pages[0].width or given.height != before.pages[0].height {
    fails :wrong_size
  } else {
    succeeds and identical(@pages[index], given)
  }

  claim if fails { identical(self, before) }

  // No other page changes.
  claim @pages.size == before.pages.size and every other in 0..@pages.size {
    other == index or identical(@pages[other], before.pages[other])
  }

  // The paper doesn't move, and the place isn't lost.
  claim @spread == before.spread and identical(@lift, before.lift) and @looks_like(before)

  // An open page costs its half of the frame, and one that no curl shows costs nothing.
  claim @drawn == before.drawn
  claim if succeeds and before.is_drawn() {
    if index == 2 * @spread {
      @outdated is some(area) and @is_columns(area, 0, @page_width.round_up(4))
    } else if index == 2 * @spread + 1 {
      @outdated is some(area) and @is_columns(area, @page_width.round_down(4), 2 * @page_width)
    } else if not @is_turning_to(index) {
      @outdated is none
    }
  }

  claim never panics

  if not (0 <= index < @pages.size) { fail :no_such_page }
  if picture.width != @page_width or picture.height != @page_height { fail :wrong_size }
  @outdated = change.join(@outdated, @area_showing(index))
  @pages[index] = picture
}

// Where a page may be seen in the frame. That goes by what was last drawn, since the next `draw`
// reads the new picture for whatever has moved since.
fn Book.area_showing(self, index: Size) -> Area? {
  scene = try @drawn
  if index / 2 == scene.spread {
    return change.half(@page_width, @page_height, index % 2 == 1)
  }

  // A curl also shows the two pages that it's turning to.
  folded = try scene.fold
  curl = Curl.of(scene.spread, folded.sheet.corner)
  if index == curl.back { return change.area_of(folded, :folded(folded)) }
  if index == curl.next { change.uncovered_by(folded) } else { none }
}
