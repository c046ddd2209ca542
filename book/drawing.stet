// Keeps the frame up to date, and says which area of it changed.

part of pagecurl

// The open book, as rows of pixels from the top. The spine is in the middle.
pub data Frame { width: Int, height: Int, pixels: [u32] }

// All that decides what a frame looks like, but for the pictures.
type Scene { spread: Size, fold: Fold? }

fn Book.scene(self) -> Scene { Scene { spread: @spread, fold: @fold() } }

// Lends the frame, as the last `draw` left it.
pub fn Book.frame(self) -> Frame {
  Frame { width: 2 * @page_width, height: @page_height, pixels: @pixels }
}

// Brings the frame up to date. Returns an area that holds every pixel that changed, or none if
// there was nothing to paint. The first call returns the whole frame.
pub fn Book.draw(edit self) -> Area? {
  claim if @is_at_rest() {
    render.shows(@frame().pixels, @pages[2 * @spread], @pages[2 * @spread + 1])
  }

  claim @spread == old @spread and identical(@lift, old @lift)
  claim render.differ_only_in(@frame().pixels, (old self).frame().pixels, @frame().width, result)
  claim change.is_in(result, @sheet(:top_left))

  // If the paper hasn't moved, only new pictures are painted, and only once.
  claim if (old self).drawn == @scene() { result == old @outdated }
  claim @is_drawn()

  claim never panics

  replaced = @draw_new_pictures()
  change.join(replaced, @draw_moves())
}

// Puts the new pictures in the scene that was last drawn.
fn Book.draw_new_pictures(edit self) -> Area? {
  claim identical(self, Book { ..old self, pixels: @pixels, outdated: none })
  claim result == old @outdated
  claim render.differ_only_in(@pixels, old @pixels, 2 * @page_width, result)
  claim never panics

  area = try @outdated
  scene = try @drawn
  spec left = @pages[2 * scene.spread]
  spec right = @pages[2 * scene.spread + 1]
  if scene.fold is some(folded) {
    pages = turning_pages(@pages, scene.spread, folded.sheet.corner)
    render.repaint_folded(edit @pixels, pages, folded, area)
    proof render.repainting_changes_its_area(@pixels, old @pixels, left, right, pages, folded, area)
  } else {
    render.paint_at_rest(edit @pixels, @pages[2 * scene.spread], @pages[2 * scene.spread + 1])
    proof render.resting_changes_its_area(@pixels, old @pixels, left, right, area)
  }

  @outdated = none
  area
}

// Takes the frame from the scene that was last drawn to the present one.
fn Book.draw_moves(edit self) -> Area? {
  proved require @outdated is none

  claim identical(self, Book { ..old self, pixels: @pixels, drawn: @scene() })
  claim if (old self).drawn == @scene() { result is none }
  claim render.differ_only_in(@pixels, old @pixels, 2 * @page_width, result)
  claim change.is_in(result, @sheet(:top_left))
  claim never panics

  scene = @scene()
  if @drawn == scene { return none }

  before = relate(@drawn, scene)
  spec left = @pages[2 * @spread]
  spec right = @pages[2 * @spread + 1]
  if scene.fold is some(folded) {
    @drawn = scene
    pages = turning_pages(@pages, @spread, folded.sheet.corner)
    changed = render.paint_folded(edit @pixels, pages, folded, before)
    proof render.folding_changes_its_area(
      @pixels,
      old @pixels,
      left,
      right,
      pages,
      folded,
      before,
      changed,
    )
    return changed
  }

  render.paint_at_rest(edit @pixels, @pages[2 * @spread], @pages[2 * @spread + 1])
  proof render.resting_changes_its_area(@pixels, old @pixels, left, right, none)
  @drawn = scene
  if before is :folded(earlier) {
    // Outside the old fold, the frame showed these two pages already.
    proof render.shutting_changes_its_area(@pixels, old @pixels, left, right, earlier)
    return change.area_of(earlier, :at_rest)
  }

  Area { x: 0, y: 0, width: 2 * @page_width, height: @page_height }
}

fn relate(drawn: Scene?, scene: Scene) -> Before {
  earlier = drawn else return :unrelated
  if earlier.spread != scene.spread { return :unrelated }
  folded = earlier.fold else return :at_rest
  if scene.fold is some(next) and next.sheet != folded.sheet { :unrelated } else { :folded(folded) }
}

// The indexes of the four pictures that a curl shows, named as in `Pages`.
type Curl { facing: Int, front: Int, back: Int, next: Int }

fn Curl.of(spread: Size, corner: Corner) -> Curl {
  (own_side, other_side) = if corner.is_right { (1, 0) } else { (0, 1) }
  onward = next_spread(spread, corner)
  Curl {
    facing: 2 * spread + other_side,
    front: 2 * spread + own_side,
    back: 2 * onward + other_side,
    next: 2 * onward + own_side,
  }
}

fn turning_pages(pages: [Picture], spread: Size, corner: Corner) -> Pages {
  Curl { facing, front, back, next } = Curl.of(spread, corner)
  Pages { facing: pages[facing], front: pages[front], back: pages[back], next: pages[next] }
}
