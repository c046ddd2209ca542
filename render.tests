import ./fold { Roundness }
import ./plain
import ./samples { noisy_pages }
import ./sheet { Corner, Point, Sheet }

type Small = Int where 1 <= it <= 40

fn agrees_with_plain(sheet: Sheet, finger: Point, roundness: Roundness) -> Bool {
  pictures = noisy_pages(sheet.width, sheet.height, 4)
  pages = Pages { facing: pictures[0], front: pictures[1], back: pictures[2], next: pictures[3] }
  fold = Fold.find(sheet, sheet.within_reach(finger), roundness) else return true
  var frame = List.filled(2 * sheet.width * sheet.height, u32(0))
  paint_folded(edit frame, pages, fold)
  frame == plain.frame(pages, fold)
}

test "any fold is painted as the plain renderer paints it" (
  width: Small,
  height: Small,
  corner: Corner,
  x: u8,
  y: u8,
  roundness: Roundness,
) {
  // The finger ranges over the book, and half a page beyond it.
  finger = Point { x: (F64(x) / 85.0 - 0.5) * F64(width), y: (F64(y) / 128.0 - 0.5) * F64(height) }
  expect agrees_with_plain(Sheet { width, height, corner }, finger, roundness)
}

test "so are folds of a page that's several blocks wide, and more than one band high" {
  sheet = Sheet { width: 70, height: 45, corner: each(Corner.all) }
  finger = Point { x: each(0.0, 31.3, 70.0, 101.7, 139.99, 140.0), y: each(0.0, 17.4, 44.0, 90.0) }
  expect agrees_with_plain(sheet, finger, 0.25)
}
