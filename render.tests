import math { pi }
import ./fold { Roundness }
import ./plain
import ./row { Row }
import ./samples { finger_anywhere, noisy_pages, roll, side_by_side, solid }
import ./sheet { Corner, Point, Sheet }

type Small = Int where 1 <= it <= 40

// The pictures go facing, front, back and next.
fn pages_of(pictures: [Picture]) -> Pages {
  Pages { facing: pictures[0], front: pictures[1], back: pictures[2], next: pictures[3] }
}

// Paints a fold of those four pictures on a blank frame.
fn painted(pictures: [Picture], fold: Fold) -> List<u32> {
  var frame = List.filled(2 * fold.sheet.width * fold.sheet.height, u32(0))
  _ = paint_folded(edit frame, pages_of(pictures), fold, :unrelated)
  frame
}

fn agrees_with_plain(sheet: Sheet, finger: Point, roundness: Roundness) -> Bool {
  pictures = noisy_pages(sheet.width, sheet.height, 4)
  fold = Fold.find(sheet, sheet.within_reach(finger), roundness) else return true
  painted(pictures, fold) == plain.frame(pages_of(pictures), fold)
}

test "any fold is painted as the plain renderer paints it" (
  width: Small,
  height: Small,
  corner: Corner,
  x: u8,
  y: u8,
  roundness: Roundness,
) {
  sheet = Sheet { width, height, corner }
  expect agrees_with_plain(sheet, finger_anywhere(sheet, x, y), roundness)
}

test "a page of several tiles and bands is painted as the plain renderer paints it" {
  sheet = Sheet { width: 70, height: 45, corner: each(Corner.all) }
  finger = Point { x: each(0.0, 31.3, 70.0, 101.7, 139.99, 140.0), y: each(0.0, 17.4, 44.0, 90.0) }
  expect agrees_with_plain(sheet, finger, 0.25)
}

// Paints each fold over the last, starting from a book at rest, and compares pixels and areas.
fn drag_agrees_with_plain(sheet: Sheet, fingers: [Point], roundness: Roundness) -> Bool {
  pictures = noisy_pages(sheet.width, sheet.height, 4)
  pages = pages_of(pictures)
  var before: Before = :at_rest
  var frame = if sheet.corner.is_right {
    side_by_side(pages.facing, pages.front)
  } else {
    side_by_side(pages.front, pages.facing)
  }

  for finger in fingers {
    fold = Fold.find(sheet, sheet.within_reach(finger), roundness) else continue
    if paint_folded(edit frame, pages, fold, before) != plain.changed_area(fold, before) {
      return false
    }

    if frame != plain.frame(pages, fold) { return false }
    before = :folded(fold)
  }

  true
}

type Medium = Int where 1 <= it <= 120

test "any drag is painted, and its areas found, as the plain renderer does it" (
  width: Medium,
  height: Medium,
  corner: Corner,
  moves: [(u8, u8); 3],
  roundness: Roundness,
) {
  sheet = Sheet { width, height, corner }
  fingers = moves.map(((x, y)) => finger_anywhere(sheet, x, y))
  expect drag_agrees_with_plain(sheet, fingers, roundness)
}

// Past 256 pixels, a position has more bits than an F32, so how it's rounded shows.
test "a drag across a page hundreds of pixels wide is painted as the plain renderer paints it" {
  sheet = Sheet { width: 331, height: 290, corner: each(Corner.all) }
  home = sheet.home()
  fingers = [(9.3, 14.1), (61.7, 60.2), (250.4, 90.9), (470.1, 33.3), (655.5, 0.0)].map(
    ((x, y)) => { Point { x: (home.x - x).abs(), y: (home.y - y).abs() } }
  )

  expect drag_agrees_with_plain(sheet, fingers, 0.2)
}

test "a page far lower than its shadows are wide is painted as the plain renderer paints it" {
  sheet = Sheet { width: 400, height: each(1, 4, 9), corner: each(Corner.all) }
  home = sheet.home()
  fingers = [(390.0, 0.0), (420.3, 2.2), (500.0, 160.7)].map(((x, y)) => {
    Point { x: (home.x - x).abs(), y: if sheet.corner.is_bottom { home.y - y } else { y } }
  })

  expect drag_agrees_with_plain(sheet, fingers, 0.25)
}

// Lighting leaves alpha alone, so a slope of alpha tells which part of a picture a pixel shows.
fn sloped(lowest: Int, runs_down: Bool) -> Picture {
  alphas = List.filled_by(60 * 60, i => lowest + 2 * (if runs_down { i / 60 } else { i % 60 }))
  Picture.new(60, 60, alphas.map(alpha => u32(alpha) << 24))
}

test "each point of the paper is painted where rolling it around the cylinder takes it" {
  sheet = Sheet { width: 60, height: 60, corner: each(Corner.all) }
  runs_down = each(false, true)
  (front, back) = (sloped(10, runs_down), sloped(130, runs_down))
  other = solid(60, 60, 0)
  finger = Point { x: each(50.0, 70.0), y: sheet.home().y + each(-25.0, 0.0, 25.0) }
  fold = try Fold.find(sheet, sheet.within_reach(finger), 0.15)
  frame = painted([other, front, back, other], fold)

  var backs = 0
  for y in 2..58 {
    for x in 2..58 {
      rolled = roll(fold, Point { x: F64(sheet.left_edge() + x) + 0.5, y: F64(y) + 0.5 })
      row = rolled.seen_at.y.floor().to_int(0, 59) else continue
      alpha = Int(frame[row * 120 + try rolled.seen_at.x.floor().to_int()] >> 24)

      // Paper that's nearly edge on is too squeezed to be found in a pixel.
      if rolled.angle > 0.75 * pi {
        expect (alpha - (130 + 2 * (if runs_down { y } else { 59 - x }))).abs() <= 2
        backs += 1
      } else if rolled.angle < 0.25 * pi and not is_under_back(fold, rolled.seen_at, rolled.angle) {
        expect (alpha - (10 + 2 * (if runs_down { y } else { x }))).abs() <= 2
      }
    }
  }

  expect backs > 100
}

// Whether the sheet reaches, or nearly reaches, the place above a point of its own front.
fn is_under_back(fold: Fold, point: Point, angle: F64) -> Bool {
  (nx, ny) = (F64(fold.normal_x) / 65_536.0, F64(fold.normal_y) / 65_536.0)
  depth = nx * (point.x - 60.0) + ny * point.y - F64(fold.offset) / 65_536.0
  onward = F64(fold.radius) / 65_536.0 * (pi - angle) - min(depth, 0.0) - depth
  -3.0 < point.x + nx * onward - F64(fold.sheet.left_edge()) < 63.0
    and -3.0 < point.y + ny * onward < 63.0
}

test "shadows fall on both sides of the lifted paper, and fade with distance" {
  sheet = Sheet { width: 100, height: 10, corner: :bottom_right }
  fold = try Fold.find(sheet, Point { x: 120.0, y: 10.0 }, 0.1)
  frame = painted(List.filled(4, solid(100, 10, 0xffff_ffff)), fold)

  // The flap starts at 120, and the roll ends near 154.
  light = frame[1000..1200].map(pixel => pixel & 255)
  expect light[105] == 255 and light[119] < 180 and light[..120].reversed().is_sorted()
  expect light[130] == 255 and light[152] < 200
  expect light[155] < 140 and light[175] == 255 and light[155..].is_sorted()
  expect frame.all(pixel => pixel >> 24 == 255)
}

// Lighting leaves alpha alone, so here a pixel that has lost no light is as bright as it is opaque.
// A clear black sheet has no light to lose, so it shows whether a shadow falls under the crease.
test "at a roundness of 0, no shadow darkens any pixel, and only the crease is shaded" (
  width: Medium,
  height: Small,
  corner: Corner,
  x: u8,
  y: u8,
) {
  sheet = Sheet { width, height, corner }
  fold = Fold.find(sheet, sheet.within_reach(finger_anywhere(sheet, x, y)), 0.0) else return
  white = solid(width, height, 0xffff_ffff)
  is_clear = each(false, true)
  paper = if is_clear { solid(width, height, 0) } else { white }
  for i, pixel in painted([white, paper, paper, white], fold) {
    is_in_crease = Row.of(fold, i / (2 * width)).curled.has(i % (2 * width))
    if is_clear or not is_in_crease { expect pixel == (pixel >> 24) * 0x0101_0101 }
  }
}

test "the crease is shaded even at a roundness of 0" {
  sheet = Sheet { width: 16, height: 16, corner: :bottom_right }
  fold = try Fold.find(sheet, Point { x: 8.0, y: 12.0 }, 0.0)
  frame = painted(List.filled(4, solid(16, 16, 0xffff_ffff)), fold)
  expect frame.any(pixel => pixel & 255 < 220)
}
