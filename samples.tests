// Pictures and fingers for the tests, and a model of how paper rolls.

import math { pi }
import random
import ./fold { Fold }
import ./picture { Picture }
import ./sheet { Point, Sheet }

// Every pixel is unlike its neighbors, so a slip of one pixel shows.
pub fn noise(width: Int, height: Int, seed: Int) -> Picture {
  var rng = random.new(seed)
  Picture.new(width, height, List.filled_by(width * height, _ => u32(rng.below(1 << 32))))
}

pub fn noisy_pages(width: Int, height: Int, count: Int) -> List<Picture> {
  List.filled_by(count, seed => noise(width, height, seed))
}

pub fn solid(width: Int, height: Int, pixel: u32) -> Picture {
  Picture.new(width, height, List.filled(width * height, pixel))
}

pub fn side_by_side(left: Picture, right: Picture) -> List<u32> {
  var pixels = List<u32>()
  for y in 0..left.height {
    for page in [left, right] {
      for x in 0..page.width { pixels.push(page.pixels[y * page.width + x]) }
    }
  }

  pixels
}

// Makes a finger of two generated bytes, anywhere over the book or half a page beyond it. That's
// three page widths, so 85 steps to each, and two page heights, so 128 to each.
pub fn finger_anywhere(sheet: Sheet, x: u8, y: u8) -> Point {
  Point {
    x: (F64(x) / 85.0 - 0.5) * F64(sheet.width),
    y: (F64(y) / 128.0 - 0.5) * F64(sheet.height),
  }
}

// Makes a finger of two generated bytes, anywhere that the corner can reach or a little beyond. At
// 240 it's two page widths across, or one in from the corner's edge. It starts from the corner's
// home, or if it's `from_landing`, from where the corner lands.
pub fn finger_in_reach(sheet: Sheet, across: u8, inward: u8, from_landing: Bool = false) -> Point {
  start = if from_landing { sheet.landing() } else { sheet.home() }
  (x, y) = (F64(across * sheet.width) / 120.0, F64(inward * sheet.width) / 240.0)
  Point {
    x: if start.x > 0.0 { start.x - x } else { x },
    y: if sheet.corner.is_bottom { start.y - y } else { y },
  }
}

// Where a point of the page is seen from above, worked out by rolling it around the cylinder.
pub data Rolled { seen_at: Point, angle: F64 }

pub fn roll(fold: Fold, point: Point) -> Rolled {
  (nx, ny) = (F64(fold.normal_x) / 65_536.0, F64(fold.normal_y) / 65_536.0)
  radius = F64(fold.radius) / 65_536.0
  along = nx * (point.x - F64(fold.sheet.width)) + ny * point.y - F64(fold.offset) / 65_536.0
  if along <= 0.0 { return Rolled { seen_at: point, angle: 0.0 } }

  angle = min(along / radius, pi)
  moved = along - (radius * angle.sin() - (along - angle * radius))
  Rolled { seen_at: Point { x: point.x - nx * moved, y: point.y - ny * moved }, angle }
}
