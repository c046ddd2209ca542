// Pictures for the tests, and a model of how paper rolls.

import math { pi }
import random
import ./fold { Fold }
import ./picture { Picture }
import ./sheet { Point }

// Every pixel is unlike its neighbors, so a slip of one pixel shows.
pub fn noise(width: Int, height: Int, seed: Int) -> Picture {
  var rng = random.new(seed)
  Picture.new(width, height, List.filled_by(width * height, _ => u32(rng.below(1 << 32))))
}

pub fn noisy_pages(width: Int, height: Int, count: Int) -> List<Picture> {
  List.filled_by(count, seed => noise(width, height, seed))
}

pub fn side_by_side(left: Picture, right: Picture) -> List<u32> {
  var pixels = List<u32>()
  for y in 0..left.height {
    for page in [left, right] {
      for x in 0..page.width { pixels.push(page.pixels[y * page.width + x]) }
    }
  }

  pixels
}

// Where a point of the page is seen from above, worked out by rolling it around the cylinder.
pub data Rolled { seen_at: Point, angle: F64 }

pub fn roll(fold: Fold, point: Point) -> Rolled {
  (nx, ny) = (F64(fold.normal_x) / 65_536.0, F64(fold.normal_y) / 65_536.0)
  radius = F64(fold.radius) / 65_536.0
  along = nx * (point.x - F64(fold.sheet.width)) + ny * point.y - F64(fold.offset) / 65_536.0
  if along <= 0.0 { return Rolled { seen_at: point, angle: 0.0 } }

  angle = min(along / radius, pi)
  moved = along - (radius * angle.sin() - (along - angle * radius))
  Rolled { seen_at: Point { x: point.x - nx * moved, y: point.y - ny * moved }, angle }
}
