// Finds the cylinder that a dragged page rolls around.
//
// Seen from above, the cylinder's axis is a line across the page. A point's *depth* is its distance
// past that line, toward the lifted corner. Paper at a negative depth lies flat. The next pi *
// radius of it goes around the cylinder, and the rest lies face down on top, heading back the other
// way.

part proofs/fold

import math { pi }
import ./picture
import ./sheet { Point, Sheet }

// Lengths and directions are fixed-point numbers, in which this is 1.
pub const one = 1 << 16

// The cylinder's largest radius, in page widths.
pub type Roundness = F64 where 0.0 <= it <= 0.25

// The x or the y of a unit vector.
pub type Component = Int where -one <= it <= one

// The roll of the widest page, at the greatest `Roundness`.
pub const max_radius = picture.max_side / 4 * one

pub type Radius = Int where one / 64 <= it <= max_radius

pub type Fold {
  pub readonly sheet: Sheet,
  // The unit vector along which depth grows.
  pub readonly normal_x: Component,
  pub readonly normal_y: Component,
  // How far the axis is from the top of the spine.
  pub readonly offset: Int where 0 <= it <= 1 << 32,
  pub readonly radius: Radius,
  // False at a roundness of 0. The radius can't tell, since it's never quite 0.
  pub readonly casts_shadows: Bool,
}
  // No point of the spine is lifted, and the fold leans away from the facing page.
  claim every y in 0..=@sheet.height { @normal_y * y <= @offset }
  claim if @sheet.corner.is_right { @normal_x >= 0 } else { @normal_x <= 0 }
  claim @normal_x != 0 or @normal_y != 0
  claim @normal_x * @normal_x + @normal_y * @normal_y <= (one + 64) * (one + 64)
  // The page peels from the corner that's held, so no point of it is deeper than that corner.
  claim every x in @sheet.left_edge()..=@sheet.left_edge() + @sheet.width {
    every y in 0..=@sheet.height { @depth(x, y) <= @corner_depth() }
  }

// The depth of a point whose coordinates are whole pixels of the frame.
pub fn Fold.depth(self, x: Int, y: Int) -> Int {
  require 0 <= x <= 2 * @sheet.width, 0 <= y <= @sheet.height

  claim never panics
  claim -(3 << 31) <= result <= 1 << 31

  @normal_x * (x - @sheet.width) + @normal_y * y - @offset
}

spec fn Fold.corner_depth(self) -> Int {
  @depth(
    if @sheet.corner.is_right { 2 * @sheet.width } else { 0 },
    if @sheet.corner.is_bottom { @sheet.height } else { 0 },
  )
}

// Returns the fold that brings the corner to `held`, which is within its reach. Returns none if the
// corner has moved too little to see, or to have a direction. `setback` moves the axis toward the
// corner's home, by that share of the distance from there to `held`.
pub fn Fold.find(sheet: Sheet, held: Point, roundness: Roundness, setback: F64 = 0.0) -> Fold? {
  proved require sheet.is_in_bounds(held), not sheet.is_past_edge(held)

  claim if result is some(fold) { fold.sheet == sheet }
  claim if identical(held, sheet.home()) { result is none }

  home = sheet.home()
  pulled = home.distance_to(held)
  if pulled < 1.0 / 16.0 { return none }

  outward = fixed((home.x - held.x).abs() / pulled).to_int_clamped(0, one)
  normal_x = if sheet.corner.is_right { outward } else { -outward }
  edgeward = fixed((home.y - held.y).abs() / pulled).to_int_clamped(0, one)
  proof is_a_unit(home.x - held.x, home.y - held.y)
  normal_y = if sheet.corner.is_bottom { edgeward } else { -edgeward }

  // The roll grows as the page lifts and shrinks as it lands, so that neither end of a turn jumps.
  // Dividing by more than pi leaves enough paper to get the corner over the top.
  room = min(pulled, held.distance_to(sheet.landing())) / 4.0
  radius = fixed(min(room, roundness * F64(sheet.width))).to_int_clamped(one / 64, max_radius)

  // The axis stops at the spine. When the paper is that taut, the corner trails the finger.
  wanted = slack_offset(sheet, held, normal_x, normal_y, radius) + fixed(setback * pulled)
  offset = wanted.to_int_clamped(max(0, normal_y * sheet.height), 1 << 32)
  Fold { sheet, normal_x, normal_y, offset, radius, casts_shadows: roundness > 0.0 }
}

// How far the spine has set the axis back, as `find` takes it, if this is the fold for `held`. It's
// 0 unless the paper is taut.
pub fn Fold.setback(self, held: Point) -> F64 {
  stopped_by = F64(@offset) - slack_offset(@sheet, held, @normal_x, @normal_y, @radius)
  stopped_by / F64(one) / @sheet.home().distance_to(held)
}

// The offset that puts the corner right at `held`. A sharp crease would be halfway between there
// and its home. The roll uses up paper, so its axis is nearer the spine.
fn slack_offset(
  sheet: Sheet,
  held: Point,
  normal_x: Component,
  normal_y: Component,
  radius: Radius,
) -> F64 {
  home = sheet.home()
  crease = F64(normal_x) * ((home.x + held.x) / 2.0 - F64(sheet.width))
    + F64(normal_y) * (home.y + held.y) / 2.0
  (crease - F64(radius) * pi / 2.0).round()
}

fn fixed(number: F64) -> F64 { (number * F64(one)).round() }
