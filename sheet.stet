// The sheet that's being turned, and where its corner can go.

import ./picture { Picture, Side, max_side }

// A place in the frame, in pixels. (0, 0) is the top left corner of the left page.
pub data Point { x: F64, y: F64 }

internal fn Point.distance_to(self, other: Point) -> F64 {
  (across, down) = (@x - other.x, @y - other.y)
  (across * across + down * down).sqrt()
}

// The outer corners of the open book. One on the right turns forward, and one on the left back.
pub table Corner | is_right: Bool | is_bottom: Bool {
  top_left       | false          | false
  top_right      | true           | false
  bottom_left    | false          | true
  bottom_right   | true           | true
}

// A page of the given size, picked up by one corner. The spine is at x == width.
pub data Sheet { width: Side, height: Side, corner: Corner }

internal spec fn Sheet.fits(self, page: Picture) -> Bool {
  page.width == @width and page.height == @height
}

// The left edge of the turning page, before it's lifted.
internal fn Sheet.left_edge(self) -> Int {
  if @corner.is_right { @width } else { 0 }
}

// Where the corner lies before the turn.
pub fn Sheet.home(self) -> Point {
  Point {
    x: if @corner.is_right { F64(2 * @width) } else { 0.0 },
    y: if @corner.is_bottom { F64(@height) } else { 0.0 },
  }
}

// Where the corner lies after the turn.
pub fn Sheet.landing(self) -> Point { Point { ..@home(), x: F64(2 * @width) - @home().x } }

// Whether a point is below the book, for a bottom corner, or above it, for a top one. Paper can
// only get there by folding from its other corner, which uncovers much of the next page at once.
pub fn Sheet.is_past_edge(self, point: Point) -> Bool {
  if @corner.is_bottom { point.y > F64(@height) } else { point.y < 0.0 }
}

fn Sheet.stop_at_edge(self, point: Point) -> Point {
  Point {
    ..point,
    y: if @corner.is_bottom { min(point.y, F64(@height)) } else { max(point.y, 0.0) },
  }
}

// Whether a point is over the book, and at most a page's width in from the corner's edge. All that
// the corner can reach is.
pub fn Sheet.is_in_bounds(self, point: Point) -> Bool {
  (top, bottom) = if @corner.is_bottom { (@height - @width, @height) } else { (0, @width) }
  0.0 <= point.x <= F64(2 * @width) and F64(top) <= point.y <= F64(bottom)
}

// Whether the corner can be brought to a point, with a hair of slack left in the paper.
pub spec fn Sheet.can_reach(self, point: Point) -> Bool {
  (across, down) = (point.x - F64(@width), point.y - @home().y)
  @is_in_bounds(point) and across * across + down * down <= F64(@width) * F64(@width) - 0.001
}

// Returns the place nearest to `finger` that the corner can reach. It stops at its own edge of the
// book. Paper doesn't stretch, so it also stays within a page's width of where that edge meets the
// spine. On this side of the edge, that leaves slack to every other point of the spine.
pub fn Sheet.within_reach(self, finger: Point) -> Point {
  claim @is_in_bounds(result) and not @is_past_edge(result)
  claim if @can_reach(finger) { result.x == finger.x and result.y == finger.y }
  claim if finger.x <= F64(@width) { finger.x <= result.x <= F64(@width) }
  claim if finger.x >= F64(@width) { F64(@width) <= result.x <= finger.x }

  wanted = @stop_at_edge(finger)
  anchor = Point { ..@home(), x: F64(@width) }
  reach = F64(@width)
  prove if @can_reach(finger) { wanted.x == finger.x and wanted.y == finger.y }
  prove if @can_reach(finger) { wanted.distance_to(anchor) <= reach } by { cases @corner.is_bottom }
  nearest = if wanted.distance_to(anchor) <= reach {
    wanted
  } else {
    // This goes by the angle, since the distance to a finite point can still overflow.
    angle = (wanted.y - anchor.y).atan2(wanted.x - anchor.x)
    Point { x: anchor.x + reach * angle.cos(), y: anchor.y + reach * angle.sin() }
  }

  // The sine of pi isn't quite 0, and nor is the cosine of half that. They can leave the corner a
  // hair past the edge, or past the spine.
  edge = if @corner.is_bottom { @height } else { 0 }
  Point {
    x: on_the_way(nearest.x, @width, wanted.x, @width),
    y: on_the_way(nearest.y, edge, wanted.y, @width),
  }
}

// Keeps a coordinate between `from` and `to`, and within `reach` of `from`.
fn on_the_way(coordinate: F64, from: Int, to: F64, reach: Side) -> F64 {
  require 0 <= from <= max_side

  claim F64(from - reach) <= result <= F64(from + reach)
  claim result == F64(from) or F64(from) < result <= to or to <= result < F64(from)
  claim if coordinate == to and F64(from - reach) <= to <= F64(from + reach) { result == to }

  if coordinate > F64(from) and to > F64(from) {
    min(min(coordinate, to), F64(from + reach))
  } else if coordinate < F64(from) and to < F64(from) {
    max(max(coordinate, to), F64(from - reach))
  } else {
    F64(from)
  }
}
