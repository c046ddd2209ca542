// The sheet that's being turned, and where its corner can go.

import ./picture { Side }

// A place in the frame, in pixels. (0, 0) is the top left corner of the left page.
pub data Point { x: F64, y: F64 }

internal fn Point.distance_to(self, other: Point) -> F64 { (@x - other.x).hypot(@y - other.y) }

// The outer corners of the open book. One on the right turns forward, and one on the left back.
pub table Corner | is_right: Bool | is_bottom: Bool {
  top_left       | false          | false
  top_right      | true           | false
  bottom_left    | false          | true
  bottom_right   | true           | true
}

// A page of the given size, picked up by one corner. The spine is at x == width.
pub data Sheet { width: Side, height: Side, corner: Corner }

// The left edge of the turning page, before it's lifted.
internal fn Sheet.left_edge(self) -> Int {
  if @corner.is_right { @width } else { 0 }
}

// Where the corner lies before the turn.
pub fn Sheet.home(self) -> Point {
  Point {
    x: if @corner.is_right { F64(2 * @width) } else { 0.0 },
    y: if @corner.is_bottom { F64(@height) } else { 0.0 },
  }
}

// Where the corner lies after the turn.
pub fn Sheet.landing(self) -> Point { Point { ..@home(), x: F64(2 * @width) - @home().x } }

// Whether a point is below the book, for a bottom corner, or above it, for a top one. Paper can
// only get there by folding from its other corner, which uncovers much of the next page at once.
pub fn Sheet.is_past_edge(self, point: Point) -> Bool {
  if @corner.is_bottom { point.y > F64(@height) } else { point.y < 0.0 }
}

fn Sheet.stop_at_edge(self, point: Point) -> Point {
  Point {
    ..point,
    y: if @corner.is_bottom { min(point.y, F64(@height)) } else { max(point.y, 0.0) },
  }
}

// Returns the place nearest to `finger` that the corner can reach. It stops at its own edge of the
// book. Paper doesn't stretch, so it also stays within a page's width of where that edge meets the
// spine. On this side of the edge, that leaves slack to every other point of the spine.
pub fn Sheet.within_reach(self, finger: Point) -> Point {
  claim not @is_past_edge(result)

  wanted = @stop_at_edge(finger)
  anchor = Point { ..@home(), x: F64(@width) }
  reach = F64(@width)
  if anchor.distance_to(wanted) <= reach { return wanted }

  // This goes by the angle, since the distance to a finite point can still overflow.
  angle = (wanted.y - anchor.y).atan2(wanted.x - anchor.x)

  // The sine of pi isn't quite 0, which can leave the corner a hair past the edge.
  @stop_at_edge(Point { x: anchor.x + reach * angle.cos(), y: anchor.y + reach * angle.sin() })
}
