// The sheet that's being turned, and where its corner can go.

import ./picture { Side }

// A place in the frame, in pixels. (0, 0) is the top left corner of the left page.
pub data Point { x: F64, y: F64 }

internal fn Point.distance_to(self, other: Point) -> F64 { (@x - other.x).hypot(@y - other.y) }

// The outer corners of the open book. One on the right turns forward, and one on the left back.
pub table Corner | is_right: Bool | is_bottom: Bool {
  top_left       | false          | false
  top_right      | true           | false
  bottom_left    | false          | true
  bottom_right   | true           | true
}

// A page of the given size, picked up by one corner. The spine is at x == width.
pub data Sheet { width: Side, height: Side, corner: Corner }

// The left edge of the turning page, before it's lifted.
internal fn Sheet.left_edge(self) -> Int {
  if @corner.is_right { @width } else { 0 }
}

// Where the corner lies before the turn.
pub fn Sheet.home(self) -> Point {
  Point {
    x: if @corner.is_right { F64(2 * @width) } else { 0.0 },
    y: if @corner.is_bottom { F64(@height) } else { 0.0 },
  }
}

// Where the corner lies after the turn.
pub fn Sheet.landing(self) -> Point { Point { ..@home(), x: F64(2 * @width) - @home().x } }

// Whether a point is below the book, for a bottom corner, or above it, for a top one. Paper can
// only get there by folding from its other corner, which uncovers much of the next page at once.
pub fn Sheet.is_past_edge(self, point: Point) -> Bool {
  if @corner.is_bottom { point.y > F64(@height) } else { point.y < 0.0 }
}

fn Sheet.stop_at_edge(self, point: Point) -> Point {
  if @is_past_edge(point) { Point { ..point, y: @home().y } } else { point }
}

// Returns the place nearest to `finger` that the corner can reach. It stops at its own edge of the
// book. Paper doesn't stretch, so the corner is also never farther from either end of the spine
// than it was when it lay flat.
pub fn Sheet.within_reach(self, finger: Point) -> Point {
  claim not @is_past_edge(result)

  top = @tether(0)
  bottom = @tether(@height)
  for (first, second) in [(top, bottom), (bottom, top)] {
    pulled = first.pull(@stop_at_edge(finger))

    // Rounding can leave a taut corner a hair past the edge.
    if second.allows(pulled) { return @stop_at_edge(pulled) }
  }

  // Both tethers are taut, which they only are where the page lies flat.
  if (finger.x > F64(@width)) == @corner.is_right { @home() } else { @landing() }
}

// The paper between the corner and one point of the spine.
type Tether { anchor: Point, length: F64 }

fn Sheet.tether(self, y: Int) -> Tether {
  anchor = Point { x: F64(@width), y: F64(y) }
  Tether { anchor, length: anchor.distance_to(@home()) }
}

fn Tether.allows(self, point: Point) -> Bool { @anchor.distance_to(point) <= @length }

fn Tether.pull(self, point: Point) -> Point {
  if @allows(point) { return point }

  // This goes by the angle, since the distance to a finite point can still overflow.
  angle = (point.y - @anchor.y).atan2(point.x - @anchor.x)
  Point { x: @anchor.x + @length * angle.cos(), y: @anchor.y + @length * angle.sin() }
}
