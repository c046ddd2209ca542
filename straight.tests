import ./fade
import ./paper { Places }
import ./samples { noise }
import ./shade
import ./sheet { Sheet }

const width = 64

// The narrowest that's always wide enough for its table, and the widest that a fold can make.
type Reach = Int where 90 * one <= it <= shadow.max_reach

test "a straight shadow is just what the falloff table gives, at any width, angle and distance" (
  reach: Reach,
  degrees: u16,
  depth: u16,
  length: Side,
  is_roll: Bool,
) {
  table = if is_roll { fade.of_roll } else { fade.of_flap }
  cast = Shadow { reach, strength: table.strength }
  angle = F64(degrees).to_radians()
  (across, down) = (try (angle.cos() * F64(one)).to_int(), try (angle.sin() * F64(one)).to_int())

  // The first tile is anywhere from the paper's edge to the end of the shadow.
  start = length * one + reach * depth / 65_535
  along = StripRamps.new([start, start + down, start + 2 * down, start + 3 * down], across)
  edge = Edge.nearest(along, length, Span { start: 0, end: 2 * side })
  page = noise(width, side, 0).pixels
  var rows = List.filled(side * 2 * width, u32(0))
  painted = paint(edit rows, edge, cast, table, page, 0, width)

  // On a page that's only a few pixels long, the tiles may be beside both of its edges.
  if 2 * (start + min(0, 7 * across) + min(0, 3 * down)) < length * one {
    expect painted.is_empty() and rows.all(pixel => pixel == 0)
    return
  }

  expect painted == Span { start: 0, end: 2 * side }

  var x = Stepper.new(along, edge.tiles.start)
  sheet = Sheet { width: length, height: 1, corner: :top_right }
  for column in [0, side] {
    squared = Places { x: x.lengths(), y: floats(_ => 0.5) }.squared_distance(sheet)
    expected = shade.darkened(tile.load(page, width, column), cast, squared)
    expect tile.load(rows, 2 * width, column) == expected
    x.advance()
  }
}

test "a shadow that's faint or narrow is left for the falloff table" {
  (reach, strength) = each((200 * one, F32(0.39)), (20 * one, fade.of_flap.strength))
  along = StripRamps.new([0; side], one)
  edge = Edge { along, at: 0, tiles: Span { start: 0, end: side } }
  var rows = List.filled(side * 2 * width, u32(0))
  page = noise(width, side, 0).pixels
  expect paint(edit rows, edge, Shadow { reach, strength }, fade.of_flap, page, 0, width).is_empty()
  expect rows.all(pixel => pixel == 0)
}

test "tiles that reach right across a page of one pixel aren't beside just one edge" {
  along = StripRamps.new([one, 2 * one, 3 * one, 4 * one], -19_161)
  expect Edge.nearest(along, 1, Span { start: 0, end: 2 * side }).tiles.is_empty()
}
