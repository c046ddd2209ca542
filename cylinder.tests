import ./fold { Roundness }
import ./sheet { Point, Sheet }

test "a tile gets its own entries, on a roll of any size and at any angle" (
  sheet: Sheet,
  x: u8,
  y: u8,
  roundness: Roundness,
  share: u8,
) {
  finger = Point { x: F64(x * sheet.width) / 128.0, y: F64(y * sheet.height) / 255.0 }
  fold = Fold.find(sheet, sheet.within_reach(finger), roundness) else return

  // The first tile is anywhere from before the axis to beyond the outline.
  (start, down) = (fold.radius * (Int(share) - 3) / 250, fold.normal_y)
  depth = StripRamps.new([start, start + down, start + 2 * down, start + 3 * down], fold.normal_x)

  var entries = [[u32(0); lanes]; 3]
  look_up(edit entries, depth, Span { start: 0, end: 12 }, fold)
  for t, found in entries {
    for k, entry in found {
      pixels = F32(depth.starts[k / 4] + depth.step * (4 * t + k % 4)) / 65_536.0
      expect entry
        == curves.cylinder[table_index(pixels * (4096.0 / (F32(fold.radius) / 65_536.0)))]
    }
  }
}
