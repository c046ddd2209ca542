import ./lanes { floats }
import ./plain
import ./samples { noise }

test "a sample is exact at a pixel's center, blended between two, and held past the edge" {
  picture = Picture.new(2, 2, [0, 100, 200, 40])
  (x, y, expected) = each((1.5, 0.5, 100), (1.0, 0.5, 50), (1.0, 1.0, 85), (-9.0, 9.0, 200))
  expect Int(sample(picture, Places { x: [F32(x); lanes], y: [F32(y); lanes] })[0]) == expected
}

type Small = Int where 1 <= it <= 40

test "any tile is sampled as its pixels are one by one, whether or not it fits in a patch" (
  width: Small,
  height: Small,
  middle: (u8, u8),
  along_row: (i8, i8),
  down_rows: (i8, i8),
) {
  picture = noise(width, height, 0)
  x = floats(k => place(middle.0, along_row.0, down_rows.0, k))
  y = floats(k => place(middle.1, along_row.1, down_rows.1, k))
  for k, pixel in sample(picture, Places { x, y }) {
    expect pixel == plain.sample(picture, x[k], y[k])
  }
}

fn place(middle: u8, along_row: i8, down_rows: i8, lane: Int) -> F32 {
  F32(middle) / 5.1 - 5.0 + F32(along_row * (lane % 4) + down_rows * (lane / 4)) / 47.0
}
