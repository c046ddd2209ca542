test "a sample is exact at a pixel's center, blended between two, and held past the edge" {
  picture = Picture.new(2, 2, [0, 100, 200, 40])
  (x, y, expected) = each((1.5, 0.5, 100), (1.0, 0.5, 50), (1.0, 1.0, 85), (-9.0, 9.0, 200))
  expect Int(sample(picture, [F32(x); lanes], [F32(y); lanes])[0]) == expected
}
