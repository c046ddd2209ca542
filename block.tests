import ./plain

test "channels that are mixed in pairs don't disturb each other" (a: u32, b: u32, share: Weight) {
  expect mix(a, b, share) == plain.mix(a, b, share)
  expect mix(a, b, 0) == a and mix(a, b, 256) == b and mix(a, a, share) == a
}

test "darkening is mixing with black, and keeps alpha" (pixel: u32, shade: Weight) {
  expect darken(pixel, shade) == plain.mix(pixel, pixel & 0xff00_0000, shade)
  expect darken(pixel, 0) == pixel
}

test "a sample is exact at a pixel's center, blended between two, and held past the edge" {
  picture = Picture.new(2, 2, [0, 100, 200, 40])
  (x, y, expected) = each((1.5, 0.5, 100), (1.0, 0.5, 50), (1.0, 1.0, 85), (-9.0, 9.0, 200))
  expect Int(sample(picture, [F32(x); lanes], [F32(y); lanes])[0]) == expected
}
