import ./plain

test "channels that are mixed side by side don't disturb each other" (
  a: Pixels,
  b: Pixels,
  shares: Weights,
) {
  mixed = mix(a, b, shares)
  for k in 0..lanes { expect mixed[k] == plain.mix(a[k], b[k], shares[k]) }
  expect mix(a, b, [0; lanes]) == a and mix(a, b, [256; lanes]) == b and mix(a, a, shares) == a
}

test "darkening is mixing with black, and keeps alpha" (pixels: Pixels, shades: Weights) {
  darkened = darken(pixels, shades)
  for k, pixel in pixels {
    expect darkened[k] == plain.mix(pixel, pixel & 0xff00_0000, shades[k])
  }

  expect darken(pixels, [0; lanes]) == pixels
}

test "blending is mixing across, and then down" (
  even: [Pixels; 2],
  odd: [Pixels; 2],
  across: Words,
  down: Words,
) {
  for k, blended in blend(even, odd, across, down) {
    (upper, lower) = if down[k] / 256 % 2 == 0 { (even, odd) } else { (odd, even) }
    above = plain.mix(upper[0][k], upper[1][k], across[k] % 256)
    below = plain.mix(lower[0][k], lower[1][k], across[k] % 256)
    expect blended == plain.mix(above, below, down[k] % 256)
  }
}
