test "the film goes from the egg to the chick" {
  pixels = film()
  middle_of_right_page = (gap + 185) * film_width + gap + art.width + 150
  to_last_shot = 3 * (art.height + gap) * film_width + 2 * (2 * art.width + gap)
  expect pixels[middle_of_right_page] == 0xffff_f6e0
  expect pixels[middle_of_right_page + to_last_shot] == 0xffff_d23f
}

test "a BMP has a header of 54 bytes, and its bottom row first" {
  bytes = bmp([1, 2], 1, 2)
  expect bytes.size == 62 and bytes.le32(2) == 62 and bytes.le32(54) == 2
}
