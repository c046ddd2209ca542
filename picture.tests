expect Picture.new(0, 1, []) fails :bad_side(0)
expect Picture.new(1, 16_385, []) fails :bad_side(16_385)
expect Picture.new(2, 2, [1, 2, 3]) fails :wrong_pixel_count(3)

test "rows run from the top" { expect Picture.new(2, 2, [1, 2, 3, 4]).row(1) == [3, 4] }
