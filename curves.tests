test "the cylinder's angles are the arcsine" {
  for step, entry in cylinder {
    expect F64(angle(entry)).sin().is_near(F64(step) / 4096.0, 2e-5)
  }
}

test "level paper is unshaded, and steeper paper is never lighter" {
  expect inside_shade(cylinder[0]) == 0 and outside_shade(cylinder[0]) == 0
  expect cylinder.map(inside_shade).is_sorted() and cylinder.map(outside_shade).is_sorted()
}
