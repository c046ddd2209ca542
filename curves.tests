test "the cylinder's angles are the arcsine" {
  for step, entry in cylinder {
    expect F64(angle(entry)).sin().is_near(F64(step) / 4096.0, 2e-5)
  }
}

test "level paper is unshaded, and steeper paper is never lighter" {
  expect inside_shade(cylinder[0]) == 0 and outside_shade(cylinder[0]) == 0
  expect cylinder.map(inside_shade).is_sorted() and cylinder.map(outside_shade).is_sorted()
}

test "a shadow fades steadily to nothing" {
  expect falloff[0] == 1.0 and falloff[table_steps] == 0.0
  for step in 0..table_steps { expect falloff[step + 1] < falloff[step] }
}
