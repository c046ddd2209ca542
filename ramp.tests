test "a ramp's span is exactly the columns that are in range" (
  start: i8,
  step: i8,
  low: i8,
  high: i8,
) {
  ramp = Ramp { start, step }
  found = ramp.between(low, high, Span { start: 2, end: 20 })
  for x in 0..22 {
    expect found.has(x) == (2 <= x < 20 and low <= ramp.at(x) < high)
  }
}

test "a hole leaves the two ends of a span" {
  ends = Span { start: 2, end: 9 }.around(Span { start: 4, end: 12 })
  expect ends[0] == Span { start: 2, end: 4 } and ends[1].is_empty()
}
