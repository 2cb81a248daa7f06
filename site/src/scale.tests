test "a scale ends above its highest reading, after a few steps" (highest: Reading) {
  scale = Scale.past(highest)
  expect scale.position(highest) < 100.0 and 2 <= scale.ticks().size <= 8
}

test "ticks are at round numbers" {
  expect Scale.past(2).ticks() == [0, 0.5, 1, 1.5, 2, 2.5]
  expect Scale.past(0).ticks() == [0, 0.1]
  expect Scale.past(99.99).end == 10_000
}

test "a stray reading is off the scale, unless the cutoff is there" {
  readings: [Reading] = [0.5, 45, 1, 1.5, 2]
  expect Scale.fitting(readings, 1).end == 250
  expect Scale.fitting(readings, 1).position(45) > 100.0
  expect Scale.fitting(readings, 45).has(45)
}

test "one stray among four readings doesn't squash the other three" {
  expect Scale.fitting([0.5, 1, 1.5, 45], 1).end == 175
}

test "dots that would touch are stacked" {
  expect rows_for([10.0, 10.0, 11.0, 12.0, 50.0], 2.0) == [0, 1, 2, 0, 0]
}
