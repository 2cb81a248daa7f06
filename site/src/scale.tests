test "a scale ends above its highest reading, after a few steps" (highest: Reading) {
  scale = Scale.past(highest)
  expect scale.position(highest) < 100.0 and 2 <= scale.ticks().size <= 8
}

test "ticks are at round numbers" {
  expect Scale.past(2).ticks() == [0, 0.5, 1, 1.5, 2, 2.5]
  expect Scale.past(0).ticks() == [0, 0.1]
  expect Scale.past(99.99).end == 10_000
}

test "a stray reading is off the scale, unless the cutoff is there" {
  readings: [Reading] = [0.5, 45, 1, 1.5, 2]
  expect Scale.fitting(readings, 1).end == 250
  expect Scale.fitting(readings, 1).position(45) > 100.0
  expect Scale.fitting(readings, 45).has(45)
}

test "one stray among four readings doesn't squash the other three" {
  expect Scale.fitting([0.5, 1, 1.5, 45], 1).end == 175
}

// Each stray is from 10.00 up, and comes with three readings of at most 2.55.
test "a quarter of the readings may be strays" (groups: List<(u8, u8, u8, u8)>) {
  readings: List<Reading> = groups.flat_map(((a, b, c, stray)) => {
    [Int(a), Int(b), 1_000 + Int(stray) * 30, Int(c)].map(units => Reading(DeltaE.units(units)))
  })

  expect Scale.fitting(readings, 1).end <= 300
}

test "the scale has the cutoff, and at least three quarters of the readings" (
  readings: List<Reading>,
  cutoff: Reading,
) {
  scale = Scale.fitting(readings, cutoff)
  expect scale.has(cutoff) and readings.count(it => not scale.has(it)) * 4 <= readings.size
}

test "dots that would touch are stacked" {
  expect rows_for([10.0, 10.0, 11.0, 12.0, 50.0], 2.0) == [0, 1, 2, 0, 0]
}
