fn voted(reading: Reading, passed: Size, failed: Size) -> Point {
  Point { reading, tally: Tally { passed, failed } }
}

fn accepted(reading: Reading) -> Point { voted(reading, 1, 0) }
fn rejected(reading: Reading) -> Point { voted(reading, 0, 1) }

test "with a clean gap, the cutoff is the highest reading that passed" {
  expect best([rejected(1.5), accepted(0.9), accepted(0.4), rejected(2)]) == 0.9
}

test "of equally good cutoffs, the strictest is chosen" {
  expect best([accepted(0.5), rejected(0.8), accepted(1.1), rejected(1.4)]) == 0.5
  expect best([accepted(0.5), accepted(1), rejected(1)]) == 0.5
}

test "a sample counts once, however large its majority" {
  expect best([voted(1, 0, 9), voted(2, 2, 1), voted(3, 2, 1)]) == 3
}

test "samples with tied verdicts, or with none, are left out" {
  expect best([]) is none and best([voted(1, 2, 2), voted(2, 0, 0)]) is none
  expect best([voted(0.2, 1, 1), voted(0.3, 0, 0), accepted(0.5), voted(1, 1, 1)]) == 0.5
}

test "the cutoff can be at either end of the scale" {
  expect best([rejected(0.3)]) == 0 and best([rejected(0)]) == 0
  expect best([accepted(99.99)]) == 99.99
}

// The readings are squeezed together so that many are equal.
test "it matches trying every cutoff in turn" (drawn: List<(u8, u8, u8)>) {
  points = drawn.map(((reading, passed, failed)) => {
    voted(DeltaE.units(Int(reading % 20)), Int(passed % 3), Int(failed % 3))
  })

  decided = points.filter(point => point.tally.passed != point.tally.failed)
  var expected: Int? = none, fewest = decided.size + 1
  for cutoff in 0..25 {
    wrong = decided.count(it => (it.reading.units <= cutoff) != (it.tally.passed > it.tally.failed))
    if wrong < fewest and not decided.is_empty() { (expected, fewest) = (cutoff, wrong) }
  }

  expect best(points)?.units == expected
}
