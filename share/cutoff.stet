// Finding the cutoff that best matches a customer's verdicts. A cutoff passes each sample whose
// reading is at or under it, so a lower one is stricter.
import ./color { DeltaE, Reading }
import ./verdict { Tally }

// What the instrument and the inspectors made of one sample.
pub data Point { reading: Reading, tally: Tally }

// A cutoff may be any reading from 0.00 to 99.99. In hundredths, it's below this.
pub const cutoff_count = 10_000

// The definition that the code below is proved against. The cutoff is in hundredths.
spec fn is_wrong(point: Point, cutoff: Int) -> Bool {
  if point.reading.units <= cutoff {
    point.tally.failed > point.tally.passed
  } else {
    point.tally.passed > point.tally.failed
  }
}

pub spec fn disagreements(points: [Point], cutoff: Int) -> Int {
  points.count(point => is_wrong(point, cutoff))
}

pub fn Point.disagrees_with(self, cutoff: Reading) -> Bool {
  claim result == is_wrong(self, cutoff.units)

  majority = @tally.majority() else return false
  (majority is :passed) != (@reading <= cutoff)
}

// Returns the strictest of the cutoffs that disagree with the fewest majority verdicts.
pub fn best(points: [Point]) -> Reading? {
  claim (result is none) == points.all(point => point.tally.passed == point.tally.failed)
  claim if result is some(found) {
    every other in 0..10_000 {
      disagreements(points, found.units) <= disagreements(points, other)
    }
  }

  claim if result is some(found) {
    every stricter in 0..found.units {
      disagreements(points, found.units) < disagreements(points, stricter)
    }
  }

  // The lab is never told to allow a larger difference than the customer has ever accepted.
  claim if result is some(found) and found > 0 {
    any point in points {
      point.reading >= found and point.tally.passed > point.tally.failed
    }
  }

  if not points.any(point => point.tally.has_majority()) { return none }
  Reading.of(DeltaE.units(first_lowest(curve(points))))
}

// Returns the number of disagreements at every cutoff, by hundredths. It reads each point once.
pub fn curve(points: [Point]) -> List<Int> {
  claim result.size == cutoff_count
  claim every cutoff in 0..cutoff_count { result[cutoff] == disagreements(points, cutoff) }

  changes = steps(points)
  var counts = List<Int>(), count: Int = points.count(point => point.tally.majority() == :passed)
  for at, change in changes {
    invariant counts.size == at and count == disagreements(points, at - 1)

    count += change
    counts.push(count)
  }

  counts
}

// Returns how the number of disagreements changes as the cutoff rises to each hundredth.
fn steps(points: [Point]) -> List<Int> {
  claim result.size == cutoff_count
  claim every cutoff in 0..cutoff_count {
    result[cutoff] == disagreements(points, cutoff) - disagreements(points, cutoff - 1)
  }

  var changes = List.filled(cutoff_count, 0)
  for point in points {
    changes[point.reading.units] += match point.tally.majority() {
      some(:passed) => -1
      some(:failed) => 1
      none => 0
    }
  }

  changes
}

fn first_lowest(counts: [Int]) -> Size {
  require not counts.is_empty()
  claim result < counts.size
  claim every at in 0..counts.size { counts[result] <= counts[at] }
  claim every at in 0..result { counts[result] < counts[at] }

  var lowest: Size = 0
  for at, count in counts {
    if count < counts[lowest] { lowest = at }
  }

  lowest
}
