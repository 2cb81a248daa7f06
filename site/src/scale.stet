// Where things go on a chart. Positions are percentages of its width.
import ../../share/color { DeltaE, Reading }

// An axis from 0 to `end`, with a tick at each `step`. Both are in hundredths.
pub data Scale { step: Int, end: Int } where 1 <= step <= end <= 10_000

const round_steps: [Int] = [10, 25, 50, 100, 200, 500, 1_000, 2_000]
const most_steps = 7

// Readings that are off the scale are drawn here, just past its end.
const off_scale = 102.0

// Returns a scale that ends at a round number above `highest`.
pub fn Scale.past(highest: Reading) -> Scale {
  step = round_steps.first_where(it => highest.units < it * most_steps)
    else panic("the last step suits any reading")
  Scale { step, end: (highest.units / step + 1) * step }
}

// Returns a scale that has the cutoff, and all but any stray readings that would squash the rest.
pub fn Scale.fitting(readings: [Reading], cutoff: Reading) -> Scale {
  if readings.is_empty() { return Scale.past(cutoff) }
  upper_quartile = readings.sorted()[(readings.size * 3).ceil_div(4) - 1]
  limit = max(upper_quartile.units * 3, 300)
  highest = readings.filter(reading => reading.units <= limit).max() else cutoff
  Scale.past(max(highest, cutoff))
}

pub fn Scale.has(self, value: DeltaE) -> Bool { value.units <= @end }

pub fn Scale.position(self, value: DeltaE) -> F64 {
  if @has(value) { F64(value.units) * 100.0 / F64(@end) } else { off_scale }
}

pub fn Scale.ticks(self) -> List<DeltaE> {
  List.filled_by(@end / @step + 1, i => DeltaE.units(i * @step))
}

// Gives each dot the lowest row in which it doesn't touch another. The positions are in order.
pub fn rows_for(positions: [F64], dot_width: F64) -> List<Int> {
  var row_ends = List<F64>(), rows = List<Int>()
  for position in positions {
    row = row_ends.find_where(end => end <= position) else row_ends.size
    if row == row_ends.size { row_ends.push(0.0) }
    row_ends[row] = position + dot_width
    rows.push(row)
  }

  rows
}
