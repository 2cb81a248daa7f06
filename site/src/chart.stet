// A customer's chart. Samples that passed stand on the axis, those that failed hang from it, and
// the curve below counts how many each cutoff would get wrong.
import ../../share/color { DeltaE, Reading }
import ../../share/cutoff
import ../../share/sample { LabSample }
import ../../share/verdict { Mark }
import ./sample_parts { tally_text }
import ./scale { Scale, rows_for }

const dot_width = 1.5       // as a percentage of the chart's width
const row_height = 14.0     // as a percentage of a lane's height
const tallest_stack = 56.0  // Rows overlap to stay under this.

// The scale goes by `best`, so that it holds still while `line` is dragged.
pub view Chart(samples: List<LabSample>, best: Reading, line: Reading, on.move: Reading?) {
  live decided = samples.filter(sample => sample.tally.has_majority())
  live axis = Scale.fitting(@decided.map(sample => sample.details.reading), best)
  live strays = @decided.count(sample => not @axis.has(sample.details.reading))

  <figure class="chart" aria-label="Majority verdicts by reading">
    <div class="plot">
      for tick in @axis.ticks() key tick.units {
        <div class="tick" style.left="{@axis.position(tick)}%"><span>"{tick}"</span></div>
      }
      for mark in Mark.all {
        <Lane
          mark={mark}
          samples={@decided.filter(it => it.tally.majority() == mark)}
          axis={@axis}
          line={line}
        />
      }
      <Curve samples={@decided} axis={@axis}/>
      <div class="cutoff" style.width="{@axis.position(line)}%"><span>"≤ {line}"</span></div>
      <input
        type="range"
        aria-label="Move the line"
        aria-valuetext="{line}"
        min="0"
        max={min(@axis.end, cutoff.cutoff_count - 1)}
        value={line.units}
        on.input={on.move(Reading.of(DeltaE.units(value)))}
      />
    </div>
    <figcaption>
      <span>"Reading (ΔE from the target)"</span>
      if @strays > 0 { <span>"{@strays} off the scale, at the right edge"</span> }
      <span class="key"><i class="dot"></i>"Agrees with the cutoff"</span>
      <span class="key"><i class="dot wrong"></i>"On the wrong side"</span>
    </figcaption>
  </figure>
}

view Lane(mark: Mark, samples: List<LabSample>, axis: Scale, line: Reading) {
  live in_order = samples.sorted_by(sample => sample.details.reading)
  live rows = rows_for(@in_order.map(sample => axis.position(sample.details.reading)), dot_width)
  live rise = min(row_height, tallest_stack / F64(max(1, @rows.max() else 0)))

  <div class="lane {mark.name}">
    <h3>
      if mark is :passed { "Passed by eye" } else { "Failed by eye" }
    </h3>
    for i, sample in @in_order key sample.id {
      from_axis = row_height + F64(@rows[i]) * @rise
      // The keyboard skips the dots, since the table below has the same links.
      <a
        href="/samples/{sample.id}"
        tabindex="-1"
        class="dot"
        class.wrong={sample.is_on_wrong_side(line)}
        style.left="{axis.position(sample.details.reading)}%"
        style.top="{if mark is :passed { 100.0 - from_axis } else { from_axis }}%"
        aria-label={summary(sample)}
        data-tip={summary(sample)}
      ></a>
    }
  </div>
}

fn summary(sample: LabSample) -> Text {
  "{sample.details.code}: ΔE {sample.details.reading}, {tally_text(sample.tally)}"
}

view Curve(samples: List<LabSample>, axis: Scale) {
  live counts = counts_along(samples, axis)
  live most = max(1, @counts.max() else 0)

  <div class="curve">
    <h3>"Disagreements at each cutoff"</h3>
    <div class="graph">
      <span class="most">"{@most}"</span>
      <span class="zero">"0"</span>
      <svg viewBox="0 0 {axis.end} {@most}" preserveAspectRatio="none" aria-hidden="true">
        <polyline points={staircase(@counts, axis.end, @most)}/>
      </svg>
    </div>
  </div>
}

fn counts_along(samples: [LabSample], axis: Scale) -> List<Int> {
  var counts = cutoff.curve(samples.map(sample => sample.point()))
  counts.truncate(min(counts.size, axis.end + 1))
  counts
}

// Returns the corners of a line that steps wherever the count changes. SVG measures from the top.
fn staircase(counts: [Int], end: Int, top: Int) -> Text {
  var level = counts.first() else return ""
  var corners = "0,{top - level}"
  for at, count in counts {
    if count != level { corners.add(" {at},{top - level} {at},{top - count}") }
    level = count
  }

  "{corners} {end},{top - level}"
}
