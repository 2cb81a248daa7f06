// A customer's cutoff in figures and words, and the samples that it gets wrong.
import ../../share/color { Reading }
import ../../share/sample { LabSample, count_decided, count_wrong }
import ../../share/verdict { Mark }
import ./sample_parts { SampleLink, tally_text }

// With fewer samples than this, one more verdict can move the cutoff a long way.
const few_samples = 10

fn count_with(samples: [LabSample], majority: Mark) -> Int {
  samples.count(sample => sample.tally.majority() == majority)
}

pub view Figures(samples: List<LabSample>, cutoff: Reading?) {
  live decided = count_decided(samples)
  live tied = samples.count(sample => sample.tally.is_tied())
  live left_out = samples.size - @decided

  <dl class="stats">
    if cutoff is some(line) {
      wrong = count_wrong(samples, line)
      <div><dt>"Best cutoff"</dt><dd>"ΔE {line}"</dd><dd>"Passes at or under it"</dd></div>
      <div>
        <dt>"Agrees with the eye"</dt>
        <dd>"{@decided - wrong} of {@decided}"</dd>
        <dd>"{wrong} on the wrong side"</dd>
      </div>
    } else {
      <div><dt>"Best cutoff"</dt><dd>"None yet"</dd><dd>"No sample has a majority"</dd></div>
    }
    <div>
      <dt>"Majority verdicts"</dt>
      <dd>"{@decided}"</dd>
      <dd>"{count_with(samples, :passed)} passed, {count_with(samples, :failed)} failed"</dd>
    </div>
    <div>
      <dt>"Left out"</dt>
      <dd>"{@left_out}"</dd>
      <dd>"{@tied} tied, {@left_out - @tied} not judged"</dd>
    </div>
  </dl>
  if caution(samples) is some(words) { <p class="alert warning">{words}</p> }
}

// Says why the cutoff shouldn't be relied on yet, if there's a reason.
pub fn caution(samples: [LabSample]) -> Text? {
  match (count_with(samples, :passed), count_with(samples, :failed)) {
    (0, 0) => none
    (_, 0) => "Nothing has failed yet, so the real limit may be higher. Send some samples that are further off."
    (0, _) =>
      "Nothing has passed yet, so the cutoff is as strict as it can be. Send some closer samples."
    (passed, failed) if passed + failed < few_samples =>
      "This rests on few samples, so one more verdict could move it a long way."
    else => none
  }
}

pub view WrongSide(samples: List<LabSample>, cutoff: Reading) {
  live wrong = samples
    .filter(sample => sample.is_on_wrong_side(cutoff))
    .sorted_by(sample => -(sample.details.reading.units - cutoff.units).abs())
  live let_through = @wrong.filter(it => it.tally.majority() == :failed)
  live held_back = @wrong.filter(it => it.tally.majority() == :passed)

  <section>
    <h2>"On the wrong side of {cutoff}"</h2>
    <div class="columns">
      <div id="let-through">
        <h3>"The eye says no " <Count size={@let_through.size}/></h3>
        <p class="muted">"This cutoff would ship them, but the customer failed them."</p>
        <Misses samples={@let_through} cutoff={cutoff}/>
      </div>
      <div id="held-back">
        <h3>"The eye says yes " <Count size={@held_back.size}/></h3>
        <p class="muted">"This cutoff would hold them back, but the customer passed them."</p>
        <Misses samples={@held_back} cutoff={cutoff}/>
      </div>
    </div>
  </section>
}

view Count(size: Int) {
  <span class="badge count">{size.with_noun("sample", "samples")}</span>
}

view Misses(samples: List<LabSample>, cutoff: Reading) {
  <ul class="list">
    if samples.is_empty() { <li class="muted">"There are none."</li> }
    for sample in samples {
      <li>
        <div>
          <SampleLink id={sample.id} code={sample.details.code} hue={sample.details.hue}/>
          <small>"{sample.details.shade} · {tally_text(sample.tally)}"</small>
        </div>
        <span class="muted distance">{distance(sample.details.reading, cutoff)}</span>
        <strong class="number">"{sample.details.reading}"</strong>
      </li>
    }
  </ul>
}

fn distance(reading: Reading, cutoff: Reading) -> Text {
  if reading == cutoff { return "on the line" }
  if reading < cutoff { "{cutoff - reading} under" } else { "{reading - cutoff} over" }
}
