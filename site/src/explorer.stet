// The chart and the samples on the wrong side, for the best cutoff or for one that's being tried.
import ../../share/color { Reading }
import ../../share/sample { LabSample, count_wrong }
import ./chart { Chart }
import ./findings { WrongSide }

pub view Explorer(samples: List<LabSample>, best: Reading, edit trial: Reading?) {
  live line = @trial else best

  <Chart samples={samples} best={best} line={@line} on.move={@trial = value}/>
  <div class="trial row">
    <div>
      <label>
        "Try another cutoff"
        <input inputmode="decimal" placeholder="{best}" value={edit @trial} data-never-store=""/>
      </label>
    </div>
    <p role="status">{comparison(samples, best, @line)}</p>
    if @line != best {
      <button class="end" on.click={@trial = none}>"Back to {best}"</button>
    }
  </div>
  <WrongSide samples={samples} cutoff={@line}/>
}

fn comparison(samples: [LabSample], best: Reading, line: Reading) -> Text {
  if line == best {
    return "Type one, or drag the handle under the line. Nothing is saved."
  }

  wrong = count_wrong(samples, line)
  extra = wrong - count_wrong(samples, best)
  opening = "{line} gets {wrong.with_noun("sample", "samples")} wrong"
  if extra == 0 {
    "{opening}. So does {best}, which is stricter."
  } else {
    "{opening}, {extra} more than {best}."
  }
}
