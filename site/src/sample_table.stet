// All of a customer's samples, to search and sort.
import fields
import locale
import extra/data_table { DataTable }
import ../../share/color { Hue, Reading }
import ../../share/sample { Details, LabSample }
import ../../share/spelling { tidy }
import ../../share/verdict { Tally }
import ./sample_parts { Outcome, SampleLink }

data Row {
  id: Text,
  code: Text,
  shade: Text,
  fabric: Text,
  hue: Hue,
  reading: Reading,
  tally: Tally,
  outcome: Text,
  is_wrong: Bool,
  recorded_at: Moment,
}

Row is fields.Fields

fn Row.new(sample: LabSample, cutoff: Reading?) -> Row {
  Details { code, shade, fabric, hue, reading } = sample.details
  Row {
    id: sample.id,
    code: tidy(code),    // so that a search finds it as it's shown
    shade: tidy(shade),  // so that the filter has one choice for those that look the same
    fabric,
    hue,
    reading,
    tally: sample.tally,
    outcome: sample.tally.outcome(),
    is_wrong: sample.is_on_wrong_side(cutoff),
    recorded_at: sample.recorded_at,
  }
}

pub view SampleTable(samples: List<LabSample>, cutoff: Reading?, label: Str) {
  live rows = samples.map(sample => Row(sample, cutoff))
  live columns = [
    data_table.column("code", "Code"),
    data_table.column("shade", "Shade", filter: true),
    data_table.column("fabric", "Fabric", cell_class: "wide-only"),
    data_table.column("reading", "Reading"),
    data_table.column("tally.passed", "Passes"),
    data_table.column("tally.failed", "Fails"),
    data_table.column("outcome", "Majority", filter: true),
    data_table.column("recorded_at", "Recorded", cell_class: "wide-only"),
  ]
  live table = data_table.table(@rows, row => row.id, @columns, default_sort: "-recorded_at")

  <DataTable table={@table} label={label}>
    view cell(row, field) {
      match field {
        "code" => <SampleLink id={row.id} code={row.code} hue={row.hue}/>
        "outcome" => {
          <Outcome tally={row.tally}/>
          if row.is_wrong {
            " " <span class="badge warning wrong-side">"Wrong side"</span>
          }
        }
        "recorded_at" => "{locale.moment_date(row.recorded_at)}"
        else => "{@table.cell_text(row, field)}"
      }
    }
  </DataTable>
}
