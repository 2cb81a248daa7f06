// All of a customer's samples, to search and sort.
import fields
import locale
import extra/data_table { DataTable }
import ../../share/color { Hue, Reading }
import ../../src/samples { Details, LabSample }
import ./sample_parts { Swatch }

data Row {
  id: Text,
  code: Text,
  shade: Text,
  fabric: Text,
  hue: Hue,
  reading: Reading,
  recorded_at: Moment,
}

Row is fields.Fields

fn Row.new(sample: LabSample) -> Row {
  Details { code, shade, fabric, hue, reading } = sample.details
  Row { id: sample.id, code, shade, fabric, hue, reading, recorded_at: sample.recorded_at }
}

pub view SampleTable(samples: List<LabSample>) {
  live rows = samples.map(sample => Row(sample))
  live columns = [
    data_table.column("code", "Code"),
    data_table.column("shade", "Shade", filter: true),
    data_table.column("fabric", "Fabric", cell_class: "wide-only"),
    data_table.column("reading", "Reading"),
    data_table.column("recorded_at", "Recorded", cell_class: "wide-only"),
  ]
  live table = data_table.table(@rows, row => row.id, @columns, default_sort: "-recorded_at")

  <DataTable table={@table} label="All samples">
    view cell(row, field) {
      match field {
        "code" => <span class="sample-name"><Swatch hue={row.hue}/>{row.code}</span>
        "recorded_at" => "{locale.moment_date(row.recorded_at)}"
        else => "{@table.cell_text(row, field)}"
      }
    }
  </DataTable>
}
