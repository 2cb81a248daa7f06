// A customer's tolerances beside its best cutoffs, and their history.
import locale
import extra/data_table
import ../../share/color { family_label }
import ../../src/reports { FamilyRow }
import ../../src/tolerances { HistoryEntry }
import ./customer_nav { CustomerNav }
import ./layout { Shell }
import ./sample_parts { Swatch }

view TolerancesScreen(id: Text) at "/customers/{id}/tolerances" in Shell {
  live comparison = await Server.reports.by_family(id)
  live history = await Server.tolerances.history(id)

  <title>"Tolerances for {@comparison.customer.name}"</title>
  <main class="flow">
    <header><h1>{@comparison.customer.name}</h1></header>
    <CustomerNav id={id} current={:tolerances}/>
    <p class="muted">
      "Lots are checked against these. A manager adopts, replaces or retires one under "
      <a href="/customers/{id}">"Cutoffs"</a>
      ", by choosing its color family."
    </p>
    <FamilyTable customer_id={id} rows={@comparison.rows}/>
    <section id="history">
      <h2>"History"</h2>
      <HistoryTable entries={@history}/>
    </section>
  </main>
}

view FamilyTable(customer_id: Str, rows: List<FamilyRow>) {
  live columns = [
    data_table.column("family", "Color family", sortable: false),
    data_table.column("cutoff", "Best cutoff", sortable: false),
    data_table.column("cutoff_wrong", "Cutoff gets wrong", sortable: false),
    data_table.column("limit", "Tolerance in force", numeric: true, has_data: false),
    data_table.column("tolerance_wrong", "Tolerance gets wrong", sortable: false),
  ]
  live table = data_table.table(rows, row => family_label(row.family), @columns)

  <data_table.Table table={@table} label="Tolerances" id="families">
    view cell(row, field) {
      match field {
        "family" => if row.family is some(hue) {
          <a class="sample-name" href="/customers/{customer_id}?family={hue.name}">
            <Swatch hue={hue}/>{hue.label}
          </a>
        } else {
          <a class="sample-name" href="/customers/{customer_id}">"All colors"</a>
        }
        "cutoff" => "{row.cutoff?.text() else "None"}"
        "cutoff_wrong" => if row.cutoff is none {
          "–"
        } else {
          "{row.cutoff_wrong} of {row.decided}"
        }
        "limit" => if row.in_force is some(found) {
          if found.is_borrowed { <span class="badge">"Borrowed"</span> " " }
          <strong>"{found.limit}"</strong>
        } else {
          "None"
        }
        else => if row.in_force is none { "–" } else { "{row.tolerance_wrong} of {row.decided}" }
      }
    }
  </data_table.Table>
}

view HistoryTable(entries: List<HistoryEntry>) {
  live columns = [
    data_table.column("family", "Color family", sortable: false),
    data_table.column("change", "Change", has_data: false),
    data_table.column("changed_by", "By", sortable: false),
    data_table.column("changed_at", "When", sortable: false),
  ]
  live table = data_table.table(entries, entry => entry.id, @columns)

  <data_table.Table table={@table} label="History" empty="No tolerance has been adopted yet.">
    view cell(entry, field) {
      match field {
        "family" => "{family_label(entry.family)}"
        "change" => "{describe(entry)}"
        "changed_by" => "{entry.changed_by}"
        else => "{locale.date_time(entry.changed_at)}"
      }
    }
  </data_table.Table>
  <data_table.Footer table={@table}/>
}

fn describe(entry: HistoryEntry) -> Text {
  match (entry.was, entry.now) {
    (none, some(now)) => "Adopted {now}"
    (some(was), some(now)) => "Replaced {was} with {now}"
    (some(was), none) => "Retired {was}"
    (none, none) => panic("retiring nothing adds no entry")
  }
}
