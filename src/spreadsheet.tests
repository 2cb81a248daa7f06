// A spreadsheet that opens the download mustn't turn what was typed into a date or a time.
import csv
import test_tabs
import server/scenarios
import ./helpers/bench { Bench }
import ./main { play }
import ./samples { Details }

with scenarios, test_tabs

// Records each text as a sample's code, shade and fabric, and expects `mark` before all three.
fn expect_cells(texts: [Text], mark: Str) {
  bench = Bench()
  for typed in texts {
    details = Details { code: typed, shade: typed, fabric: typed, hue: :red, reading: 1 }
    _ = bench.tess.send(Server.samples.record(bench.customer_id, details))
  }

  tab = bench.open_report()
  tab.click("More")
  tab.click("Download as CSV")
  rows = csv.rows(tab.downloads()[0].text(), ',')
  for i, typed in texts { expect rows[i + 1][..3].all(cell => cell == "{mark}{typed}") }
}

test "a month or a time of day beside a number is marked as text, however it's written" {
  set_time_limit(2m)
  var texts: List<Text> = ["1 PM", "12 a"]
  for month in "JAN feb March Apr MAY June jul AUG Sept Oct November DEC".words() {
    for gap in ["", "-", " ", "/"] {
      texts.extend(["{month}{gap}7", "12{gap}{month}", "1{gap}{month}{gap}27"])
    }
  }

  play(() => expect_cells(texts, "'"))
}

test "what a spreadsheet would leave alone isn't marked" {
  play(() => expect_cells(["N-1", "A-1", "12", "May", "Maroon 12", "MA12", "Lot 7 Mar"], ""))
}
