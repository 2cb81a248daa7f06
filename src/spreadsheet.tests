// The download of a customer's samples. A spreadsheet that opens it mustn't turn what was typed
// into a formula, a date or a time.
import test_tabs
import server/scenarios
import ../share/sample { Details }
import ./helpers/bench { Bench, worked_example }
import ./helpers/screens { download_sheet }
import ./main { play }
import ./samples

with scenarios, test_tabs

test "the spreadsheet has each sample, and says which are on the wrong side" {
  play(() => {
    tab = worked_example().open_report()
    lines = download_sheet(tab).map(cells => cells.join(","))
    expect tab.downloads()[0].name == "North samples.csv" and lines.size == 12
    expect lines[1] == "G,Navy,Twill,1.60,2,1,Passed,1.00,yes"
    expect lines[9] == "I,Navy,Twill,1.10,1,1,Tied,1.00,"
  })
}

test "typed text stays in its own cell of the spreadsheet, and can't run as a formula" {
  play(() => {
    bench = Bench()
    details = Details { code: "=1+1", shade: `Écru, "raw"`, fabric: "3-1", hue: :white, reading: 1 }
    _ = bench.caller.send(Server.samples.record(bench.customer_id, details))
    expect download_sheet(bench.open_report())[1].join("|")
      == `'=1+1|Écru, "raw"|'3-1|1.00|0|0|Not judged||`
  })
}

test "a code such as MAR12 is marked as text, so that it isn't read as a date" {
  play(() => {
    bench = Bench()
    for code in ["MAR12", "N-1"] { _ = bench.record(code, 1) }
    expect download_sheet(bench.open_report())[1..].map(row => row[0]) == ["'MAR12", "N-1"]
  })
}

// Records each text as a sample's code, shade and fabric, and expects `mark` before all three.
fn expect_cells(texts: [Text], mark: Str) {
  bench = Bench()
  for typed in texts {
    details = Details { code: typed, shade: typed, fabric: typed, hue: :red, reading: 1 }
    _ = bench.caller.send(Server.samples.record(bench.customer_id, details))
  }

  rows = download_sheet(bench.open_report())
  for i, typed in texts { expect rows[i + 1][..3].all(cell => cell == "{mark}{typed}") }
}

test "a month or a time of day beside a number is marked as text, however it's written" {
  set_time_limit(2m)
  var texts: List<Text> = ["1 PM", "12 a"]
  for month in "JAN feb March Apr MAY June jul AUG Sept Oct November DEC".words() {
    for gap in ["", "-", " ", "/"] {
      texts.extend(["{month}{gap}7", "12{gap}{month}", "1{gap}{month}{gap}27"])
    }
  }

  play(() => expect_cells(texts, "'"))
}

test "what a spreadsheet would leave alone isn't marked" {
  play(() => expect_cells(["N-1", "A-1", "12", "May", "Maroon 12", "MA12", "Lot 7 Mar"], ""))
}
