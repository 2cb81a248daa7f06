// A customer's screen, narrowed to one color family.
import test_tabs { BrowserTab, css }
import server/scenarios
import ./helpers/bench { Mill }
import ./helpers/screens { download_sheet, figures }
import ./main { play }

with scenarios, test_tabs

fn codes(tab: BrowserTab) -> Text { tab.texts(css("#samples .sample-name")).sorted().join(" ") }

test "each family has its own figures, warning, chart, lists and samples" {
  play(() => {
    tab = Mill().north.open_report()
    expect tab.value("Color family") == "" and figures(tab) == "ΔE 0.70 | 7 of 9 | 9 | 1"
    expect tab.texts(css("#held-back :is(h3, .sample-name)"))
      == ["The eye says yes 2 samples", "R3", "R2"]
    expect tab.texts(css("#let-through h3")) == ["The eye says no 0 samples"]

    tab.type("Color family", "Blue")
    expect figures(tab) == "ΔE 0.60 | 5 of 5 | 5 | 0" and codes(tab) == "B1 B2 B3 B4 B5"
    expect tab.has_text(css(".alert"), "rests on few samples")
    expect tab.count(css(".lane.passed .dot")) == 2 and tab.count(css(".lane.failed .dot")) == 3

    tab.type("Color family", "Red")
    expect figures(tab) == "ΔE 1.50 | 4 of 4 | 4 | 0" and codes(tab) == "R1 R2 R3 R4"
    expect tab.has_text(css(".alert"), "rests on few samples")
    expect tab.texts(css(".count")) == ["0 samples", "0 samples"] and tab.is_visible("≤ 1.50")

    tab.type("Color family", "Green")
    expect figures(tab) == "None yet | 0 | 1" and codes(tab) == "G1"
    tab.type("Color family", "White")
    expect tab.is_visible("No samples in this family")
    tab.type("Color family", "All colors")
    expect figures(tab) == "ΔE 0.70 | 7 of 9 | 9 | 1"
  })
}

test "the spreadsheet and the first screen cover all colors, whichever family is chosen" {
  play(() => {
    tab = Mill().north.open_report()
    tab.type("Color family", "Red")
    expect download_sheet(tab)[1..].map(row => row[7]) == List.filled(10, Text("0.70"))
    tab.click("Customers")
    expect tab.texts(css(".customer strong")) == ["ΔE 0.70", "No cutoff yet"]
    tab.click("North")
    expect tab.value("Color family") == ""
  })
}

test "choosing a family clears the cutoff that's being tried" {
  play(() => {
    tab = Mill().north.open_report()
    tab.type("Try another cutoff", "1")
    tab.type("Color family", "Red")
    expect tab.value("Try another cutoff") == "" and tab.is_visible("On the wrong side of 1.50")
    tab.type("Try another cutoff", "1.2")
    expect tab.texts(css("#held-back :is(.count, .sample-name)")) == ["1 sample", "R3"]
    tab.type("Color family", "All colors")
    expect tab.value("Try another cutoff") == "" and tab.is_visible("On the wrong side of 0.70")

    // Green has no cutoff, so the field goes, and the page mustn't say that typing was lost.
    tab.type("Try another cutoff", "1")
    tab.type("Color family", "Green")
    expect not tab.screen().contains("You had typed")
  })
}

test "correcting a sample's family moves it there, with its verdicts" {
  play(() => {
    mill = Mill()
    tab = mill.north.caller.open_tab("/samples/{mill.id_of("R1")}")
    tab.click("Correct")
    expect tab.is_visible("Color family: Red")
    tab.click("Blue")
    tab.click("Save")
    tab.click("North")
    expect figures(tab) == "ΔE 0.70 | 7 of 9 | 9 | 1"
    tab.type("Color family", "Blue")
    expect figures(tab) == "ΔE 0.70 | 6 of 6 | 6 | 0"
    tab.type("Color family", "Red")
    expect figures(tab) == "ΔE 1.50 | 3 of 3 | 3 | 0"
  })
}
