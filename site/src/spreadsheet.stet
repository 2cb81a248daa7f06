// A customer's report as a file to download.
import browser
import csv
import ../../src/reports { Report }

pub fn download(report: Report) {
  var sheet = sheet_for(report)
  text = "\u{feff}{sheet.take_text()}"  // Excel needs this mark to read the file as UTF-8.
  Files.download(File([text], "{report.customer.name} samples.csv"))
}

fn sheet_for(report: Report) -> csv.Writer {
  var sheet = csv.Writer.for_people(',')
  sheet.write_row([
    "Code", "Shade", "Fabric", "Reading", "Passes", "Fails", "Majority", "Cutoff", "Wrong side",
  ])
  for sample in report.samples {
    (details, tally) = (sample.details, sample.tally)
    cells: List<Text> = [
      details.code,
      details.shade,
      details.fabric,
      "{details.reading}",
      "{tally.passed}",
      "{tally.failed}",
      tally.outcome(),
      report.cutoff?.text() else "",
      if sample.is_on_wrong_side(report.cutoff) { "yes" } else { "" },
    ]

    // There are no nulls, but only this call lets each row have its own formats.
    sheet.write_row_with_nulls(cells, cells.map(_ => false), kinds: cells[..3].map(format_for))
  }

  sheet
}

const months: [Str] = [
  "january", "february", "march", "april", "may", "june", "july", "august", "september", "october",
  "november", "december",
]

// :words lets a spreadsheet read MAR12 as a date, and :codes puts an apostrophe before any cell
// that has a digit. So that's kept for the cells that need it.
fn format_for(typed: Str) -> csv.ColumnFormat {
  lower = typed.lower_ascii()
  letters = lower.bytes.filter(byte => byte is 'a'..='z')
  is_month = letters.size >= 3 and months.any(month => month.bytes.starts_with(letters))
  is_time = lower.words().list() is [_, "a" | "p" | "am" | "pm"] and letters.size <= 2
  if is_month or is_time { :codes } else { :words }
}
