// A customer's report as a file to download.
import browser
import csv
import ../../src/reports { Report }
import ./sample_parts { point_of }

pub fn download(report: Report) {
  var sheet = sheet_for(report)
  text = "\u{feff}{sheet.take_text()}"  // Excel needs this mark to read the file as UTF-8.
  Files.download(File([text], "{report.customer.name} samples.csv"))
}

fn sheet_for(report: Report) -> csv.Writer {
  var sheet = csv.Writer.for_people(',', [:words, :words, :words])
  sheet.write_row([
    "Code", "Shade", "Fabric", "Reading", "Passes", "Fails", "Majority", "Cutoff", "Wrong side",
  ])
  for sample in report.samples {
    (details, tally) = (sample.details, sample.tally)
    is_wrong = report.cutoff is some(line) and point_of(sample).disagrees_with(line)
    sheet.write_row([
      details.code,
      details.shade,
      details.fabric,
      "{details.reading}",
      "{tally.passed}",
      "{tally.failed}",
      tally.outcome(),
      report.cutoff?.text() else "",
      if is_wrong { "yes" } else { "" },
    ])
  }

  sheet
}
