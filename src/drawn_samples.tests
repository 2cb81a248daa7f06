// These scenes give a customer drawn samples, read back all of its screen and its spreadsheet, and
// compare them with a slow model that uses none of the app's arithmetic.
import calls { Seen }
import random
import test_tabs { BrowserTab, css }
import server/scenarios
import ../share/color { DeltaE, Reading }
import ../share/verdict { Mark }
import ./helpers/bench { Bench, give }
import ./helpers/screens { download_sheet }
import ./inspection { Cloth }
import ./main { play }
import ./state { Label }

with scenarios, test_tabs

// What each of three inspectors said.
type Marks = (Mark?, Mark?, Mark?)

// Most readings are close to the target, and so often equal.
type Drawn = close(u8, Marks) | closer(u8, Marks) | anywhere(Reading, Marks)
type Batch = List<Drawn> where 1 <= it.size <= 20

test "a customer's screen agrees with the model" (batch: Batch, tried: u8) {
  set_time_limit(5m)
  samples = batch.map(drawn => match drawn {
    :close(number, marks) => (Int(number), marks)
    :closer(number, marks) => (Int(number % 4) * 25, marks)
    :anywhere(reading, marks) => (reading.units, marks)
  })

  play(() => check_screen(samples, tried))
}

test "so does the screen of a customer with thousands of samples" {
  set_time_limit(10m)
  var dice = random.new(1), samples = List<(Int, Marks)>()
  for number in 0..2_000 {
    reading = dice.below(if number % 100 == 0 { 10_000 } else { 300 })
    marks = (glance(edit dice, reading), glance(edit dice, reading), glance(edit dice, reading))
    samples.push((reading, marks))
  }

  play(() => check_screen(samples, 40))
}

// An inspector who skips a third of the samples, and whose limit wanders around 1.20.
fn glance(edit dice: random.Rng, reading: Int) -> Mark? {
  if dice.below(3) == 0 { return none }
  if reading <= 80 + dice.below(80) { :passed } else { :failed }
}

// ## The model

// Readings and cutoffs are in hundredths.
data Row { id: Text, code: Text, reading: Int, passes: Int, failures: Int }

fn Row.is_passed(self) -> Bool { @passes > @failures }
fn Row.is_failed(self) -> Bool { @passes < @failures }
fn Row.is_decided(self) -> Bool { @passes != @failures }

fn Row.is_wrong(self, line: Int) -> Bool {
  if @reading <= line { @is_failed() } else { @is_passed() }
}

fn Row.majority(self) -> Str {
  if @is_decided() {
    return if @is_passed() { "Passed" } else { "Failed" }
  }

  if @passes == 0 { "Not judged" } else { "Tied" }
}

fn count_wrong(rows: [Row], line: Int) -> Int { rows.count(row => row.is_wrong(line)) }

// The count only changes at a reading, so the strictest best cutoff is one of those, or 0.
fn best_cutoff(rows: [Row]) -> Int? {
  if not rows.any(row => row.is_decided()) { return none }
  (rows.map(row => row.reading) + [0]).min_by(line => (count_wrong(rows, line), line))
}

fn shown(hundredths: Int) -> Text { "{hundredths / 100}.{(hundredths % 100).zero_pad(2)}" }

// ## The scene

fn check_screen(samples: [(Int, Marks)], tried: Int) {
  north = Bench()
  south = north.other_customer("South")
  give(south.inspector("sam"), south.record("S-1", 2.75), :passed)  // This mustn't count.
  rows = record_and_judge(north, samples)
  (tab, cutoff) = (north.open_report(), best_cutoff(rows))
  check_figures(tab, rows, cutoff)
  if cutoff is some(best) {
    check_chart(tab, rows.filter(row => row.is_decided()), best)
    check_wrong_side(tab, rows, best)
    tab.type("Try another cutoff", shown(tried))
    check_wrong_side(tab, rows, tried)
  } else {
    expect tab.count(css(".chart, #let-through, #held-back")) == 0
  }

  check_spreadsheet(tab, rows, cutoff)
}

fn record_and_judge(bench: Bench, samples: [(Int, Marks)]) -> List<Row> {
  panel = ["ines", "ivo", "isa"].map(name => bench.inspector(name))
  var rows = List<Row>()
  for number, (reading, (first, second, third)) in samples {
    (code, marks) = (Text("N-{number}"), [first, second, third])
    id = bench.record(code, DeltaE.units(reading))
    label = Label { code, shade: "Navy", fabric: "Twill", hue: :blue }
    seen = Seen.of(Cloth { id, label, mark: none })
    for i, mark in marks {
      if mark is not none { panel[i].send(Server.inspection.judge(seen, mark)) }
    }

    (passes, failures) = (marks.count(it => it == :passed), marks.count(it => it == :failed))
    rows.push(Row { id, code, reading, passes, failures })
  }

  rows
}

fn check_figures(tab: BrowserTab, rows: [Row], cutoff: Int?) {
  count = ["Passed", "Failed", "Tied", "Not judged"].map(
    word => rows.count(row => row.majority() == word)
  )
  decided = count[0] + count[1]
  headline: Text = if cutoff is some(best) {
    wrong = count_wrong(rows, best)
    "ΔE {shown(best)}|Passes at or under it|{decided - wrong} of {decided}|{wrong} on the wrong side"
  } else {
    "None yet|No sample has a majority"
  }

  majorities = "{decided}|{count[0]} passed, {count[1]} failed"
  left_out = "{count[2] + count[3]}|{count[2]} tied, {count[3]} not judged"
  expect tab.texts(css(".stats dd")).join("|") == "{headline}|{majorities}|{left_out}"
}

// The scale is read from its labels, as a person would read it.
fn scale_end(tab: BrowserTab) -> Int {
  tab.texts(css(".tick")).last()?.replace(".", "").to_int() else panic("there's no scale")
}

fn percentage(tab: BrowserTab, target: Str, property: Str) -> F64 {
  style = tab.attribute(target, "style") else panic("it has no style")
  style.cut_text("{property}: ").1?.cut('%').0.to_float() else panic("it isn't a percentage")
}

fn is_drawn_at(position: F64, reading: Int, end: Int) -> Bool {
  if reading > end { return 100.0 < position <= 105.0 }
  (position * F64(end) / 100.0 - F64(reading)).abs() < 0.1
}

fn check_chart(tab: BrowserTab, decided: [Row], best: Int) {
  end = scale_end(tab)
  expect best < end
  for label in tab.texts(css(".tick")) {
    reading = label.replace(".", "").to_int() else panic("a tick isn't a number")
    expect is_drawn_at(percentage(tab, css(".tick", text: label), "left"), reading, end)
  }

  expect tab.count(css(".lane .dot")) == decided.size
  for row in decided {
    dot = css(".lane.{row.majority().lower_ascii()} > [href='/samples/{row.id}']")
    expect is_drawn_at(percentage(tab, dot, "left"), row.reading, end)
    expect 0.0 < percentage(tab, dot, "top") < 100.0
  }

  strays = decided.count(row => row.reading > end)
  expect tab.has_text(css("figcaption"), "{strays} off the scale") == (strays > 0)
  check_curve(tab, decided, end)
}

// The curve's corners come in pairs, each of which is a level stretch.
fn check_curve(tab: BrowserTab, decided: [Row], end: Int) {
  top = tab.texts(css(".curve .most"))[0].to_int() else panic("the curve has no scale")
  expect tab.attribute(css(".curve svg"), "viewBox") == "0 0 {end} {top}"
  corners = tab.attribute(css(".curve polyline"), "points") else panic("there's no curve")
  numbers =
    corners.replace(",", " ").words().list().map(word => word.to_int() else panic("not a number"))
  var heights = List<Int>()
  for stretch in numbers.chunks(4) {
    expect stretch[0] == heights.size and stretch[1] == stretch[3] and 0 <= stretch[1] <= top
    heights.grow_by(stretch[2] - stretch[0], top - stretch[1])
  }

  expect heights == List.filled_by(end, line => count_wrong(decided, line))
}

fn check_wrong_side(tab: BrowserTab, rows: [Row], line: Int) {
  expect tab.texts(css(".cutoff")) == ["≤ {shown(line)}"]
  expect is_drawn_at(percentage(tab, css(".cutoff"), "width"), line, scale_end(tab))

  wrong = rows.filter(row => row.is_wrong(line))
  expect tab.count(css(".lane .wrong")) == wrong.size
  for row in wrong {
    expect tab.count(css(".wrong[href='/samples/{row.id}']")) == 1
  }

  // Each list begins with the sample that's furthest from the line.
  check_list(
    tab,
    "#let-through",
    wrong.filter(it => it.is_failed()).sorted_by(it => it.reading),
    line,
  )
  check_list(
    tab,
    "#held-back",
    wrong.filter(it => it.is_passed()).sorted_by(it => -it.reading),
    line,
  )
}

fn check_list(tab: BrowserTab, list: Str, rows: [Row], line: Int) {
  expect tab.texts(css("{list} .count")) == [rows.size.with_noun("sample", "samples")]
  expect tab.texts(css("{list} .sample-name")) == rows.map(row => row.code)
  expect tab.texts(css("{list} strong")) == rows.map(row => shown(row.reading))
  expect tab.texts(css("{list} .distance")) == rows.map(row => match row.reading - line {
    0 => Text("on the line")
    gap if gap > 0 => "{shown(gap)} over"
    gap => "{shown(-gap)} under"
  })
}

fn check_spreadsheet(tab: BrowserTab, rows: [Row], cutoff: Int?) {
  lines = download_sheet(tab).map(cells => cells.join("|"))
  expect lines[0] == "Code|Shade|Fabric|Reading|Passes|Fails|Majority|Cutoff|Wrong side"
  expect lines[1..] == rows.map(row => {
    ending: Text = match cutoff {
      some(best) if row.is_wrong(best) => "{shown(best)}|yes"
      some(best) => "{shown(best)}|"
      none => "|"
    }

    Text(
      "{row.code}|Navy|Twill|{shown(row.reading)}|{row.passes}|{row.failures}|{row.majority()}|{ending}"
    )
  })
}
