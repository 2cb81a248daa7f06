// Codes and customers' names that look the same on the screen are the same.
import calls { Edit }
import test_tabs { css }
import server/scenarios
import ../share/sample { Details }
import ./customers
import ./helpers/bench { Bench, navy }
import ./main { play }
import ./samples

with scenarios

test "a code or a name that's pasted with a no-break or hidden space is still taken" {
  pasted = each("Lot\u{a0}7", "Lot 7\u{200b}")
  play(() => {
    bench = Bench().other_customer("Lot 7")
    _ = bench.record("Lot 7", 1)
    expect bench.record(pasted, 2) fails e and e.message.contains("already has a sample")
    expect bench.other_customer(pasted) fails e and e.message.contains("already a customer")
  })
}

test "a code that was recorded with two spaces is found as it's shown" with test_tabs {
  play(() => {
    bench = Bench()
    _ = bench.record("Lot  7", 1)
    tab = bench.inspector("ines").open_tab("/")
    tab.type("Find a sample", "Lot 7")
    expect tab.count(css(".cloth")) == 1
  })
}

// Records W1, W2 and so on, and gives each choice of the Shade filter with the codes that it finds.
fn filter_choices(shades: [Text]) -> List<Text> {
  bench = Bench()
  for i, shade in shades {
    details = Details { ..navy("W{i + 1}", 1), shade }
    _ = bench.caller.send(Server.samples.record(bench.customer_id, details))
  }

  tab = bench.open_report()
  tab.click("Filter by Shade")
  var choices: List<Text> = []
  for number in 1..=tab.count(css(":popover-open [type=checkbox]")) {
    box = css(":popover-open label:nth-of-type({number}) > [type=checkbox]")
    tab.click(box)
    choices.push("{tab.name_of(box)}: {tab.texts(css("#samples .sample-name")).sorted().join(" ")}")
    tab.click(box)
  }

  choices.sorted()
}

test "the Shade filter has one choice for shades that differ only in spacing" with test_tabs {
  play(() => {
    shades: List<Text> = ["Ink", "Ink ", "Ink", "ink", "Sea Green", "Sea  Green", "Sea\u{a0}Green"]
    expect filter_choices(shades) == ["Ink: W1 W2 W3", "Sea Green: W5 W6 W7", "ink: W4"]
  })
}

// What may be pasted where a person would type one space.
table Gap     | text: Str {
  space       | " "
  tab         | "\t"
  no_break    | "\u{a0}"
  thin        | "\u{2009}"
  narrow      | "\u{202f}"
  ideographic | "\u{3000}"
}

// What may be pasted where a person sees nothing.
table Hidden     | text: Str {
  nothing        | ""
  soft_hyphen    | "\u{ad}"
  zero_width     | "\u{200b}"
  direction_mark | "\u{200e}"
  word_joiner    | "\u{2060}"
  byte_order     | "\u{feff}"
}

// A way to write "Lot 7" that nobody could tell from another, apart from its case.
data Spelling { is_upper: Bool, edge: Gap?, gap: Gap, extra: Gap?, hidden: (Hidden, Hidden) }

fn Spelling.text(self) -> Text {
  (edge, extra) = (@edge?.text else "", @extra?.text else "")
  rest = if @is_upper { "OT" } else { "ot" }
  "{edge}L{@hidden.0.text}{rest}{@gap.text}{@hidden.1.text}{extra}7{edge}{@hidden.0.text}"
}

test "no call saves a second spelling of a code or a name" (first: Spelling, second: Spelling) {
  set_time_limit(2m)
  play(() => {
    bench = Bench()
    (other, twin) = (bench.record("Lot7", 1), second.text())
    _ = (bench.record(first.text(), 1), bench.other_customer(first.text()))
    correcting = Server.samples.correct(other, Edit.of(navy("Lot7", 1), navy(twin, 1)))
    renaming = Server.customers.rename(bench.customer_id, Edit.of("North", twin))
    expect bench.record(twin, 1) fails e and e.field == "code"
    expect bench.caller.send(correcting) fails e and e.field == "code"
    expect bench.other_customer(twin) fails e and e.field == "name"
    expect bench.caller.send(renaming) fails e and e.field == "name"
  })
}

test "any spelling of a code finds its sample" (saved: Spelling, sought: Spelling) with test_tabs {
  set_time_limit(2m)
  play(() => {
    bench = Bench()
    _ = (bench.record(saved.text(), 1), bench.record("Roll 8", 1))
    (worklist, report) = (bench.inspector("ines").open_tab("/"), bench.open_report())
    worklist.paste("Find a sample", sought.text())
    report.type("Search", "Lot 7")
    expect worklist.count(css(".cloth")) == 1 and report.count(css("#samples .sample-name")) == 1
  })
}

type Shades = List<Spelling> where 1 <= it.size <= 6

test "one choice of the Shade filter finds every spelling of a shade" (shades: Shades)
    with test_tabs {
  set_time_limit(2m)
  play(() => {
    var expected: List<Text> = []
    for (shade, is_upper) in [("LOT 7", true), ("Lot 7", false)] {
      var codes: List<Text> = []
      for i, it in shades {
        if it.is_upper == is_upper { codes.push("W{i + 1}") }
      }

      if not codes.is_empty() { expected.push("{shade}: {codes.join(" ")}") }
    }

    expect filter_choices(shades.map(it => it.text())) == expected
  })
}
