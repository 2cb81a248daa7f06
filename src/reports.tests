// These scenes read back what the lab is shown, and compare it with answers worked out by hand.
import calls { Seen }
import tasks
import test_tabs { css }
import server/scenarios { becomes_true, kill, start }
import ../share/color { DeltaE }
import ../share/verdict
import ./helpers/accounts { id_of }
import ./helpers/bench { Bench, cloth, give, worked_example }
import ./helpers/screens { download_sheet, figures }
import ./inspection
import ./main { play }
import ./people

with scenarios

test "the report has the cutoff, the samples on its wrong side, and every sample" with test_tabs {
  play(() => {
    tab = worked_example().open_report()
    expect tab.texts(css(".stats dd")) == [
      "ΔE 1.00",
      "Passes at or under it",
      "6 of 8",
      "2 on the wrong side",
      "8",
      "5 passed, 3 failed",
      "3",
      "1 tied, 2 not judged",
    ]
    expect tab.texts(css("#let-through :is(.sample-name, small, .distance, strong)"))
      == ["C", "Navy · 1 pass, 2 fails", "0.30 under", "0.70"]
    expect tab.texts(css("#held-back :is(.sample-name, small, .distance, strong)"))
      == ["G", "Navy · 2 passes, 1 fail", "0.60 over", "1.60"]

    tab.click("Reading")
    expect tab.texts(css("#samples .sample-name")).join("") == "ABJCDEIFGHK"
    expect tab.texts(css("#samples .outcome")).join(", ")
      == "Passed, Passed, Not judged, Failed, Passed, Passed, Tied, Failed, Passed, Failed, Not judged"
    expect tab.texts(css("#samples tr:has(.wrong-side) .sample-name")) == ["C", "G"]
    expect tab.texts(css("#samples thead th")).join(" | ")
      == "Code | Shade | Fabric | Reading | Passes | Fails | Majority | Recorded"
    expect tab.texts(css("#samples tbody tr:first-child > *")).join(" | ")
      == "A | Navy | Twill | 0.30 | 1 | 0 | Passed | Mar 1, 2027"
  })
}

test "the chart puts each decided sample at its reading, and the line at the cutoff"
    with test_tabs {
  play(() => {
    tab = worked_example().open_report()
    expect tab.texts(css(".tick")) == ["0.00", "0.50", "1.00", "1.50", "2.00", "2.50"]
    expect tab.count(css(".lane.passed .dot")) == 5 and tab.count(css(".lane.failed .dot")) == 3
    expect tab.texts(css(".lane.passed h3")) == ["Passed by eye"]
    expect tab.name_of(css(".lane.passed .wrong")) == "G: ΔE 1.60, 2 passes, 1 fail"
    expect tab.name_of(css(".lane.failed .wrong")) == "C: ΔE 0.70, 1 pass, 2 fails"
    expect has_style(tab, ".lane.passed .wrong", "left: 64%")
    expect has_style(tab, ".lane.failed .wrong", "left: 28%")
    expect has_style(tab, ".lane.passed .wrong", "top: 86%")
    expect has_style(tab, ".lane.failed .wrong", "top: 14%")
    expect has_style(tab, ".cutoff", "width: 40%") and tab.is_visible("≤ 1.00")

    // The counts are 5, 3, 4, 3, 2, 3, 2 and 3, and each is drawn that far up from 5.
    expect tab.attribute(css(".curve svg"), "viewBox") == "0 0 250 5"
    expect tab.attribute(css(".curve polyline"), "points")
      == "0,0 30,0 30,2 70,2 70,1 90,1 90,2 100,2 100,3 130,3 130,2 160,2 160,3 200,3 200,2 250,2"
  })
}

fn has_style(tab: test_tabs.BrowserTab, selector: Str, style: Str) -> Bool {
  tab.attribute(css(selector), "style") is some(styles) and styles.contains(style)
}

test "trying another cutoff moves the line and the lists, but not the answer" with test_tabs {
  play(() => {
    tab = worked_example().open_report()
    tab.type("Try another cutoff", "1.6")
    expect tab.is_visible("1.60 gets 2 samples wrong. So does 1.00, which is stricter.")
    expect tab.texts(css("#let-through .sample-name")) == ["C", "F"]
    expect tab.has_text(css("#held-back"), "There are none.")
    expect has_style(tab, ".cutoff", "width: 64%") and tab.is_visible("ΔE 1.00")

    tab.type("Move the line", "70")
    expect tab.is_visible("0.70 gets 4 samples wrong, 2 more than 1.00.")
    expect tab.texts(css("#let-through .distance")) == ["on the line"]
    expect tab.texts(css("#held-back .sample-name")) == ["G", "E", "D"]
    expect tab.count(css(".lane .wrong")) == 4
    tab.click("Back to 1.00")
    expect tab.is_visible("On the wrong side of 1.00")
  })
}

test "an open report follows the verdicts, and says when they're too few" with test_tabs {
  play(() => {
    bench = Bench()
    (ines, ivo) = (bench.inspector("ines"), bench.inspector("ivo"))
    (near, far) = (bench.record("N-1", 0.8), bench.record("N-2", 2))
    tab = bench.open_report()
    expect tab.is_visible("None yet") and tab.count(css(".alert")) == 0
    give(ines, near, :passed)
    expect becomes_true(15s, () => tab.is_visible("ΔE 0.80"))
    expect tab.has_text(css(".alert"), "Nothing has failed yet")
    give(ivo, near, :failed)
    expect becomes_true(15s, () => tab.is_visible("None yet"))
    give(ivo, far, :failed)
    expect becomes_true(15s, () => tab.is_visible("ΔE 0.00"))
    expect tab.has_text(css(".alert"), "Nothing has passed yet")
    give(ivo, near, none)
    expect becomes_true(15s, () => tab.is_visible("2 of 2"))
    expect tab.has_text(css(".alert"), "rests on few samples")
  })
}

test "the warning about few samples goes at the tenth majority, and a tie brings it back"
    with test_tabs {
  play(() => {
    north = Bench()
    (pat, quin) = (north.inspector("pat"), north.inspector("quin"))
    ids = List.filled_by(10, i => north.record("S{i + 1}", DeltaE.units(10 * (i + 1))))
    for i, id in ids[..9] {
      give(pat, id, if i < 5 { :passed } else { :failed })
    }

    (tab, warning) = (north.open_report(), css(".alert"))
    expect figures(tab) == "ΔE 0.50 | 9 of 9 | 9 | 1"
    expect tab.has_text(warning, "rests on few samples")

    give(pat, ids[9], :failed)
    expect becomes_true(15s, () => figures(tab) == "ΔE 0.50 | 10 of 10 | 10 | 0")
    expect tab.count(warning) == 0

    give(quin, ids[9], :passed)
    expect becomes_true(15s, () => figures(tab) == "ΔE 0.50 | 9 of 9 | 9 | 1")
    expect tab.is_visible("1 tied, 0 not judged") and tab.has_text(warning, "rests on few samples")
  })
}

test "every screen agrees on the wrong side when the cutoff is the highest reading" with test_tabs {
  play(() => {
    north = Bench()
    pat = north.inspector("pat")
    give(pat, north.record("S1", 0), :failed)
    for code in ["S2", "S3"] { give(pat, north.record(code, 99.99), :passed) }
    tab = north.open_report()
    expect figures(tab) == "ΔE 99.99 | 2 of 3 | 3 | 0"
    expect tab.texts(css("#let-through :is(h3, .sample-name, .distance)"))
      == ["The eye says no 1 sample", "S1", "99.99 under"]
    expect tab.texts(css(".tick")).last() == "100.00"
    expect download_sheet(tab)[1..].map(row => Text("{row[0]}:{row[8]}"))
      == ["S1:yes", "S2:", "S3:"]
    tab.click("Customers")
    expect tab.texts(css(".customer .badge")) == ["1 on the wrong side"]
  })
}

test "the first screen has each customer's own cutoff, on a shared scale" with test_tabs {
  play(() => {
    north = worked_example()
    south = north.other_customer("South")
    give(south.inspector("sam"), south.record("S-1", 2.25), :passed)
    _ = north.other_customer("West").record("W-1", 1)
    tab = north.caller.open_tab("/")
    expect tab.texts(css(".customer :is(h2, strong, .badge, p)")) == [
      "North", "ΔE 1.00", "2 on the wrong side", "Agrees with 6 of 8 majority verdicts",
      "South", "ΔE 2.25", "Agrees with 1 of 1 majority verdicts",
      "West", "No cutoff yet", "1 sample waiting for a majority",
    ]
    expect has_style(tab, ".customer:nth-child(1) .bar span", "width: 40%")
    expect has_style(tab, ".customer:nth-child(2) .bar span", "width: 90%")
  })
}

test "verdicts stay with their customer when an inspector moves or leaves" {
  play(() => {
    north = Bench()
    south = north.other_customer("South")
    (ines, ines_id) = (north.inspector("ines"), id_of(north.caller, "ines"))
    give(ines, north.record("N-1", 0.8), :passed)
    north.caller.send(Server.people.move_inspector(ines_id, south.customer_id))
    give(ines, south.record("S-1", 2.5), :passed)
    north.caller.send(Server.people.set_disabled(ines_id, true))
    expect north.report().cutoff == 0.8 and south.report().cutoff == 2.5
  })
}

test "when several inspectors judge a sample at once, each is counted" {
  play(() => {
    bench = Bench()
    panel = ["ines", "ivo", "isa"].map(name => bench.inspector(name))
    seen = Seen.of(cloth(panel[0], bench.record("N-1", 1)))
    simulate(only: [], () => {
      _ = tasks.map_index(3, i => {
        panel[i].post_call(Server.inspection.judge(seen, if i == 0 { :failed } else { :passed }))
      })

      expect bench.report().samples[0].tally == verdict.Tally { passed: 2, failed: 1 }
    })
  })
}

test "a verdict counts once, through crashes, disk failures and a restart" {
  play(() => {
    bench = Bench()
    (ines, id) = (bench.inspector("ines"), bench.record("N-1", 1.4))
    judging = Server.inspection.judge(Seen.of(cloth(ines, id)), :passed)
    same_call = ines.with_header("idempotency-key", "first-verdict")
    _ = simulate(() => same_call.post_call(judging))
    same_call.send(judging)
    kill()
    start([])
    expect bench.report().samples[0].tally == verdict.Tally { passed: 1, failed: 0 }
    expect bench.report().cutoff == 1.4
  })
}
