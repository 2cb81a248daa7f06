import tasks
import test_tabs { BrowserTab, css }
import server/scenarios { becomes_true, wait }
import ../share/color { Hue }
import ./helpers/accounts { signed_in }
import ./helpers/bench { Bench, cloth, give, navy }
import ./helpers/screens {
  cards, click_beside_dialog, fill_sample, open_sample_form, press_keys, sample_in_form,
  send_slowly, was_left_out,
}
import ./inspection
import ./main { play }
import ./reports

with scenarios

test "a sample isn't recorded until its family is chosen, and a run keeps that" with test_tabs {
  play(() => {
    bench = Bench()
    tab = open_sample_form(bench)
    fill_sample(tab, "N-1|1.2|Moss||")
    expect tab.is_visible("Color family: choose one") and tab.count(css(".hues :checked")) == 0
    tab.click("Record")
    expect tab.count(css(".field-error")) == 1 and bench.report().samples.is_empty()
    tab.click("Green")
    expect tab.is_visible("Color family: Green")
    tab.click("Record")
    expect bench.report().samples.map(sample => sample.details.hue) == [Hue.green]
    expect tab.is_visible("Color family: Green") and tab.is_checked("Green")

    tab.click("Close")
    tab.click("Record samples")
    expect tab.is_visible("Color family: choose one")
  })
}

test "a technician records a run of samples, and types the shade only once" with test_tabs {
  play(() => {
    bench = Bench()
    tab = open_sample_form(bench)
    fill_sample(tab, "N-1|1.2|Moss||Green")
    tab.click("Record")
    expect tab.is_visible("Recorded N-1 at ΔE 1.20.")
    expect tab.value("Reading (ΔE)") == "" and tab.is_focused("Code on the cloth")
    wait(1m)
    tab.type("Code on the cloth", "N-2")
    tab.type("Reading (ΔE)", "0")
    tab.click("Record")
    tab.click("Close")
    expect tab.texts(css("#samples .sample-name")) == ["N-2", "N-1"]
    expect tab.texts(css("#samples tbody tr > :nth-child(4)")) == ["0.00", "1.20"]
    expect bench.report().samples[1].details
      == Details { code: "N-2", shade: "Moss", fabric: "", hue: :green, reading: 0 }
  })
}

fn begin_run(bench: Bench, early_keys: Str = "") -> BrowserTab {
  tab = open_sample_form(bench)
  fill_sample(tab, "S1|0.40|Navy|Twill|Blue")
  send_slowly(tab, early_keys)
  tab
}

test "a key that's pressed during a save leaves the run's shade, fabric and family" with test_tabs {
  play(() => {
    bench = Bench()
    tab = begin_run(bench, early_keys: each("", "S"))
    expect sample_in_form(tab).ends_with("||Navy|Twill|Blue")
    fill_sample(tab, "S2|0.80|Scarlet|Satin|Red")
    send_slowly(tab, "S")
    press_keys(tab, "3 tab 1 . 2 enter")
    expect bench.recorded()
      == ["S1|0.40|Navy|Twill|Blue", "S2|0.80|Scarlet|Satin|Red", "S3|1.20|Scarlet|Satin|Red"]
  })
}

test "a reading that's typed during a save doesn't become the code" with test_tabs {
  play(() => {
    tab = begin_run(Bench())
    fill_sample(tab, "S2|0.80|Scarlet|Satin|Red")
    send_slowly(tab, "S 3 tab 1 . 2")
    expect sample_in_form(tab) == "|1.2|Scarlet|Satin|Red" and was_left_out(tab, "S3")
  })
}

test "a shade that's typed during a save replaces the last one" with test_tabs {
  play(() => {
    tab = begin_run(Bench(), early_keys: "S 2 tab 1 tab I n k")
    expect sample_in_form(tab) == "||Ink|Twill|Blue"
  })
}

test "a refused sample stays in the form, whatever is typed during its save" with test_tabs {
  play(() => {
    tab = begin_run(Bench())
    fill_sample(tab, "S1|0.80|Scarlet|Satin|Red")
    send_slowly(tab, "S 3 tab 1 . 2")
    expect tab.is_visible("This customer already has a sample with that code.")
    expect sample_in_form(tab) == "S1|0.80|Scarlet|Satin|Red"
    expect was_left_out(tab, "S3") and was_left_out(tab, "1.2")
  })
}

test "a click beside the form doesn't throw a half-typed sample away" with test_tabs {
  play(() => {
    tab = open_sample_form(Bench())
    fill_sample(tab, "N-1|1.2|Moss||Blue")
    click_beside_dialog(tab)
    expect tab.value("Code on the cloth") == "N-1" and tab.value("Reading (ΔE)") == "1.2"
  })
}

test "a reading that doesn't fit is refused, and never rounded" with test_tabs {
  play(() => {
    (bench, typed) = (Bench(), each("-0.5", "125", "1.234", "high"))
    tab = open_sample_form(bench)
    fill_sample(tab, "N-1|{typed}|Moss||Blue")
    tab.click("Record")
    expect tab.attribute("Reading (ΔE)", "aria-invalid") == "true"
    expect tab.value("Reading (ΔE)") == typed and bench.report().samples.is_empty()
  })
}

test "a code is taken for one customer, however it's typed, but not for another" with test_tabs {
  play(() => {
    bench = Bench()
    _ = bench.record("N-1", 1)
    _ = bench.other_customer("South").record("N-1", 1)
    tab = open_sample_form(bench)
    fill_sample(tab, " n-1|2|Moss||Blue")
    tab.click("Record")
    expect tab.is_visible("This customer already has a sample with that code.")
    expect bench.report().samples.size == 1
  })
}

test "a sample is recorded once, whatever the network does" with test_tabs {
  play(() => {
    bench = Bench()
    tab = open_sample_form(bench)
    fill_sample(tab, "N-1|0.8|Moss||Blue")
    tab.set_network(each(:lost_request(1), :lost_reply(1), :repeat(5s)))
    tab.click("Record")
    wait(45s)
    expect tab.is_visible("Recorded N-1 at ΔE 0.80.") and bench.report().samples.size == 1
  })
}

test "of three calls that record the same code at once, one succeeds" {
  play(() => {
    bench = Bench()
    recording = Server.samples.record(bench.customer_id, navy("N-1", 1))
    simulate(only: [], () => {
      replies = tasks.map_index(3, _ => bench.caller.post_call(recording))
      expect replies.count(reply => reply.status() == 200) == 1
      expect bench.report().samples.size == 1
    })
  })
}

test "an inspector can't record a sample, or open their own company's report" {
  play(() => {
    bench = Bench()
    ines = bench.inspector("ines")
    expect ines.send(Server.samples.record(bench.customer_id, navy("N-1", 1))) fails e
      and e.message == "That's only for the lab's staff."
    expect ines.send(Server.reports.for_customer(bench.customer_id)) fails e
      and e.kind is :forbidden
  })
}

test "a sample's screen has its reading, and who said what" with test_tabs {
  play(() => {
    bench = Bench()
    (ines, id) = (bench.inspector("ines"), bench.record("N-1", 0.85))
    give(ines, id, :failed)
    _ = ines.send(Server.inspection.set_remark(id, Edit.of("", "Too red")))
    give(bench.inspector("ivo"), id, :passed)
    tab = bench.open_report()
    tab.click(css(".sample-name"))
    expect tab.texts(css(".stats dd"))
      == ["ΔE 0.85", "From the target", "Tied", "1 pass, 1 fail", "Mar 1, 2027", "By tess"]
    expect tab.texts(css("#verdicts :is(strong, p, .badge)"))
      == ["ines", "“Too red”", "Fail", "ivo", "Pass"]
  })
}

fn begin_correction(bench: Bench, id: Str) -> BrowserTab {
  tab = bench.caller.open_tab("/samples/{id}")
  tab.click("Correct")
  tab
}

test "a judged sample's reading can be corrected, but not its code" with test_tabs {
  play(() => {
    bench = Bench()
    id = bench.record("N-1", 8.5)
    give(bench.inspector("ines"), id, :passed)
    tab = begin_correction(bench, id)
    tab.type("Code on the cloth", "N-2")
    tab.type("Reading (ΔE)", "0.85")
    tab.click("Save")
    expect tab.is_visible("It has been judged as N-1, so it keeps that code.")
    tab.type("Code on the cloth", "N-1")
    tab.click("Save")
    expect tab.is_visible("ΔE 0.85") and bench.report().cutoff == 0.85
  })
}

test "a correction doesn't overwrite a colleague's, or take another sample's code" with test_tabs {
  play(() => {
    bench = Bench()
    (id, _) = (bench.record("N-1", 1), bench.record("N-2", 1))
    tab = begin_correction(bench, id)
    tab.type("Reading (ΔE)", "3")
    _ = bench.caller.send(Server.samples.correct(id, Edit.of(navy("N-1", 1), navy("N-1", 2))))
    tab.click("Save")
    expect tab.has_text(css("dialog"), "while you were editing")
    expect bench.report().samples[0].details.reading == 2

    renaming = Server.samples.correct(id, Edit.of(navy("N-1", 2), navy("n-2", 2)))
    expect bench.caller.send(renaming) fails e and e.message.contains("already has a sample")
  })
}

test "a verdict is refused if the sample's code has changed since the inspector saw it" {
  play(() => {
    bench = Bench()
    (ines, id) = (bench.inspector("ines"), bench.record("N-1", 1))
    judging = Server.inspection.judge(Seen.of(cloth(ines, id)), :passed)
    renaming = Server.samples.correct(id, Edit.of(navy("N-1", 1), navy("N-7", 1)))
    expect ines.send(renaming) fails e and e.kind is :forbidden
    _ = bench.caller.send(renaming)
    expect ines.send(judging) fails e and e.code == "changed_elsewhere"
  })
}

test "a technician can't delete a judged sample, but a manager can" with test_tabs {
  play(() => {
    bench = Bench()
    (ines, near, far) = (bench.inspector("ines"), bench.record("N-1", 1), bench.record("N-2", 2))
    for id in [near, copy far] { give(ines, id, :passed) }
    expect not bench.caller.open_tab("/samples/{far}").is_visible("Delete")
    deleting = Server.samples.delete(Seen.of(bench.report().samples[1]))
    expect bench.caller.send(deleting) fails e and e.message.contains("Only a manager can delete")

    tab = signed_in("admin").open_tab("/samples/{far}")
    tab.click("Delete")
    tab.click("Delete it")
    expect tab.address() == "/customers/{bench.customer_id}" and tab.is_visible("ΔE 1.00")
    expect ines.send(Server.inspection.worklist()).entries.size == 1
  })
}

test "a deleted sample leaves every screen, and its code is free" with test_tabs {
  play(() => {
    north = Bench()
    id = north.record("S1", 1)
    worklist = north.inspector("pat").open_tab("/")
    expect cards(worklist) == "S1"
    tab = north.caller.open_tab("/samples/{id}")
    tab.click("Delete")
    tab.click("Delete it")
    expect tab.address() == "/customers/{north.customer_id}" and tab.is_visible("No samples yet")
    expect becomes_true(15s, () => worklist.is_visible("Nothing to judge"))
    expect north.record("s1", 1) succeeds

    tab.visit("/samples/{id}")
    expect tab.is_visible("That sample can't be found. It may have been deleted.")
    expect tab.attribute("Back to the start", "href") == "/"
    tab.visit("/customers/unknown")
    expect tab.is_visible("There's no such customer.")
  })
}

test "when a deletion and a verdict race, just one of them is saved" {
  play(() => {
    bench = Bench()
    (admin, ines) = (signed_in("admin"), bench.inspector("ines"))
    judging = Server.inspection.judge(Seen.of(cloth(ines, bench.record("N-1", 1))), :passed)
    deleting = Server.samples.delete(Seen.of(bench.report().samples[0]))
    first = each(0, 1)
    simulate(only: [], () => {
      replies = tasks.map_index(2, i => if i == first {
        ines.post_call(judging)
      } else {
        admin.post_call(deleting)
      })

      expect replies.count(reply => reply.status() == 200) == 1
      expect bench.report().samples.is_empty() == (replies[first].status() != 200)
    })
  })
}
