import test_tabs { css }
import server/scenarios { becomes_true, wait }
import ./helpers/accounts { end_sessions, id_of, sign_in_again }
import ./helpers/bench { Bench, cloth, give, navy }
import ./helpers/screens { open_pile }
import ./main { play }
import ./people
import ./samples

with scenarios

test "an inspector gives a verdict, remarks on it, changes it and takes it back" with test_tabs {
  play(() => {
    bench = Bench()
    (ines, id, _) = (bench.inspector("ines"), bench.record("N-1", 7.31), bench.record("N-2", 1))
    tab = ines.open_tab("/")
    tab.click("Fail N-1")
    expect cloth(ines, id).mark == :failed
    expect tab.texts(css(".cloth h2")) == ["N-1", "N-2"]
    tab.click("Remark on N-1")
    tab.type("What you saw on N-1", "Too red")
    tab.click("Save")

    tab.click("Judged (1)")
    expect tab.texts(css(".cloth h2")) == ["N-1"]
    tab.click("Pass N-1")
    expect tab.texts(css("[aria-pressed=true]")) == ["Pass"] and tab.is_visible("“Too red”")
    tab.click("Take back N-1")
    expect tab.is_visible("To judge (2)") and cloth(ines, id).mark is none
    expect not tab.received_text().contains("7.31")
  })
}

test "a remark that's being typed is still there after a look at the other pile" with test_tabs {
  play(() => {
    bench = Bench()
    (ines, _) = (bench.inspector("ines"), bench.record("N-1", 1))
    tab = ines.open_tab("/")
    tab.click("Fail N-1")
    tab.click("Remark on N-1")
    tab.type("What you saw on N-1", "Too red")
    tab.click("Judged (1)")
    tab.click("Remark on N-1")
    expect tab.value("What you saw on N-1") == "Too red"
  })
}

test "an inspector's list has their company's samples, and no colleague's verdict" with test_tabs {
  play(() => {
    bench = Bench()
    tab = bench.inspector("ines").open_tab("/")
    _ = bench.other_customer("South").record("S-1", 1)
    expect tab.is_visible("Nothing to judge")
    give(bench.inspector("ivo"), bench.record("N-1", 1), :failed)
    expect becomes_true(15s, () => tab.texts(css(".cloth h2")) == ["N-1"])
    expect tab.is_visible("Samples for North") and tab.is_visible("Judged (0)")
  })
}

test "a long list is in pages, and a search looks through all of it" with test_tabs {
  play(() => {
    bench = Bench()
    ines = bench.inspector("ines")
    give(ines, bench.record("OLD-7", 1), :passed)
    for number in 1..=25 { _ = bench.record("N-{number}", 1) }
    tab = ines.open_tab("/")
    expect tab.count(css(".cloth")) == 24
    tab.click(css("nav button", text: "2"))
    expect tab.texts(css(".cloth h2")) == ["N-25"]
    tab.type("Find a sample", "old")
    expect tab.texts(css(".cloth h2")) == ["OLD-7"]
  })
}

test "a verdict is saved and shown, though its reply is lost" with test_tabs {
  play(() => {
    bench = Bench()
    (ines, id) = (bench.inspector("ines"), bench.record("N-1", 1))
    tab = ines.open_tab("/")
    tab.set_network(each(:lost_request(1), :lost_reply(1), :repeat(5s)))
    tab.click("Pass N-1")
    wait(45s)
    expect tab.is_visible("Judged (1)") and cloth(ines, id).mark == :passed
  })
}

test "a slip that's put right at once isn't kept, though the network is slow" with test_tabs {
  play(() => {
    bench = Bench()
    (ines, id) = (bench.inspector("ines"), bench.record("N-1", 1))
    tab = ines.open_tab("/")
    tab.set_network(:late_request(1s))
    tab.click("Pass N-1")
    tab.click("Fail N-1")
    wait(10s)
    expect cloth(ines, id).mark == :failed and not tab.has_text(css("body"), "has changed")
  })
}

// A button, the tenths of a second that its call is held up, and those until the next press.
type Presses = List<(Mark?, u8, u8)> where it.size <= 5

test "the verdict that's saved is the last one pressed" (presses: Presses) with test_tabs {
  set_time_limit(2m)
  play(() => {
    bench = Bench()
    (ines, id) = (bench.inspector("ines"), bench.record("N-1", 1))
    tab = ines.open_tab("/")
    var last: Mark? = none
    for (mark, delay, pause) in presses {
      button = Text("{mark?.label else "Take back"} N-1")
      tab.set_network(:late_request(100ms * Int(delay % 30)), optional: true)
      if not tab.is_visible(button) { continue }
      tab.click(button)
      wait(100ms * Int(pause % 10))
      last = mark
    }

    wait(20s)
    expect cloth(ines, id).mark == last and not tab.has_text(css("body"), "has changed")
  })
}

test "a press that waits for an earlier one doesn't go to other cloth" with test_tabs {
  play(() => {
    bench = Bench()
    (ines, id) = (bench.inspector("ines"), bench.record("N-1", 1))
    tab = ines.open_tab("/")
    tab.set_network(:late_request(2s))
    tab.click("Pass N-1")
    tab.click("Fail N-1")
    _ = bench.caller.send(Server.samples.correct(id, Edit.of(navy("N-1", 1), navy("N-7", 1))))
    wait(10s)
    expect cloth(ines, id).mark is none and tab.has_text(css("body"), "has changed since")
  })
}

test "nor does one that follows it, though the first has been refused by then" with test_tabs {
  play(() => {
    bench = Bench()
    (ines, id) = (bench.inspector("ines"), bench.record("N-1", 1))
    give(ines, id, :passed)
    tab = open_pile(ines, "Judged (1)")
    tab.type("Find a sample", "N-1")
    tab.set_network(:late_request(2s))
    tab.click("Fail N-1")
    tab.click("Pass N-1")
    bench.correct(id, it => { it.shade = "Ink" })
    tab.set_network(:late_request(2s))
    expect becomes_true(3s, () => tab.has_text(css("body"), "has changed since"))
    expect tab.attribute(css(".marks"), "aria-busy") == "true"
    tab.click("Fail N-1")
    wait(10s)
    expect cloth(ines, id).mark == :passed
    tab.click("Fail N-1")
    expect cloth(ines, id).mark == :failed
  })
}

test "a press is stopped once if the lab has just changed the card" with test_tabs {
  play(() => {
    bench = Bench()
    (ines, id) = (bench.inspector("ines"), bench.record("N-1", 1))
    tab = ines.open_tab("/")
    _ = bench.caller.send(Server.samples.correct(id, Edit.of(navy("N-1", 1), navy("N-7", 1))))
    expect becomes_true(15s, () => tab.is_visible("N-7"))
    if each(false, true) { tab.double_click("Pass N-7") } else { tab.click("Pass N-7") }
    expect tab.has_text(css("body"), "has changed since") and cloth(ines, id).mark is none
    tab.click("Pass N-7")
    expect cloth(ines, id).mark == :passed
  })
}

test "a press is stopped once if the card changed while they were signed out" with test_tabs {
  play(() => {
    bench = Bench()
    (ines, id, _) = (bench.inspector("ines"), bench.record("S1", 1), bench.record("S2", 1))
    tab = ines.open_tab("/")
    tab.click("To judge (2)")  // In a real browser, a page that nobody has touched would reload.
    end_sessions("ines")
    expect tab.is_visible("Your session has ended.")
    bench.correct(id, it => { it.shade = "Ink" })
    sign_in_again(tab, "ines")
    tab.click("Pass S1")
    expect tab.is_visible("To judge (2)") and tab.has_text(css("body"), "has changed since")
    tab.click("Pass S1")
    expect tab.texts(css("[role=tab]")) == ["To judge (1)", "Look again (0)", "Judged (1)"]
    tab.click("Pass S2")
    expect tab.is_visible("Judged (2)")
  })
}

test "neither the lab nor another company's inspector can give a verdict" {
  play(() => {
    bench = Bench()
    (ines, id) = (bench.inspector("ines"), bench.record("N-1", 1))
    judging = Server.inspection.judge(Seen.of(cloth(ines, id)), :passed)
    expect bench.caller.send(judging) fails e
      and e.message == "That's only for a customer's inspectors."
    expect bench.other_customer("South").inspector("sam").send(judging) fails e
      and e.kind is :not_found
    expect ines.send(Server.inspection.set_remark(id, Edit.of("", "Dull"))) fails e
      and e.message == "Give your verdict first."
  })
}

test "an inspector who is moved loses the old company's samples" {
  play(() => {
    bench = Bench()
    (ines, id) = (bench.inspector("ines"), bench.record("N-1", 1))
    give(ines, id, :passed)
    seen = Seen.of(cloth(ines, id))
    south = bench.other_customer("South")
    bench.caller.send(Server.people.move_inspector(id_of(bench.caller, "ines"), south.customer_id))
    expect ines.send(Server.inspection.worklist()) == Worklist { company: "South", entries: [] }
    expect ines.send(Server.inspection.judge(seen, none)) fails e and e.kind is :not_found
    expect ines.send(Server.inspection.set_remark(id, Edit.of("", "Dull"))) fails e
      and e.kind is :not_found
  })
}
