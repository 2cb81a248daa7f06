import tasks
import test_tabs { BrowserTab, css }
import server/scenarios { TestClient, becomes_true, wait }
import ../share/sample { Details }
import ./helpers/accounts { end_sessions, sign_in_again, signed_in }
import ./helpers/bench { Bench, Mill, give, navy }
import ./helpers/screens { table_rows }
import ./main { play }
import ./samples

with scenarios

// Gives what's in force for all colors, Blue and Red.
fn limits(bench: Bench) -> Text {
  families: [Family] = [none, :blue, :red]
  words = families.map(family => match bench.report(family: family).in_force {
    some(found) => Text("{if found.is_borrowed { "borrowed " } else { "" }}{found.limit}")
    none => "none"
  })

  words.join(", ")
}

test "a family has its own tolerance, or else borrows the one for all colors" {
  play(() => {
    Mill { north, south, ann, .. } = Mill()
    expect limits(north) == "none, none, none"
    north.set_tolerance(ann, :red, 1.5)
    expect limits(north) == "none, none, 1.50"
    north.set_tolerance(ann, none, 1)
    expect limits(north) == "1.00, borrowed 1.00, 1.50"
    expect limits(south) == "none, none, none" and south.history().is_empty()
    north.set_tolerance(ann, :red, none)
    north.set_tolerance(ann, :blue, 1)
    expect limits(north) == "1.00, 1.00, borrowed 1.00"
    north.set_tolerance(ann, none, none)
    expect limits(north) == "none, 1.00, none"
  })
}

test "adopting the same value again, or retiring nothing, adds no entry" {
  play(() => {
    Mill { south, ann, .. } = Mill()
    south.set_tolerance(ann, :white, none)
    for _ in 0..2 { south.set_tolerance(ann, :white, 0) }
    expect south.history().size == 1
    for _ in 0..2 { south.set_tolerance(ann, :white, none) }
    expect south.history().map(entry => entry.now) == [none, some(Reading(0))]
  })
}

test "a technician can't adopt, replace or retire a tolerance" {
  play(() => {
    Mill { north, ann, .. } = Mill()
    north.set_tolerance(ann, :red, 1.5)
    attempts: [(Family, Reading?)] = [(:blue, 1), (:red, 1.2), (:red, 1.5), (:red, none)]
    for (family, limit) in attempts {
      expect north.set_tolerance(north.caller, family, limit) fails e
        and e.message == "Only a manager can change a tolerance."
    }

    expect limits(north) == "none, none, 1.50" and north.history().size == 1
  })
}

test "no verdict, correction or deletion changes a tolerance" {
  play(() => {
    mill = Mill()
    Mill { north, ann, ines, .. } = mill
    north.set_tolerance(ann, :red, 1.5)
    give(ines, mill.id_of("R3"), :failed)
    red = Details { ..navy("R1", 0.7), hue: :red }
    _ = ann.send(Server.samples.correct(mill.id_of("R1"), calls.Edit.of(red, navy("R1", 3))))
    for sample in north.report(family: :red).samples {
      ann.send(Server.samples.delete(Seen.of(sample)))
    }

    expect limits(north) == "none, none, 1.50" and north.history().size == 1
  })
}

test "a change is refused if the tolerance has changed since it was seen, even back again" {
  play(() => {
    Mill { north, ann, .. } = Mill()
    seen = Seen.of(north.report(family: :red).own_tolerance)
    north.set_tolerance(ann, :red, 1.2)
    expect ann.send(Server.tolerances.retire(seen)) fails e
      and e.message.starts_with("This tolerance has been changed to 1.20 since")
    north.set_tolerance(ann, :red, none)
    expect ann.send(Server.tolerances.adopt(seen, 1.4)) fails e
      and e.message.starts_with("This tolerance has been retired since")
    expect north.history().size == 2
  })
}

test "of two managers who replace a tolerance at once, one succeeds" {
  play(() => {
    Mill { north, ann, .. } = Mill()
    (managers, seen) = ([ann, signed_in("admin")], Seen.of(north.report().own_tolerance))
    values: [Reading] = [1.2, 1.4]
    simulate(only: [], () => {
      statuses = tasks.map_index(2, i => {
        managers[i].post_call(Server.tolerances.adopt(seen, values[i])).status()
      })

      expect statuses.sorted() == [200, 400]
      winner = if statuses[0] == 200 { 0 } else { 1 }
      expect north.history().map(entry => (entry.now, entry.changed_by))
        == [(some(values[winner]), Text(["ann", "Lab manager"][winner]))]
      expect north.report().in_force?.limit == values[winner]
    })
  })
}

// ## The form

const field = "New tolerance (ΔE)"

fn open_family(person: TestClient, bench: Bench, family: Str) -> BrowserTab {
  tab = person.open_tab("/customers/{bench.customer_id}")
  tab.type("Color family", family)
  tab
}

fn shown(tab: BrowserTab) -> Text { tab.texts(css("#in-force strong")).join("") }

test "the form offers the best cutoff or the one being tried, with its warning" with test_tabs {
  play(() => {
    Mill { north, ann, .. } = Mill()
    tab = open_family(ann, north, "All colors")
    expect shown(tab) == "None"
    tab.type("Try another cutoff", "1")
    tab.click("Adopt a tolerance")
    expect tab.value(field) == "1.00" and not tab.is_visible("Retire")
    expect tab.has_text(css("dialog .alert"), "rests on few samples")
    tab.click("Adopt")
    expect shown(tab) == "ΔE 1.00"

    tab.type("Color family", "Red")
    expect shown(tab) == "ΔE 1.00, borrowed from all colors"
    wait(1m)
    tab.click("Adopt a tolerance")
    expect tab.value(field) == "1.50" and tab.is_visible("Red for North")
    tab.click("Adopt")
    expect shown(tab) == "ΔE 1.50" and limits(north) == "1.00, borrowed 1.00, 1.50"

    watcher = open_family(north.caller, north, "Red")
    expect shown(watcher) == "ΔE 1.50" and not watcher.is_visible("Replace or retire")
    wait(1m)
    tab.click("Replace or retire")
    tab.click("Retire")
    expect shown(tab) == "ΔE 1.00, borrowed from all colors"
    expect becomes_true(15s, () => shown(watcher) == shown(tab))
    expect not watcher.is_visible("Adopt a tolerance")
  })
}

fn retiring(tab: BrowserTab) -> Text { tab.texts(css("#retiring")).join("") }

test "the form says what retiring would leave, and keeps that up to date" with test_tabs {
  play(() => {
    Mill { north, south, ann, .. } = Mill()
    south.set_tolerance(ann, none, 3)
    tab = open_family(ann, north, "Blue")
    tab.click("Adopt a tolerance")
    expect retiring(tab) == ""
    tab.type(field, "0.60")
    tab.click("Adopt")
    wait(1m)
    tab.click("Replace or retire")
    expect retiring(tab) == "Retiring it leaves no tolerance, so blue lots would be refused."

    north.set_tolerance(ann, none, 1)
    expect becomes_true(
      15s,
      () => retiring(tab) == "Retiring it leaves ΔE 1.00, borrowed from all colors.",
    )
    tab.click("Retire")
    expect shown(tab) == "ΔE 1.00, borrowed from all colors"

    tab.type("Color family", "All colors")
    wait(1m)
    tab.click("Replace or retire")
    expect retiring(tab)
      == "Retiring it leaves families without their own with no tolerance, so their lots would be refused."
  })
}

test "a verdict doesn't change what an open form offers, or stop it" with test_tabs {
  play(() => {
    mill = Mill()
    tab = open_family(mill.ann, mill.north, "Red")
    tab.click("Adopt a tolerance")
    give(mill.ines, mill.id_of("R3"), :failed)
    expect becomes_true(15s, () => tab.texts(css(".stats dd"))[0] == "ΔE 1.20")
    tab.click("Adopt")
    expect shown(tab) == "ΔE 1.50"
  })
}

test "the form takes any valid reading and no other, even with no samples" with test_tabs {
  play(() => {
    Mill { south, ann, .. } = Mill()
    tab = open_family(ann, south, "White")
    tab.click("Adopt a tolerance")
    expect tab.value(field) == ""
    for typed in ["", "100", "1.005", "-1"] {
      tab.type(field, typed)
      tab.click("Adopt")
      expect tab.attribute(field, "aria-invalid") == "true" and south.history().is_empty()
    }

    tab.type(field, "0.00")
    tab.click("Adopt")
    expect shown(tab) == "ΔE 0.00" and south.history().size == 1
  })
}

test "a manager whose form is out of date is refused, and shown the new value" with test_tabs {
  (has_heard, button) = (each(true, false), each("Adopt", "Retire"))
  play(() => {
    Mill { north, ann, .. } = Mill()
    north.set_tolerance(ann, :red, 1.5)
    tab = open_family(signed_in("admin"), north, "Red")
    tab.click("Replace or retire")
    tab.type(field, "1.40")
    if not has_heard { tab.set_network(:offline) }
    north.set_tolerance(ann, :red, 1.2)
    if has_heard { wait(20m) } else { tab.set_network(:ok) }
    tab.click(button)
    expect tab.screen().contains("since you opened")
    expect tab.has_text(css("dialog"), "In force now: ΔE 1.20") and tab.value(field) == "1.40"
    expect limits(north) == "none, none, 1.20" and north.history().size == 2

    wait(5s)
    tab.click(button)
    expect shown(tab) == if button == "Adopt" { "ΔE 1.40" } else { "None" }
  })
}

// Blue has 1.00 and all colors 1.50, and Ann has typed 1.20 in Blue's form.
fn begin_loosening() -> (Bench, BrowserTab) {
  Mill { north, ann, .. } = Mill()
  north.set_tolerance(ann, none, 1.5)
  north.set_tolerance(ann, :blue, 1)
  tab = open_family(ann, north, "Blue")
  tab.click("Replace or retire")
  tab.type(field, "1.20")
  (north, tab)
}

test "a form that's out of date is refused once after a new sign-in too" with test_tabs {
  (button, left) = each(("Adopt", "1.20"), ("Retire", "borrowed 1.50"))
  is_changed_back = each(false, true)
  play(() => {
    (north, tab) = begin_loosening()
    end_sessions("ann")
    north.set_tolerance(signed_in("admin"), :blue, 0.5)
    if is_changed_back { north.set_tolerance(signed_in("admin"), :blue, 1) }
    (in_force, history) = (if is_changed_back { "1.00" } else { "0.50" }, north.history())
    sign_in_again(tab, "ann")
    tab.click(button)
    expect north.history() == history and north.check_lot("L1", :blue, 1.1) == "Hold at {in_force}"
    expect tab.screen().contains("since you opened")
    expect tab.has_text(css("dialog"), "In force now: ΔE {in_force}")
    tab.click(button)
    expect limits(north) == "1.50, {left}, borrowed 1.50"
  })
}

test "a new sign-in doesn't stop a form whose tolerance is unchanged" with test_tabs {
  play(() => {
    (north, tab) = begin_loosening()
    end_sessions("ann")
    sign_in_again(tab, "ann")
    tab.click("Adopt")
    expect limits(north) == "1.50, 1.20, borrowed 1.50"
  })
}

test "a form that's out of date is refused once after a press that was lost" with test_tabs {
  play(() => {
    (north, tab) = begin_loosening()
    tab.set_network(:lost_request(1000))
    tab.click("Adopt")
    wait(10s)
    north.set_tolerance(signed_in("admin"), :blue, 0.5)
    wait(2m)
    tab.set_network(:ok)
    wait(10s)
    expect tab.screen().contains("may or may not have been saved")
    tab.click("Adopt")
    expect limits(north) == "1.50, 0.50, borrowed 1.50"
    expect tab.screen().contains("since you opened")
    tab.click("Adopt")
    expect limits(north) == "1.50, 1.20, borrowed 1.50"
  })
}

test "a change to all colors shows in a family's open form, and doesn't stop it" with test_tabs {
  play(() => {
    Mill { north, ann, .. } = Mill()
    north.set_tolerance(ann, none, 1)
    tab = open_family(ann, north, "Blue")
    tab.type("Try another cutoff", "1")
    tab.click("Adopt a tolerance")
    expect tab.value(field) == "1.00"
    expect tab.has_text(css("dialog"), "You tried 1.00. The best cutoff is 0.60.")

    north.set_tolerance(signed_in("admin"), none, 2)
    borrowed = "In force now: ΔE 2.00, borrowed from all colors"
    expect becomes_true(15s, () => tab.has_text(css("dialog"), borrowed))
    tab.click("Adopt")
    tab.click("Tolerances")
    history = table_rows(tab, "#history")
    expect history.size == 3 and history[0].starts_with("Blue | Adopted 1.00 | ann")
    expect table_rows(tab, "#families").has("Blue | 0.60 | 0 of 5 | 1.00 | 2 of 5")
  })
}

// ## The table and the history

fn open_tolerances(bench: Bench) -> BrowserTab {
  tab = bench.open_report()
  tab.click("Tolerances")
  tab
}

test "the table sets each family's tolerance beside its best cutoff" with test_tabs {
  play(() => {
    mill = Mill()
    Mill { north, ann, .. } = mill
    north.set_tolerance(ann, none, 1)
    north.set_tolerance(ann, :red, 1.5)
    tab = open_tolerances(north)
    expect table_rows(tab, "#families") == [
      "All colors | 0.70 | 2 of 9 | 1.00 | 4 of 9",
      "Red | 1.50 | 0 of 4 | 1.50 | 0 of 4",
      "Green | None | – | Borrowed 1.00 | 0 of 0",
      "Blue | 0.60 | 0 of 5 | Borrowed 1.00 | 2 of 5",
    ]

    give(mill.ines, mill.id_of("R3"), :failed)
    moved = "Red | 1.20 | 0 of 4 | 1.50 | 1 of 4"
    expect becomes_true(15s, () => table_rows(tab, "#families")[1] == moved)
    tab.click(css("#families a", text: "Red"))
    expect tab.value("Color family") == "red"
  })
}

test "a family with no samples has a row just while it has its own tolerance" with test_tabs {
  play(() => {
    Mill { south, ann, .. } = Mill()
    empty_row: Text = "All colors | None | – | None | –"
    tab = open_tolerances(south)
    expect table_rows(tab, "#families") == [empty_row]
    expect tab.has_text(css("#history"), "No tolerance has been adopted yet.")
    south.set_tolerance(ann, :white, 0)
    expect table_rows(open_tolerances(south), "#families")
      == [empty_row, "White | None | – | 0.00 | 0 of 0"]
    south.set_tolerance(ann, :white, none)
    expect table_rows(open_tolerances(south), "#families") == [empty_row]
  })
}

test "the history has every change, newest first, with who made it and when" with test_tabs {
  play(() => {
    Mill { north, south, ann, .. } = Mill()
    north.set_tolerance(ann, none, 1)
    north.set_tolerance(ann, :red, 1.5)
    south.set_tolerance(ann, :red, 3)
    wait(2h)
    north.set_tolerance(signed_in("admin"), :red, 1.2)
    north.set_tolerance(ann, :red, none)
    expect table_rows(open_tolerances(north), "#history") == [
      "Red | Retired 1.20 | ann | Mar 1, 2027, 11:00 AM",
      "Red | Replaced 1.50 with 1.20 | Lab manager | Mar 1, 2027, 11:00 AM",
      "Red | Adopted 1.50 | ann | Mar 1, 2027, 9:00 AM",
      "All colors | Adopted 1.00 | ann | Mar 1, 2027, 9:00 AM",
    ]
  })
}
