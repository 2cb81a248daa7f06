import calls { Seen }
import tasks
import test_tabs { css }
import server/scenarios { becomes_true, kill, start, wait }
import ./helpers/accounts { end_sessions, sign_in_again }
import ./helpers/bench { Bench, Mill, give }
import ./helpers/screens {
  fill_lot, is_colored, large_answer, last_check, open_lot_form, open_lots, send_slowly, table_rows,
  was_left_out,
}
import ./inspection
import ./main { play }

with scenarios

// North has 1.00 for all colors, and 1.50 for red.
fn adopted() -> Mill {
  mill = Mill()
  mill.north.set_tolerance(mill.ann, none, 1)
  mill.north.set_tolerance(mill.ann, :red, 1.5)
  mill
}

fn listed(bench: Bench, search: Str = "") -> List<Text> {
  bench.checks(search: search).map(it => {
    Text(
      "{it.lot.code} {it.answer.label} at {it.limit}{if it.is_superseded { ", superseded" } else { "" }}"
    )
  })
}

test "a lot ships at or under the tolerance in force for its family, and is held above it" {
  play(() => {
    Mill { north, south, .. } = adopted()
    expect north.check_lot("L1", :red, 1.5) == "Ship at 1.50"
    expect north.check_lot("L2", :red, 1.51) == "Hold at 1.50"
    expect north.check_lot("L3", :blue, 1) == "Ship at 1.00"
    expect north.check_lot("L4", :black, 1.01) == "Hold at 1.00"
    expect south.check_lot("L5", :red, 0) fails e and e.message.contains("manager must adopt one")
    expect north.checks().size == 4 and south.checks().is_empty()
  })
}

test "with no tolerance in force a check is refused, whatever the best cutoff is" {
  play(() => {
    Mill { north, south, ann, .. } = Mill()
    expect north.check_lot("L1", :red, 0.1) fails e
      and e.message == "No tolerance is in force for Red. A manager must adopt one."
    expect north.checks().is_empty()

    south.set_tolerance(ann, :white, 0)
    expect south.check_lot("L1", :white, 0) == "Ship at 0.00"
    expect south.check_lot("L2", :white, 0.01) == "Hold at 0.00"
    expect south.check_lot("L1", :gray, 0) fails e and e.message.contains("manager must adopt one")
    expect listed(south) == ["L2 Hold at 0.00", "L1 Ship at 0.00"]
  })
}

test "a check keeps its answer through new verdicts, tolerances, checks and a restart" {
  play(() => {
    mill = adopted()
    Mill { north, ann, ines, .. } = mill
    expect north.check_lot("L1", :red, 1.4) == "Ship at 1.50"
    give(ines, mill.id_of("R3"), :failed)
    north.set_tolerance(ann, :red, 1.2)
    expect listed(north) == ["L1 Ship at 1.50"]
    expect north.check_lot("l1", :red, 1.4) == "Hold at 1.20"
    north.set_tolerance(ann, :red, none)
    expect north.check_lot("L2", :red, 1.1) == "Hold at 1.00"
    expect listed(north) == ["L2 Hold at 1.00", "l1 Hold at 1.20", "L1 Ship at 1.50, superseded"]

    before = north.checks()
    kill()
    start([])
    expect north.checks() == before and north.history().size == 4
  })
}

test "codes are compared and searched as a sample's are, within one customer" {
  play(() => {
    Mill { north, south, ann, .. } = adopted()
    south.set_tolerance(ann, none, 2)
    _ = north.check_lot("Lot  7", :red, 2)
    _ = north.check_lot("lot\u{a0}7\u{200b}", :blue, 2)
    _ = north.check_lot("LOT 7", :red, 1)
    _ = north.check_lot("Lot 70", :red, 1)
    _ = north.check_lot("Lot 8", :red, 1)
    _ = south.check_lot("Lot 8", :red, 1)
    expect north.checks().map(it => it.is_superseded) == [false, false, false, true, true]
    expect north.checks(search: " lot\u{a0}7").size == 4 and north.checks(search: "red").is_empty()
    expect listed(north, search: "8") == ["Lot 8 Ship at 1.50"]
  })
}

test "one check is given as the list has it, and only under its own customer" {
  play(() => {
    Mill { north, south, .. } = adopted()
    for code in ["L1", "L2", "l1"] { _ = north.check_lot(code, :red, 1) }
    for listed_check in north.checks() {
      expect north.caller.send(Server.lots.one(north.customer_id, listed_check.id)) == listed_check
      expect north.caller.send(Server.lots.one(south.customer_id, listed_check.id)) fails e
        and e.kind is :not_found
    }
  })
}

test "a lot isn't a sample, even if it has a sample's code" {
  play(() => {
    Mill { north, ann, ines, .. } = Mill()
    (samples, worklist) = (north.report().samples, ines.send(Server.inspection.worklist()))
    north.set_tolerance(ann, none, 1)
    expect north.check_lot("B1", :blue, 5) == "Hold at 1.00"
    expect north.report().samples == samples and north.cutoffs() == [0.7, 0.6, 1.5, none]
    expect ines.send(Server.inspection.worklist()) == worklist
    _ = north.check_lot("B6", :blue, 1)
    expect north.record("B6", 1) succeeds
  })
}

test "a check that races with a new tolerance saves the answer that it gave" {
  set_time_limit(2m)
  play(() => {
    Mill { north, ann, .. } = Mill()
    north.set_tolerance(ann, :red, 1.2)
    adopting = Server.tolerances.adopt(Seen.of(north.report(family: :red).own_tolerance), 1.45)
    simulate(only: [], () => {
      (answer, _) = tasks.all(() => north.check_lot("L1", :red, 1.3), () => ann.send(adopting))
      expect answer is "Hold at 1.20" | "Ship at 1.45"
      expect listed(north) == ["L1 {answer}"] and north.history().size == 2
    })
  })
}

test "of three checks of one code at once, only the newest stands" {
  set_time_limit(2m)
  play(() => {
    north = adopted().north
    simulate(only: [], () => {
      _ = tasks.map_index(3, _ => north.check_lot("L1", :red, 1))
      expect north.checks().map(it => it.is_superseded) == [false, true, true]
    })
  })
}

test "a check is saved once, through crashes, disk failures and a restart" {
  set_time_limit(2m)
  play(() => {
    north = adopted().north
    checking = Server.lots.check(north.customer_id, Lot { code: "L1", hue: :red, reading: 1.4 })
    same_call = north.caller.with_header("idempotency-key", "first-check")
    _ = simulate(() => same_call.post_call(checking))
    checked = same_call.send(checking)
    kill()
    start([])
    expect north.checks() == [checked] and listed(north) == ["L1 Ship at 1.50"]
  })
}

// ## The page

test "a technician checks a run of lots, and is told each answer" with test_tabs {
  play(() => {
    tab = open_lot_form(adopted().north)
    fill_lot(tab, "L1", "Red", "1.51")
    tab.click("Check")
    expect large_answer(tab) == ["Hold", "L1 (Red) reads ΔE 1.51. The tolerance is 1.50."]
    expect tab.is_focused("Lot code") and tab.is_visible("Color family: choose one")
    wait(1h)
    fill_lot(tab, "l1", "Blue", "1")
    expect large_answer(tab).is_empty()
    tab.click("Check")
    expect large_answer(tab) == ["Ship", "l1 (Blue) reads ΔE 1.00. The tolerance is 1.00."]
    tab.click("Close")
    expect table_rows(tab, "#checks") == [
      "l1 | Ship | Blue | 1.00 | 1.00 | tess | Mar 1, 2027, 10:00 AM",
      "L1 | Hold Superseded | Red | 1.51 | 1.50 | tess | Mar 1, 2027, 9:00 AM",
    ]
  })
}

test "a reading that's typed during a check doesn't become the next lot's code" with test_tabs {
  play(() => {
    tab = open_lot_form(adopted().north)
    fill_lot(tab, "L1", "Red", "3")
    send_slowly(tab, "L 2 tab 0 . 5")
    expect tab.value("Lot code") == "" and was_left_out(tab, "L2")
    expect tab.value("Reading (ΔE)") == "0.5"
  })
}

test "an answer stays as a plain line once the next lot is begun, however early" with test_tabs {
  play(() => {
    Mill { north, ann, .. } = Mill()
    north.set_tolerance(ann, :red, 1.5)
    tab = open_lot_form(north)
    fill_lot(tab, "L1", "Red", "3.00")
    send_slowly(tab, "L")
    expect last_check(tab) == "Last check: L1, Hold" and tab.value("Lot code") == "L"
    fill_lot(tab, "L2", "Red", "0.50")
    expect last_check(tab) == "Last check: L1, Hold" and large_answer(tab).is_empty()
    tab.click("Check")
    expect large_answer(tab) == ["Ship", "L2 (Red) reads ΔE 0.50. The tolerance is 1.50."]
    expect last_check(tab) == ""

    wait(5s)
    fill_lot(tab, "L3", "Gray", "0.50")
    tab.click("Check")
    expect tab.is_visible("No tolerance is in force for Gray. A manager must adopt one.")
    expect last_check(tab) == "Last check: L2, Ship" and large_answer(tab).is_empty()
    tab.click("Close")
    tab.click("Check a lot")
    expect last_check(tab) == "" and large_answer(tab).is_empty()
  })
}

test "an answer stays a plain line while the next lot's check is on its way" with test_tabs {
  play(() => {
    tab = open_lot_form(adopted().north)
    fill_lot(tab, "L1", "Red", "1")
    tab.click("Check")
    wait(5s)
    fill_lot(tab, "L2", "Red", "3")
    tab.set_network(:late_request(2s))
    tab.click("Check")
    expect last_check(tab) == "Last check: L1, Ship" and large_answer(tab).is_empty()
    wait(5s)
    expect large_answer(tab)[0] == "Hold" and last_check(tab) == ""
  })
}

test "a code that's left out, typed or pasted, begins the next lot too" with test_tabs {
  is_pasted = each(false, true)
  play(() => {
    tab = open_lot_form(adopted().north)
    fill_lot(tab, "L1", "Red", "1")
    tab.set_network(:late_request(300ms))
    tab.click("Check")
    if is_pasted { tab.paste("Lot code", "L2") } else { tab.press("L") }
    tab.press("tab")
    wait(5s)
    expect last_check(tab) == "Last check: L1, Ship" and large_answer(tab).is_empty()
  })
}

test "the form's answer is marked once a colleague's check supersedes it" with test_tabs {
  (is_next_begun, search) = (each(false, true), each("", "L9"))
  play(() => {
    Mill { north, ann, .. } = adopted()
    (colleague, tab) = (north.used_by(ann), open_lots(north))
    tab.type("Find by code", search)
    wait(2s)
    tab.click("Check a lot")
    fill_lot(tab, "L1", "Red", "0.50")
    tab.click("Check")
    if is_next_begun { tab.press("L") }
    _ = colleague.check_lot("L2", :red, 3)
    wait(5s)
    expect is_colored(tab) and not tab.has_text(css("dialog"), "Superseded")

    _ = colleague.check_lot("l1", :red, 3)
    expect becomes_true(1s, () => not is_colored(tab))
    if is_next_begun {
      expect last_check(tab) == "Last check: L1, Ship Superseded"
    } else {
      expect large_answer(tab)
        == ["Ship", "Superseded", "L1 (Red) reads ΔE 0.50. The tolerance is 1.50."]
    }
  })
}

test "an answer that's superseded while they're signed out is marked afterward" with test_tabs {
  play(() => {
    Mill { north, ann, .. } = adopted()
    tab = open_lot_form(north)
    fill_lot(tab, "L1", "Red", "0.50")
    tab.click("Check")
    end_sessions("tess")
    _ = north.used_by(ann).check_lot("L1", :red, 3)
    sign_in_again(tab, "tess")
    expect large_answer(tab)[..2] == ["Ship", "Superseded"] and not is_colored(tab)
  })
}

test "a refused check says that a manager must adopt one, and shows no answer" with test_tabs {
  play(() => {
    Mill { north, ann, .. } = Mill()
    north.set_tolerance(ann, :red, 1.5)
    tab = open_lot_form(north)
    fill_lot(tab, "L1", "Red", "1")
    tab.click("Check")
    wait(1m)
    fill_lot(tab, "L2", "Gray", "0")
    tab.click("Check")
    expect tab.is_visible("No tolerance is in force for Gray. A manager must adopt one.")
    expect large_answer(tab).is_empty() and listed(north) == ["L1 Ship at 1.50"]
  })
}

test "a lot needs a valid code and reading, and a family" with test_tabs {
  play(() => {
    north = adopted().north
    tab = open_lot_form(north)
    attempts: [(Str, Str?, Str)] = [
      ("L1", none, "1"),
      (" ", "Red", "1"),
      ("L123456789012345678901234", "Red", "1"),
      ("L1", "Red", "100"),
      ("L1", "Red", "1.005"),
      ("L1", "Red", "-1"),
    ]

    for (code, family, reading) in attempts {
      fill_lot(tab, code, family, reading)
      tab.click("Check")
      expect tab.count(css(".field-error")) == 1 and north.checks().is_empty()
    }
  })
}

test "a lost reply doesn't check a lot twice, or change its answer" with test_tabs {
  play(() => {
    Mill { north, ann, .. } = adopted()
    tab = open_lot_form(north)
    fill_lot(tab, "L1", "Red", "1.4")
    tab.set_network(each(:lost_reply(1), :repeat(5s)))
    tab.click("Check")
    north.set_tolerance(ann, :red, 1.2)
    wait(45s)
    expect large_answer(tab)[0] == "Ship" and listed(north) == ["L1 Ship at 1.50"]
  })
}

test "the checks are paged with the newest first, and a search covers every page" with test_tabs {
  play(() => {
    Mill { north, south, .. } = adopted()
    expect open_lots(south).has_text(css("#checks"), "No lot has been checked yet.")
    for number in 0..=30 { _ = north.check_lot("L{number % 30}", :red, 1) }
    (tab, codes) = (open_lots(north), css("#checks tbody tr > :first-child"))
    expect tab.texts(codes).size == 25 and tab.texts(codes)[..2] == ["L0", "L29"]
    tab.click(css("#checks button", text: "2"))
    expect tab.texts(codes) == ["L5", "L4", "L3", "L2", "L1", "L0"]
    expect tab.count(css("tr:last-child .badge", text: "Superseded")) == 1
    tab.type("Find by code", "l3")
    wait(2s)
    expect tab.texts(codes) == ["L3"]
    tab.type("Find by code", "L99")
    wait(2s)
    expect tab.has_text(css("#checks"), "No results") and not tab.is_visible("L3")
  })
}
