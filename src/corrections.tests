// What inspectors are told when a sample that they've judged is corrected.
import calls { Edit, Seen }
import tasks
import test_tabs { css }
import server/scenarios { TestClient, becomes_true, kill, start, wait }
import ../share/sample { Details }
import ./helpers/accounts { id_of, signed_in }
import ./helpers/bench { Bench, cloth, differences_sent, give }
import ./helpers/screens { cards, counts, figures, open_pile }
import ./inspection
import ./main { play }
import ./people
import ./reports
import ./samples

with scenarios

// North has S1 to S4, all Navy Twill. Pat and Quin have passed S1 and S2, and Pat has failed S3.
data Panel { north: Bench, pat: TestClient, quin: TestClient, ids: List<Text> }

fn Panel.new() -> Panel {
  north = Bench()
  (pat, quin) = (north.inspector("pat"), north.inspector("quin"))
  ids: List<Text> = [
    north.record("S1", 0.4), north.record("S2", 0.8), north.record("S3", 1.2),
    north.record("S4", 1.6),
  ]
  for id in ids[..2] {
    give(pat, id, :passed)
    give(quin, id, :passed)
  }

  give(pat, ids[2], :failed)
  _ = pat.send(Server.inspection.set_remark(ids[2], Edit.of("", "Too red")))
  Panel { north, pat, quin, ids }
}

test "each inspector is told what has changed since their own verdict" {
  play(() => {
    Panel { north, pat, quin, ids } = Panel()
    north.correct(ids[2], it => { it.shade = "Ink" })
    give(quin, ids[2], :passed)
    north.correct(ids[2], it => { it.shade = "Slate" })
    expect differences_sent(pat) == ["S3 shade: Navy > Slate"]
      and differences_sent(quin) == ["S3 shade: Ink > Slate"]
    north.correct(ids[2], it => { it.shade = "Navy" })
    expect differences_sent(pat) == [] and differences_sent(quin) == ["S3 shade: Ink > Navy"]
  })
}

test "a correction changes no verdict, and none of the lab's figures" {
  play(() => {
    Panel { north, ids, .. } = Panel()
    opinions = north.caller.send(Server.samples.one(ids[2])).opinions
    table = north.caller.send(Server.reports.by_family(north.customer_id))
    wait(1h)
    north.correct(ids[2], it => { it.shade = "Ink" })
    expect north.caller.send(Server.samples.one(ids[2])).opinions == opinions
    expect north.caller.send(Server.reports.by_family(north.customer_id)) == table
  })
}

test "a corrected reading gives no notice, and neither does a change that can't be seen" {
  play(() => {
    Panel { north, pat, ids, .. } = Panel()
    north.correct(ids[0], it => { it.reading = 4 })
    north.correct(ids[1], it => { (it.shade, it.fabric) = ("Navy ", "Tw\u{200B}ill") })
    expect differences_sent(pat) == []
    north.correct(ids[1], it => { (it.shade, it.reading) = ("navy", 4) })
    expect differences_sent(pat) == ["S2 shade: Navy > navy"]
  })
}

test "an inspector who was away at the time is told when they're back" {
  play(() => {
    Panel { north, pat, ids, .. } = Panel()
    (pat_id, south) = (id_of(north.caller, "pat"), north.other_customer("South"))
    north.caller.send(Server.people.move_inspector(pat_id, south.customer_id))
    north.correct(ids[1], it => { it.shade = "Ink" })
    expect differences_sent(pat) == []
    north.caller.send(Server.people.move_inspector(pat_id, north.customer_id))
    expect differences_sent(pat) == ["S2 shade: Navy > Ink"]
  })
}

test "a manager can delete a sample that's waiting for another look" {
  play(() => {
    Panel { north, pat, ids, .. } = Panel()
    for id in ids[..2] {
      north.correct(id, it => { it.shade = "Ink" })
    }

    signed_in("admin").send(Server.samples.delete(Seen.of(north.report().samples[0])))
    expect differences_sent(pat) == ["S2 shade: Navy > Ink"]
  })
}

test "when two answers race with a correction, nobody is left unaware of it" {
  set_time_limit(2m)
  play(() => {
    Panel { north, pat, quin, ids } = Panel()
    north.correct(ids[1], it => { it.shade = "Ink" })
    ink = north.report().samples[1].details
    correcting = Server.samples.correct(ids[1], Edit.of(ink, Details { ..ink, shade: "Slate" }))
    judging = Server.inspection.judge(Seen.of(cloth(pat, ids[1])), :failed)
    (inspectors, turn) = ([pat, quin], each(0, 1, 2))
    simulate(only: [], () => {
      statuses = tasks.map_index(3, i => if i == turn {
        north.caller.post_call(correcting).status()
      } else {
        inspectors[if i < turn { i } else { i - 1 }].post_call(judging).status()
      })

      expect statuses[turn] == 200
      for i, inspector in inspectors {
        status = statuses[if i < turn { i } else { i + 1 }]
        expect (
          status,
          cloth(inspector, ids[1]).mark?.name else "",
          differences_sent(inspector).join(""),
        ) is (200, "failed", "S2 shade: Ink > Slate") | (400, "passed", "S2 shade: Navy > Slate")
      }
    })
  })
}

// ## The page

test "a corrected sample moves to Look again, and its verdicts still count" with test_tabs {
  play(() => {
    Panel { north, pat, quin, ids } = Panel()
    expect pat.open_tab("/").texts(css("[role=tab]"))
      == ["To judge (1)", "Look again (0)", "Judged (3)"]
    north.correct(ids[1], it => { it.shade = "Ink" })
    if each(false, true) {
      kill()
      start([])
    }

    expect counts(pat) == "1, 1, 2" and counts(quin) == "2, 1, 1"
    tab = open_pile(pat, "Look again (1)")
    expect cards(tab) == "S2 | Shade: was Navy, now Ink | Pass"
    tab.click("Judged (2)")
    expect cards(tab) == "S1 | Pass | S3 | Fail | “Too red”"
    tab.type("Find a sample", "ink")
    expect cards(tab) == "S2 | Shade: was Navy, now Ink | Pass"
    expect figures(north.open_report()) == "ΔE 0.80 | 3 of 3 | 3 | 1"
  })
}

test "an answer clears only that inspector's notice, even if it's the same one" with test_tabs {
  play(() => {
    Panel { north, pat, quin, ids } = Panel()
    north.correct(ids[1], it => { it.shade = "Ink" })
    open_pile(pat, "Look again (1)").click("Pass S2")
    expect counts(pat) == "1, 0, 3" and counts(quin) == "2, 1, 1"
    open_pile(quin, "Look again (1)").click("Fail S2")
    expect counts(quin) == "2, 0, 2" and north.report().samples[1].tally.is_tied()
    expect figures(north.open_report()) == "ΔE 0.40 | 2 of 2 | 2 | 2"

    north.correct(ids[1], it => { it.shade = "Slate" })
    expect cards(open_pile(pat, "Look again (1)")) == "S2 | Shade: was Ink, now Slate | Pass"
    expect cards(open_pile(quin, "Look again (1)")) == "S2 | Shade: was Ink, now Slate | Fail"
  })
}

test "several corrections show only then and now, and a remark moves nothing" with test_tabs {
  play(() => {
    Panel { north, pat, quin, ids } = Panel()
    north.correct(ids[2], it => { it.fabric = "Satin" })
    expect cards(quin.open_tab("/")) == "S3 | S4"
    north.correct(ids[2], it => { (it.fabric, it.hue) = ("Poplin", :purple) })
    notice = "Fabric: was Twill, now Poplin | Color family: was Blue, now Purple"
    tab = open_pile(pat, "Look again (1)")
    expect cards(tab) == "S3 | {notice} | Fail | “Too red”"
    tab.click("Remark on S3")
    tab.type("What you saw on S3", "Too dull")
    tab.click("Save")
    expect cards(tab) == "S3 | {notice} | Fail | “Too dull”" and counts(pat) == "1, 1, 2"
    expect cards(quin.open_tab("/")) == "S3 | S4"

    tab.click("Fail S3")
    tab.click("Judged (3)")
    expect cards(tab) == "S1 | Pass | S2 | Pass | S3 | Fail | “Too dull”"
    expect cards(quin.open_tab("/")) == "S3 | S4"
  })
}

test "there's no notice once it's corrected back, or if that came before the verdict"
    with test_tabs {
  play(() => {
    Panel { north, pat, ids, .. } = Panel()
    for shade in ["Ink", "Navy"] {
      north.correct(ids[0], it => { it.shade = shade })
    }

    expect counts(pat) == "1, 0, 3"
    north.correct(ids[3], it => { it.shade = "Ink" })
    tab = pat.open_tab("/")
    tab.click("Pass S4")
    expect counts(pat) == "0, 0, 4"
    tab.click("Judged (4)")
    expect cards(tab) == "S1 | Pass | S2 | Pass | S3 | Fail | “Too red” | S4 | Pass"
    tab.click("Look again (0)")
    expect tab.is_visible("Nothing to look at again")
  })
}

test "a search goes by what the samples are now, and never by a reading" with test_tabs {
  play(() => {
    Panel { north, pat, ids, .. } = Panel()
    north.correct(ids[1], it => { (it.shade, it.fabric) = ("Ink", "Satin") })
    north.correct(ids[3], it => { it.fabric = "Satin" })
    tab = pat.open_tab("/")
    tab.type("Find a sample", "satin")
    expect cards(tab) == "S2 | Shade: was Navy, now Ink | Fabric: was Twill, now Satin | Pass | S4"
    tab.type("Find a sample", "navy")
    expect tab.texts(css(".cloth h2")) == ["S1", "S3", "S4"]
    tab.type("Find a sample", "0.80")
    expect tab.is_visible("No sample matches")
  })
}

test "a cleared fabric is told as none, and taking the verdict back ends the notice"
    with test_tabs {
  play(() => {
    Panel { north, pat, ids, .. } = Panel()
    north.correct(ids[1], it => { it.fabric = each("", " ") })
    tab = open_pile(pat, "Look again (1)")
    expect cards(tab) == "S2 | Fabric: was Twill, now none | Pass"
    tab.click("Take back S2")
    expect cards(tab) == "S2" and not tab.is_visible("Fabric: was Twill, now none")
    expect counts(pat) == "2, 0, 2"
    tab.click("To judge (2)")
    expect cards(tab) == "S2 | S4"
  })
}

test "a press that a second correction overtakes is refused, and the notice stays" with test_tabs {
  play(() => {
    Panel { north, pat, ids, .. } = Panel()
    north.correct(ids[1], it => { it.shade = "Ink" })
    tab = open_pile(pat, "Look again (1)")
    tab.set_network(:late_request(2s))
    tab.click("Pass S2")
    north.correct(ids[1], it => { it.shade = "Slate" })
    wait(10s)
    expect tab.has_text(css("body"), "has changed since") and counts(pat) == "1, 1, 2"
    expect cards(tab) == "S2 | Shade: was Navy, now Slate | Pass"
  })
}

test "a correction takes a card out of Judged as they watch, even one just pressed" with test_tabs {
  play(() => {
    Panel { north, quin, ids, .. } = Panel()
    tab = open_pile(quin, "Judged (2)")
    tab.click("Fail S2")
    tab.click("Remark on S1")
    tab.type("What you saw on S1", "A bit red")
    for id in ids[..2] {
      north.correct(id, it => { it.shade = "Ink" })
    }

    expect becomes_true(15s, () => tab.is_visible("Look again (2)"))
    expect cards(tab) == "" and tab.is_visible("Your verdicts need another look")
    tab.click("Look again (2)")
    tab.click("Remark on S1")
    expect tab.value("What you saw on S1") == "A bit red"
  })
}
