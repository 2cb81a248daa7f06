// What inspectors are told when a sample that they've judged is corrected.
import calls { Edit, Seen }
import tasks
import server/scenarios { TestClient }
import ./account { signed_in }
import ./helpers { Bench, cloth, give }
import ./inspection
import ./main { play }
import ./people { id_of }
import ./reports
import ./samples

with scenarios

// North has S1 to S4, all Navy Twill. Pat and Quin have passed S1 and S2, and Pat has failed S3.
data Panel { north: Bench, pat: TestClient, quin: TestClient, ids: List<Text> }

fn Panel.new() -> Panel {
  north = Bench()
  (pat, quin) = (north.inspector("pat"), north.inspector("quin"))
  ids: List<Text> = [
    north.record("S1", 0.4), north.record("S2", 0.8), north.record("S3", 1.2),
    north.record("S4", 1.6),
  ]
  for id in ids[..2] {
    give(pat, id, :passed)
    give(quin, id, :passed)
  }

  give(pat, ids[2], :failed)
  _ = pat.send(Server.inspection.set_remark(ids[2], Edit.of("", "Too red")))
  Panel { north, pat, quin, ids }
}

// Gives each difference that the server sends them, as "S2 shade: Navy > Ink".
pub fn told(inspector: TestClient) -> List<Text> {
  inspector.send(Server.inspection.worklist()).entries.flat_map(entry => {
    entry.differences.map(
      it => Text("{entry.cloth.label.code} {it.part.name}: {it.was} > {it.now}")
    )
  })
}

test "each inspector is told what has changed since their own verdict" {
  play(() => {
    Panel { north, pat, quin, ids } = Panel()
    north.correct(ids[2], it => { it.shade = "Ink" })
    give(quin, ids[2], :passed)
    north.correct(ids[2], it => { it.shade = "Slate" })
    expect told(pat) == ["S3 shade: Navy > Slate"] and told(quin) == ["S3 shade: Ink > Slate"]
    north.correct(ids[2], it => { it.shade = "Navy" })
    expect told(pat) == [] and told(quin) == ["S3 shade: Ink > Navy"]
  })
}

test "a correction changes no verdict, and none of the lab's figures" {
  play(() => {
    Panel { north, ids, .. } = Panel()
    opinions = north.tess.send(Server.samples.one(ids[2])).opinions
    table = north.tess.send(Server.reports.by_family(north.customer_id))
    scenarios.wait(1h)
    north.correct(ids[2], it => { it.shade = "Ink" })
    expect north.tess.send(Server.samples.one(ids[2])).opinions == opinions
    expect north.tess.send(Server.reports.by_family(north.customer_id)) == table
  })
}

test "a corrected reading gives no notice, and neither does a change that can't be seen" {
  play(() => {
    Panel { north, pat, ids, .. } = Panel()
    north.correct(ids[0], it => { it.reading = 4 })
    north.correct(ids[1], it => { (it.shade, it.fabric) = ("Navy ", "Tw\u{200B}ill") })
    expect told(pat) == []
    north.correct(ids[1], it => { (it.shade, it.reading) = ("navy", 4) })
    expect told(pat) == ["S2 shade: Navy > navy"]
  })
}

test "an inspector who was away at the time is told when they're back" {
  play(() => {
    Panel { north, pat, ids, .. } = Panel()
    (pat_id, south) = (id_of(north.tess, "pat"), north.other_customer("South"))
    north.tess.send(Server.people.move_inspector(pat_id, south.customer_id))
    north.correct(ids[1], it => { it.shade = "Ink" })
    expect told(pat) == []
    north.tess.send(Server.people.move_inspector(pat_id, north.customer_id))
    expect told(pat) == ["S2 shade: Navy > Ink"]
  })
}

test "a manager can delete a sample that's waiting for another look" {
  play(() => {
    Panel { north, pat, ids, .. } = Panel()
    for id in ids[..2] {
      north.correct(id, it => { it.shade = "Ink" })
    }

    signed_in("admin").send(Server.samples.delete(Seen.of(north.report().samples[0])))
    expect told(pat) == ["S2 shade: Navy > Ink"]
  })
}

test "when two answers race with a correction, nobody is left unaware of it" {
  set_time_limit(2m)
  play(() => {
    Panel { north, pat, quin, ids } = Panel()
    north.correct(ids[1], it => { it.shade = "Ink" })
    ink = north.report().samples[1].details
    correcting =
      Server.samples.correct(ids[1], Edit.of(ink, samples.Details { ..ink, shade: "Slate" }))
    judging = Server.inspection.judge(Seen.of(cloth(pat, ids[1])), :failed)
    (inspectors, turn) = ([pat, quin], each(0, 1, 2))
    simulate(only: [], () => {
      statuses = tasks.map_index(3, i => if i == turn {
        north.tess.post_call(correcting).status()
      } else {
        inspectors[if i < turn { i } else { i - 1 }].post_call(judging).status()
      })

      expect statuses[turn] == 200
      for i, inspector in inspectors {
        status = statuses[if i < turn { i } else { i + 1 }]
        expect (status, cloth(inspector, ids[1]).mark?.name else "", told(inspector).join("")) is (
          200,
          "failed",
          "S2 shade: Ink > Slate",
        ) | (400, "passed", "S2 shade: Navy > Slate")
      }
    })
  })
}
