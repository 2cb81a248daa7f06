import tasks
import server/scenarios
import ./account { signed_in }
import ./helpers { Bench, Mill, give, navy }
import ./main { play }
import ./samples

with scenarios

// Gives what's in force for all colors, Blue and Red.
fn limits(bench: Bench) -> Text {
  families: [Family] = [none, :blue, :red]
  words = families.map(family => match bench.report(family: family).in_force {
    some(found) => Text("{if found.is_borrowed { "borrowed " } else { "" }}{found.limit}")
    none => "none"
  })

  words.join(", ")
}

test "a family has its own tolerance, or else borrows the one for all colors" {
  play(() => {
    Mill { north, south, ann, .. } = Mill()
    expect limits(north) == "none, none, none"
    north.set_tolerance(ann, :red, 1.5)
    expect limits(north) == "none, none, 1.50"
    north.set_tolerance(ann, none, 1)
    expect limits(north) == "1.00, borrowed 1.00, 1.50"
    expect limits(south) == "none, none, none" and south.history().is_empty()
    north.set_tolerance(ann, :red, none)
    north.set_tolerance(ann, :blue, 1)
    expect limits(north) == "1.00, 1.00, borrowed 1.00"
    north.set_tolerance(ann, none, none)
    expect limits(north) == "none, 1.00, none"
  })
}

test "adopting the same value again, or retiring nothing, adds no entry" {
  play(() => {
    Mill { south, ann, .. } = Mill()
    south.set_tolerance(ann, :white, none)
    for _ in 0..2 { south.set_tolerance(ann, :white, 0) }
    expect south.history().size == 1
    for _ in 0..2 { south.set_tolerance(ann, :white, none) }
    expect south.history().map(entry => entry.now) == [none, some(Reading(0))]
  })
}

test "a technician can't adopt, replace or retire a tolerance" {
  play(() => {
    Mill { north, ann, .. } = Mill()
    north.set_tolerance(ann, :red, 1.5)
    attempts: [(Family, Reading?)] = [(:blue, 1), (:red, 1.2), (:red, 1.5), (:red, none)]
    for (family, limit) in attempts {
      expect north.set_tolerance(north.tess, family, limit) fails e
        and e.message == "Only a manager can change a tolerance."
    }

    expect limits(north) == "none, none, 1.50" and north.history().size == 1
  })
}

test "no verdict, correction or deletion changes a tolerance" {
  play(() => {
    mill = Mill()
    Mill { north, ann, ines, .. } = mill
    north.set_tolerance(ann, :red, 1.5)
    give(ines, mill.id_of("R3"), :failed)
    red = samples.Details { ..navy("R1", 0.7), hue: :red }
    _ = ann.send(Server.samples.correct(mill.id_of("R1"), calls.Edit.of(red, navy("R1", 3))))
    for sample in north.report(family: :red).samples {
      ann.send(Server.samples.delete(Seen.of(sample)))
    }

    expect limits(north) == "none, none, 1.50" and north.history().size == 1
  })
}

test "a change is refused if the tolerance has changed since it was seen, even back again" {
  play(() => {
    Mill { north, ann, .. } = Mill()
    seen = Seen.of(north.report(family: :red).own_tolerance)
    north.set_tolerance(ann, :red, 1.2)
    expect ann.send(Server.tolerances.retire(seen)) fails e
      and e.message.starts_with("This tolerance has been changed to 1.20 since")
    north.set_tolerance(ann, :red, none)
    expect ann.send(Server.tolerances.adopt(seen, 1.4)) fails e
      and e.message.starts_with("This tolerance has been retired since")
    expect north.history().size == 2
  })
}

test "of two managers who replace a tolerance at once, one succeeds" {
  play(() => {
    Mill { north, ann, .. } = Mill()
    (managers, seen) = ([ann, signed_in("admin")], Seen.of(north.report().own_tolerance))
    values: [Reading] = [1.2, 1.4]
    simulate(only: [], () => {
      statuses = tasks.map_index(2, i => {
        managers[i].post_call(Server.tolerances.adopt(seen, values[i])).status()
      })

      expect statuses.sorted() == [200, 400]
      winner = if statuses[0] == 200 { 0 } else { 1 }
      expect north.history().map(entry => (entry.now, entry.changed_by))
        == [(some(values[winner]), Text(["ann", "Lab manager"][winner]))]
      expect north.report().in_force?.limit == values[winner]
    })
  })
}
