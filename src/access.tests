import server/access_test
import server/scenarios { TestClient, anonymous }
import server/two_worlds
import ./customers
import ./helpers/accounts { invited, signed_in }
import ./helpers/bench { Bench, Mill, cloth, give, navy }
import ./inspection
import ./lots
import ./main { play }
import ./people
import ./reports
import ./samples
import ./tolerances

// This fails if an inspector can see or change what's another company's, or use what's only for the
// lab. It finds each export by itself.
test "each route keeps users apart" with scenarios {
  set_time_limit(5m)
  access_test.run(play, set_up_users, [:shared("/_calls/reset/*")])
}

// Each of the next tests plays a scene twice, changing only a secret, and fails if any route then
// sends an outsider something different.
test "nothing that an inspector reads or does tells them a reading or a cutoff" with scenarios {
  set_time_limit(5m)
  two_worlds.run(play, worlds => {
    north = Bench()
    ines = north.inspector("ines")
    _ = worlds.secretly_either(
      owner: north.caller,
      outsiders: [copy ines, anonymous()],
      () => north.caller.post_call(Server.samples.record(north.customer_id, navy("N-1", 0.35))),
      () => north.caller.post_call(Server.samples.record(north.customer_id, navy("N-1", 4.75))),
    )
    _ = north.record("N-2", 1)
    send_writes(ines, north.customer_id)
  })
}

test "an inspector can't tell that a reading which they judged has been corrected" with scenarios {
  set_time_limit(5m)
  two_worlds.run(play, worlds => {
    north = Bench()
    (ines, id) = (north.inspector("ines"), north.record("N-1", 1))
    give(ines, id, :passed)
    correcting = Server.samples.correct(id, calls.Edit.of(navy("N-1", 1), navy("N-1", 4.75)))
    _ = worlds.secretly(
      owner: north.caller,
      outsiders: [copy ines],
      () => north.caller.post_call(correcting),
    )
    _ = ines.send(Server.inspection.worklist())
    north.correct(id, it => { it.shade = "Ink" })
    send_writes(ines, north.customer_id)
  })
}

test "an inspector can't tell what a colleague's verdict is" with scenarios {
  set_time_limit(5m)
  two_worlds.run(play, worlds => {
    north = Bench()
    (ines, ivo) = (north.inspector("ines"), north.inspector("ivo"))
    seen = calls.Seen.of(cloth(ivo, north.record("N-1", 1)))
    _ = worlds.secretly(
      owner: ivo,
      outsiders: [copy ines],
      () => ivo.post_call(Server.inspection.judge(seen, :failed)),
    )
    send_writes(ines, north.customer_id)
  })
}

test "an inspector can't tell that another company has a sample, even by its code" with scenarios {
  set_time_limit(5m)
  two_worlds.run(play, worlds => {
    north = Bench()
    (ines, south) = (north.inspector("ines"), north.other_customer("South"))
    _ = worlds.secretly(
      owner: north.caller,
      outsiders: [copy ines],
      () => south.caller.post_call(Server.samples.record(south.customer_id, navy("A-1", 2))),
    )
    _ = north.record("A-1", 1)
    send_writes(ines, north.customer_id)
  })
}

test "an inspector can't tell that a tolerance has been adopted" with scenarios {
  set_time_limit(5m)
  two_worlds.run(play, worlds => {
    north = Bench()
    (ines, admin) = (north.inspector("ines"), signed_in("admin"))
    seen = calls.Seen.of(north.report().own_tolerance)
    _ = worlds.secretly(
      owner: admin,
      outsiders: [copy ines, anonymous()],
      () => admin.post_call(Server.tolerances.adopt(seen, 1.25)),
    )
    _ = north.record("N-1", 1)
    send_writes(ines, north.customer_id)
  })
}

test "an inspector can't tell that a lot has been checked, even by its code" with scenarios {
  set_time_limit(5m)
  two_worlds.run(play, worlds => {
    north = Bench()
    ines = north.inspector("ines")
    north.set_tolerance(signed_in("admin"), none, 1)
    checking =
      Server.lots.check(north.customer_id, lots.Lot { code: "N-1", hue: :blue, reading: 5 })
    _ = worlds.secretly(
      owner: north.caller,
      outsiders: [copy ines, anonymous()],
      () => north.caller.post_call(checking),
    )
    _ = north.record("N-1", 1)
    send_writes(ines, north.customer_id)
  })
}

test "an inspector is refused tolerances and lots in the same words for any customer"
    with scenarios {
  play(() => {
    Mill { north, south, ann, ines, .. } = Mill()
    north.set_tolerance(ann, none, 1)
    _ = north.check_lot("B1", :blue, 5)
    check_id = north.checks()[0].id
    words = "That's only for the lab's staff."
    for bench in [copy north, south] {
      (seen, as_ines) = (calls.Seen.of(bench.report().own_tolerance), bench.used_by(ines))
      expect ines.send(Server.tolerances.adopt(seen, 2)) fails e and e.message == words
      expect ines.send(Server.tolerances.retire(seen)) fails e and e.message == words
      expect ines.send(Server.reports.by_family(bench.customer_id)) fails e and e.message == words
      expect as_ines.report(family: :blue) fails e and e.message == words
      expect as_ines.history() fails e and e.message == words
      expect as_ines.checks() fails e and e.message == words
      expect ines.send(Server.lots.one(bench.customer_id, check_id)) fails e and e.message == words
      expect as_ines.check_lot("B1", :blue, 1) fails e and e.message == words
    }

    expect north.history().size == 1 and north.checks().size == 1
  })
}

test "only the lab can tell what someone's email address is" with scenarios {
  set_time_limit(5m)
  two_worlds.run(play, worlds => {
    north = Bench()
    (bo, _) = (north.inspector("bo"), north.record("N-1", 1))
    Bench { caller: tess, customer_id } = north
    _ = worlds.secretly_either(
      owner: tess,
      outsiders: [copy bo, anonymous()],
      () => tess.post_call(Server.people.invite(:inspector, "Ann", "ann@example.com", customer_id)),
      () => tess.post_call(Server.people.invite(:inspector, "Ann", "amy@example.com", customer_id)),
    )
    send_writes(bo, customer_id)
  })
}

// Sends the writes for which two_worlds can't make up arguments.
fn send_writes(inspector: TestClient, customer_id: Str) {
  for entry in inspector.send(Server.inspection.worklist()).entries {
    give(inspector, entry.cloth.id, :passed)
    _ = inspector.send(Server.inspection.set_remark(entry.cloth.id, calls.Edit.of("", "Close")))

    // An edit says what it began from, so its refusal mustn't confirm a guess at the reading.
    guess = navy(entry.cloth.label.code, 0.35)
    correcting = Server.samples.correct(entry.cloth.id, calls.Edit.of(guess, guess))
    expect inspector.send(correcting) fails e and e.kind is :forbidden
  }

  renaming = Server.customers.rename(customer_id, calls.Edit.of("North", "Mine"))
  expect inspector.send(renaming) fails e and e.kind is :forbidden
  guess = tolerances.Tolerance { customer_id, family: none, limit: none, change_id: none }
  expect inspector.send(Server.tolerances.retire(calls.Seen.of(guess))) fails e
    and e.kind is :forbidden
  lot = lots.Lot { code: "N-1", hue: :blue, reading: 1 }
  expect inspector.send(Server.lots.check(customer_id, lot)) fails e and e.kind is :forbidden
  expect inspector.send(Server.people.move_inspector("someone", customer_id)) fails e
    and e.kind is :forbidden
}

// List what a lower role may use after `except`, so that a route that's added later is refused too.
const only_for_managers = """
  /_calls/people/* /_calls/tolerances/*
  except /_calls/people/list /_calls/people/invite /_calls/people/withdraw
  /_calls/people/set_disabled /_calls/people/move_inspector /_calls/people/addresses_lost
  /_calls/tolerances/history
  """

// This is called for each of two users, on one server. If the test can't make an export work, it
// prints a line to add here, and a release waits for that.
fn set_up_users(name: Str) -> access_test.Customer {
  admin = signed_in("admin")
  company = admin.send(Server.customers.add("{name} mills"))
  (user, _) = invited(name, :inspector, company)
  (signed_out, _) = invited("old-{name}", :inspector, company)
  expect signed_out.post("/_calls/sign_out", "").status() == 204
  ((clerk, _), (leaver, leaver_id)) =
    (invited("clerk-{name}", :technician), invited("left-{name}", :technician))
  give(user, admin.send(Server.samples.record(company, navy("{name}-1", 1.25))), :passed)
  access_test.Customer {
    people: [user],
    staff: [copy admin, copy clerk],  // They may see every user's data.
    staff_only: [
      "/_calls/people/*", "/_calls/customers/*", "/_calls/samples/*", "/_calls/reports/*",
      "/_calls/tolerances/*", "/_calls/lots/*",
    ],
    refused: [(signed_out, "/_calls/account/me"), (clerk, only_for_managers)],
    leavers: [(leaver, admin.new_call(Server.people.set_disabled(leaver_id, true)))],
  }
}
