import server/access_test
import server/scenarios { anonymous }
import server/two_worlds
import ./account { signed_in }
import ./helpers { give, navy }
import ./main { play }
import ./people { invited }
import ./customers
import ./samples

// This fails if a user can see or change what's another's, or use what's only for staff. It finds
// each export by itself, so keep it when you replace the example. If the app is meant to share
// something, list that here.
test "each route keeps users apart" with scenarios {
  set_time_limit(5m)
  access_test.run(play, set_up_users, [:shared("/_calls/reset/*")])
}

// The test above lets a `:shared` route send anything. This one plays a scene twice, changing only
// a secret, and fails if any route then sends an outsider something different. Copy it for each
// thing that your app hides, such as a private title or a bid.
test "only staff can tell what a member's email address is" with scenarios {
  set_time_limit(5m)
  two_worlds.run(play, worlds => {
    admin = signed_in("admin")
    north = admin.send(Server.customers.add("North"))
    (bo, _) = invited("bo", :inspector, north)
    _ = worlds.secretly_either(
      owner: admin,
      outsiders: [bo, anonymous()],
      () => admin.post_call(Server.people.invite(:inspector, "Ann", "ann@example.com", north)),
      () => admin.post_call(Server.people.invite(:inspector, "Ann", "amy@example.com", north)),
    )
  })
}

// List what a lower role may use after `except`, so that a route that's added later is refused too.
const only_for_managers = """
  /_calls/people/* except /_calls/people/list /_calls/people/invite /_calls/people/withdraw
  /_calls/people/set_disabled /_calls/people/move_inspector
  """

// This is called for each of two users, on one server. If the test can't make an export work, it
// prints a line to add here, and a release waits for that.
fn set_up_users(name: Str) -> access_test.Customer {
  admin = signed_in("admin")
  company = admin.send(Server.customers.add("{name} mills"))
  (user, _) = invited(name, :inspector, company)
  give(user, admin.send(Server.samples.record(company, navy("{name}-1", 1.25))), :passed)
  (signed_out, _) = invited("old-{name}", :inspector, company)
  expect signed_out.post("/_calls/sign_out", "").status() == 204
  ((clerk, _), (leaver, leaver_id)) =
    (invited("clerk-{name}", :technician), invited("left-{name}", :technician))
  access_test.Customer {
    people: [user],
    staff: [copy admin, copy clerk],  // They may see every user's data.
    staff_only: [
      "/_calls/people/*", "/_calls/customers/*", "/_calls/samples/*", "/_calls/reports/*",
    ],
    refused: [(signed_out, "/_calls/account/me"), (clerk, only_for_managers)],
    leavers: [(leaver, admin.new_call(Server.people.set_disabled(leaver_id, true)))],
  }
}
