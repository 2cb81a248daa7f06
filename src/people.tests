import tasks
import test_tabs { css }
import server/scenarios { anonymous, checkpoint }
import ./account
import ./customers
import ./helpers/accounts {
  accept, begin_invitation, choose, id_of, invite, invited, mailed_code, person, signed_in,
}
import ./helpers/bench { Bench }
import ./inspection
import ./main { play }
import ./people
import ./reports
import ./reset
import ./roles { Role }

test "a manager invites a colleague, demotes them, and disables them" with scenarios, test_tabs {
  play(() => {
    (office, since) = (signed_in("admin").open_tab("/people"), checkpoint())
    begin_invitation(office, "ann")
    office.type("Their role", "manager")
    office.click("Invite")
    expect accept(mailed_code("ann", since))

    ann = signed_in("ann")
    expect ann.send(Server.account.me()).is_manager
    choose(office, "ann", "Make a technician")
    expect person(ann, "ann")?.role == :technician
    choose(office, "ann", "Disable")
    expect ann.send(Server.people.list()) fails e and e.kind is :signed_out
  })
}

test "a technician invites an inspector, moves them, and withdraws it" with scenarios, test_tabs {
  play(() => {
    (tess, _) = invited("tess", :technician)
    for name in ["North", "South"] { _ = tess.send(Server.customers.add(name)) }
    tab = tess.open_tab("/people")
    begin_invitation(tab, "ines")
    expect not tab.is_visible("Their role")
    tab.type("Their company", "South")
    tab.click("Invite")
    expect tab.has_text(css("tbody tr:first-child"), "South")
    choose(tab, "ines", "Move to")
    tab.click("North")
    expect person(tess, "ines")?.company == "South"
    tab.click("Move")
    expect person(tess, "ines")?.company == "North"
    choose(tab, "ines", "Withdraw the invitation")
    expect not tab.is_visible("ines@example.com")
    expect not tab.is_visible("Change admin@example.com")
  })
}

test "an inspector needs a company, and nobody crosses between one and the lab" with scenarios {
  play(() => {
    admin = signed_in("admin")
    north = admin.send(Server.customers.add("North"))
    ((_, ines), (_, tess)) = (invited("ines", :inspector, north), invited("tess", :technician))
    inviting = Server.people.invite(:inspector, "ivo", "ivo@example.com", none)
    expect admin.send(inviting) fails e and e.message == "Choose the company that they work for."
    expect admin.send(Server.people.set_manager(ines, false)) fails e
      and e.message == "A customer's inspector can't join the lab."
    expect admin.send(Server.people.move_inspector(tess, north)) fails e
      and e.message == "Only an inspector can work for a customer."
    expect admin.send(Server.people.invite(:inspector, "tess", "tess@example.com", north)) fails _
    expect admin.send(Server.people.invite(:technician, "ines", "ines@example.com", none)) fails _
  })
}

test "a technician can't give a role, or change their equals or a manager" with scenarios {
  play(() => {
    ((ann, _), _) = (invited("ann", :technician), invited("bo", :technician))
    inviting = Server.people.invite(:technician, "cy", "cy@example.com", none)
    expect ann.send(inviting) fails e and e.kind is :forbidden
    for other in ann.send(Server.people.list()) {
      expect ann.send(Server.people.set_disabled(other.id, true)) fails e and e.kind is :forbidden
      expect ann.send(Server.people.set_manager(other.id, true)) fails e and e.kind is :forbidden
    }
  })
}

test "a manager can disable another, even the first, but not themselves" with scenarios {
  play(() => {
    ((ann, ann_id), first) = (invited("ann", :manager), signed_in("admin"))
    ann.send(Server.people.set_disabled(id_of(ann, "admin"), true))
    expect first.send(Server.people.list()) fails e and e.kind is :signed_out
    expect ann.send(Server.people.set_disabled(ann_id, true)) fails e and e.kind is :forbidden
  })
}

// ## Crossing between the lab and a customer

// Signs Pat in, and tries one thing that only the lab may do, and one that only an inspector may.
fn expect_pat_to_be(role: Role, customer_id: Str) {
  pat = signed_in("pat")
  statuses = (
    pat.post_call(Server.reports.for_customer(customer_id)).status(),
    pat.post_call(Server.inspection.worklist()).status(),
  )
  expect statuses == if role is :inspector { (403, 200) } else { (200, 403) }
}

test "a disabled account can't be brought back on the other side" with scenarios {
  (role, other) =
    each((Role.inspector, Role.technician), (:technician, :inspector), (:manager, :inspector))
  play(() => {
    admin = signed_in("admin")
    north = admin.send(Server.customers.add("North"))
    (_, id) = invited("pat", role, north)
    admin.send(Server.people.set_disabled(id, true))
    for email in ["pat@example.com", "PAT@Example.com"] {
      expect invite(admin, "pat", other, north, email: email) fails e and e.code == "taken"
    }

    expect admin.send(Server.people.withdraw(id)) fails e and e.code == "in_use"
    if role is :inspector {
      expect admin.send(Server.people.set_manager(id, false)) fails e and e.kind is :invalid
    } else {
      expect admin.send(Server.people.move_inspector(id, north)) fails e and e.kind is :invalid
    }

    admin.send(Server.people.set_disabled(id, false))
    expect_pat_to_be(role, north)
  })
}

test "an invitation that's sent again has the new role, and ends the old link" with scenarios {
  (first, second) = (each(Role.all), each(Role.all))
  play(() => {
    admin = signed_in("admin")
    north = admin.send(Server.customers.add("North"))
    (old_code, new_code) = (invite(admin, "pat", first, north), invite(admin, "pat", second, north))
    expect not accept(old_code) and accept(new_code)
    expect_pat_to_be(second, north)
    expect person(admin, "pat")?.role == second
    expect invite(admin, "pat", first, north) fails e and e.code == "taken"
  })
}

test "when accepting races with a new invitation, just one of them is saved" with scenarios {
  play(() => {
    admin = signed_in("admin")
    north = admin.send(Server.customers.add("North"))
    accepting = Server.reset.set_password(invite(admin, "pat", :technician, north), "a-password")
    inviting = Server.people.invite(:inspector, "Pat", "pat@example.com", north)
    simulate(only: [], () => {
      (accepted, resent) = tasks.all(
        () => anonymous().post_call(accepting).status() == 200,
        () => admin.post_call(inviting).status() == 200,
      )

      pat = person(admin, "pat") else panic("not listed")
      expect accepted != resent
      expect (pat.status, pat.role)
        == if accepted { (:active, :technician) } else { (:invited, :inspector) }
    })
  })
}

// What may be done to Pat's account, and whether a manager does it or a technician.
type Action = invite(Role) | accept | withdraw | set_disabled(Bool) | set_manager(Bool) | move
type History = List<(Action, Bool)> where it.size <= 6

// A plain model of that account.
data Pat { role: Role, has_joined: Bool = false, is_disabled: Bool = false, has_link: Bool = true }
type Refused {}

fn after_action(account: Pat?, action: Action, is_by_manager: Bool) -> Pat? {
  involves_lab = (account is some(pat) and pat.role != :inspector)
    or (action is :invite(role) and role != :inspector)
  if involves_lab and not is_by_manager and action is not :accept { fail Refused {} }

  match (action, account) {
    (:invite(role), none) => Pat { role }
    (:invite(role), some(pat)) if not pat.has_joined and not pat.is_disabled => Pat { role }
    (:accept, some(pat)) if pat.has_link => Pat { ..pat, has_joined: true, has_link: false }
    (:withdraw, some(pat)) if not pat.has_joined => none
    (:set_disabled(is_disabled), some(pat)) => Pat {
      ..pat,
      is_disabled,
      has_link: pat.has_link and not is_disabled,
    }
    (:set_manager(is_manager), some(pat)) if pat.role != :inspector => Pat {
      ..pat,
      role: if is_manager { :manager } else { :technician },
    }
    (:move, some(pat)) if pat.role is :inspector => pat
    else => fail Refused {}
  }
}

test "whatever is done to an account, it stays on the side that it joined" (
  first: Role,
  earlier: History,
  later: History,
) with scenarios {
  set_time_limit(5m)
  play(() => {
    (Bench { caller: tess, customer_id }, admin) = (Bench(), signed_in("admin"))
    var code = invite(admin, "pat", first, customer_id), id = id_of(admin, "pat")
    var model: Pat? = Pat { role: first }, joined_as: Role? = none
    for (action, is_by_manager) in earlier + [(Action.accept, false)] + later {
      staff = if is_by_manager { admin } else { tess }
      var is_refused = false, should_be_refused = false
      {
        match action {
          :invite(role) =>
            (code, id) = (invite(staff, "pat", role, customer_id), id_of(admin, "pat"))
          :accept => is_refused = not accept(code)
          :withdraw => staff.send(Server.people.withdraw(id))
          :set_disabled(is_disabled) => staff.send(Server.people.set_disabled(id, is_disabled))
          :set_manager(is_manager) => staff.send(Server.people.set_manager(id, is_manager))
          :move => staff.send(Server.people.move_inspector(id, customer_id))
        }
      } catch e {
        expect e.kind is :invalid | :forbidden | :not_found
        is_refused = true
      }

      { model = after_action(model, action, is_by_manager) } catch _ { should_be_refused = true }
      expect is_refused == should_be_refused
      listed = admin.send(Server.people.list()).filter(it => it.id == id)
      expect listed.first()?.role == model?.role
      expect listed.all(it => (it.role is :inspector) == (it.company == "North"))
      if model is some(pat) and pat.has_joined and not pat.is_disabled {
        side = joined_as else pat.role
        expect_pat_to_be(side, customer_id)
        joined_as = side
      }
    }
  })
}
