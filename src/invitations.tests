// An invitation lasts only as long as its sender's right to send it.
import tasks
import test_tabs { BrowserTab, css }
import server/scenarios { TestClient, anonymous, checkpoint, kill, start, wait }
import ./customers
import ./helpers/accounts {
  accept, begin_invitation, choose, id_of, mailed_code, person, signed_in,
}
import ./helpers/bench { Bench, Office, cloth, give }
import ./helpers/old_releases { play_on_old_data }
import ./helpers/screens { table_rows }
import ./main { play }
import ./people
import ./reset
import ./roles { Role }

with scenarios, test_tabs

test "a manager who is disabled or demoted can't come back by a second address" {
  is_demoted = each(false, true)
  play(() => {
    office = Office()
    code = office.invite(office.bo, "x", :manager)
    if is_demoted {
      office.admin.send(Server.people.set_manager(office.bo_id, false))
    } else {
      office.admin.send(Server.people.set_disabled(office.bo_id, true))
    }

    expect not accept(code)
    expect person(office.admin, "x") is none
  })
}

test "a disabled technician lets in no more inspectors, and one who has joined still counts" {
  play(() => {
    office = Office()
    north = office.north
    expect accept(office.invite(north.caller, "i", :inspector))
    code = office.invite(north.caller, "j", :inspector)
    give(signed_in("i"), north.record("N-1", 1.2), :passed)
    office.admin.send(Server.people.set_disabled(id_of(office.admin, "tess"), true))

    expect not accept(code)
    expect person(office.admin, "i") is some(i) and i.status is :active and i.invited_by == "tess"
    expect north.used_by(office.admin).report().cutoff == 1.2
  })
}

test "an ended invitation doesn't come back with its sender, but its address is free" {
  is_demoted = each(false, true)
  play(() => {
    office = Office()
    code = office.invite(office.bo, "x", :manager)
    for has_lost in [true, false] {
      if is_demoted {
        office.admin.send(Server.people.set_manager(office.bo_id, not has_lost))
      } else {
        office.admin.send(Server.people.set_disabled(office.bo_id, has_lost))
      }
    }

    // Nor does "Get a new link" bring one.
    wait(11m)
    since = checkpoint()
    anonymous().send(Server.reset.send_link("x@example.com"))
    wait(1m)
    expect since.outgoing_calls("MAIL").is_empty()
    expect not accept(code) and person(office.admin, "x") is none

    fresh_code = office.invite(office.admin, "x", :inspector)
    expect not accept(code) and accept(fresh_code)
    x = person(office.admin, "x") else panic("not listed")
    expect (x.role, x.company, x.invited_by) == (:inspector, "North", "Lab manager")
  })
}

test "sending an invitation again takes it over, and changing the invitee doesn't" {
  play(() => {
    office = Office()
    south_id = office.admin.send(Server.customers.add("South"))
    _ = office.invite(office.bo, "x", :technician)
    resent = office.invite(office.admin, "x", :technician)
    promoted = office.invite(office.bo, "y", :technician)
    office.admin.send(Server.people.set_manager(id_of(office.admin, "y"), true))
    moved = office.invite(office.bo, "z", :inspector)
    office.admin.send(Server.people.move_inspector(id_of(office.admin, "z"), south_id))

    office.admin.send(Server.people.set_disabled(office.bo_id, true))
    expect [resent, promoted, moved].map(code => accept(code)) == [true, false, false]
    expect person(office.admin, "x")?.invited_by == "Lab manager"
  })
}

test "an invitation ends even if it has expired, or its invitee is disabled" {
  play(() => {
    office = Office()
    for name in ["x", "y"] { _ = office.invite(office.bo, name, :manager) }
    office.admin.send(Server.people.set_disabled(id_of(office.admin, "y"), true))
    wait(200h)
    office.admin.send(Server.people.set_disabled(office.bo_id, true))
    expect person(office.admin, "x") is none and person(office.admin, "y") is none
  })
}

test "a refused change ends no invitation, and a restart forgets no sender" {
  play(() => {
    office = Office()
    code = office.invite(office.bo, "x", :manager)
    _ = office.invite(office.bo, "i", :inspector)
    for staff in [office.north.caller, office.bo] {
      expect staff.send(Server.people.set_disabled(office.bo_id, true)) fails e
        and e.kind is :forbidden
      expect staff.send(Server.people.set_manager(office.bo_id, false)) fails e
        and e.kind is :forbidden
    }

    expect ["x", "i"].all(name => person(office.admin, name)?.status == :invited)
    kill()
    start([])
    office.admin.send(Server.people.set_disabled(office.bo_id, true))
    expect not accept(code)
  })
}

// ## The page

test "People says who invited each person, even once the sender is disabled" {
  play(() => {
    office = Office()
    expect accept(office.invite(office.bo, "x", :technician))
    _ = office.invite(office.north.caller, "y", :inspector)
    office.admin.send(Server.people.set_disabled(office.bo_id, true))
    tab = office.north.caller.open_tab("/people")
    expect tab.has_text(css("thead th:nth-child(5)"), "Invited by")
    expect table_rows(tab, "main").sorted() == [
      "Lab manager | admin@example.com | Manager | The lab |  | Active | ",
      "bo | bo@example.com | Manager | The lab | Lab manager | Disabled | ",
      "tess | tess@example.com | Technician | The lab | Lab manager | Active | ",
      "x | x@example.com | Technician | The lab | bo | Active | ",
      "y | y@example.com | Inspector | North | tess | Invited | ",
    ]
  })
}

test "an inspector isn't shown who invited anyone" {
  play(() => {
    office = Office()
    expect accept(office.invite(office.north.caller, "i", :inspector))
    inspector = signed_in("i")
    expect inspector.send(Server.people.list()) fails e and e.kind is :forbidden
    for address in ["/", "/people", "/account"] {
      screen = inspector.open_tab(address).screen()
      expect not screen.contains("tess") and not screen.contains("Invited by")
    }
  })
}

const question = css("dialog[open]")

fn answer(tab: BrowserTab, label: Str) { tab.click(css("dialog[open] button", text: label)) }

fn listed(tab: BrowserTab) -> Text {
  Text(tab.texts(css("dialog[open] p")).join("").cut_text("invitations: ").1 else "")
}

test "People asks before disabling ends an invitation, and canceling changes nothing" {
  play(() => {
    office = Office()
    code = office.invite(office.bo, "x", :manager)
    tab = office.admin.open_tab("/people")
    before = table_rows(tab, "main")
    expect before.has("bo | bo@example.com | Manager | The lab | Lab manager | Active | ")
    expect before.has("x | x@example.com | Manager | The lab | bo | Invited | ")
    choose(tab, "bo", "Disable")
    expect tab.has_text(question, "Disable bo?") and listed(tab) == "x@example.com"
    answer(tab, "Cancel")
    tab.reload()
    expect table_rows(tab, "main") == before

    choose(tab, "bo", "Disable")
    answer(tab, "Disable")
    expect table_rows(tab, "main")
      .has("bo | bo@example.com | Manager | The lab | Lab manager | Disabled | ")
    expect not tab.is_visible("x@example.com")
    invitee = test_tabs.open_tab("/reset#{code}", browser: "phone")
    invitee.type("Password", "a-password")
    invitee.click("Set password")
    expect invitee.screen().contains("This link has been used or has expired.")
    choose(tab, "bo", "Enable")
    expect table_rows(tab, "main") == before.filter(row => not row.starts_with("x | "))
  })
}

test "demoting a manager lists and ends only their invitations to the lab" {
  play(() => {
    office = Office()
    sent = [("t", Role.technician), ("m", :manager), ("i", :inspector)]
    codes = sent.map(((name, role)) => office.invite(office.bo, name, role))
    _ = office.invite(office.admin, "other", :manager)
    expect accept(office.invite(office.bo, "joined", :manager))
    sample_id = office.north.record("N-1", 1)
    tab = office.admin.open_tab("/people")
    choose(tab, "bo", "Make a technician")
    expect listed(tab) == "m@example.com, t@example.com"
    answer(tab, "Make a technician")

    expect person(office.admin, "bo")?.role == :technician
    expect codes.map(code => accept(code)) == [false, false, true]
    expect cloth(signed_in("i"), sample_id).label.code == "N-1"
    expect person(office.admin, "other")?.status == :invited
      and person(office.admin, "joined")?.status == :active
  })
}

test "People doesn't ask when no invitation would end" {
  play(() => {
    office = Office()
    for sender in [office.bo, office.admin] { _ = office.invite(sender, "x", :technician) }
    expect accept(office.invite(office.bo, "i", :inspector))
    tab = office.admin.open_tab("/people")
    for item in ["Make a technician", "Make a manager", "Disable"] { choose(tab, "bo", item) }
    technician_tab = office.north.caller.open_tab("/people")
    choose(technician_tab, "i", "Disable")
    expect not tab.is_visible(question) and not technician_tab.is_visible(question)
    expect ["bo", "i"].all(name => person(office.admin, name)?.status == :disabled)
  })
}

test "an invitation that's accepted while People asks doesn't stop the change" {
  play(() => {
    office = Office()
    code = office.invite(office.bo, "x", :technician)
    tab = office.admin.open_tab("/people")
    choose(tab, "bo", "Disable")
    expect accept(code)
    answer(tab, "Disable")
    expect person(office.admin, "bo")?.status == :disabled
      and person(office.admin, "x")?.status == :active
  })
}

test "an invitation that's sent while People asks is listed, and more can't hold the change off" {
  item = each("Disable", "Make a technician")
  is_confirmed = each(true, false)
  play(() => {
    office = Office()
    _ = office.invite(office.bo, "x", :manager)
    tab = office.admin.open_tab("/people")
    choose(tab, "bo", item)
    _ = office.invite(office.bo, "y", :manager)
    answer(tab, item)
    expect listed(tab) == "x@example.com, y@example.com"
    expect tab.has_text(question, "They have just sent another invitation. Any more")

    _ = office.invite(office.bo, "z", :manager)
    answer(tab, if is_confirmed { item } else { "Cancel" })
    expect ["x", "y", "z"].all(name => (person(office.admin, name) is none) == is_confirmed)
    expect table_rows(tab, "main")
        .has("bo | bo@example.com | Manager | The lab | Lab manager | Active | ")
      == not is_confirmed
  })
}

test "the question stays while new invitees push its row onto another page" {
  play(() => {
    office = Office()
    _ = office.invite(office.bo, "x", :manager)
    tab = office.admin.open_tab("/people")
    choose(tab, "bo", "Make a technician")
    for n in 0..25 { _ = office.invite(office.bo, "i{n}", :inspector) }
    wait(10s)
    expect not tab.screen().contains("bo@example.com") and tab.screen().contains("i0@example.com")
    answer(tab, "Make a technician")
    expect person(office.admin, "bo")?.role == :technician and person(office.admin, "x") is none
  })
}

test "a list that may be too long to send back is confirmed along with any that follow" {
  set_time_limit(5m)
  play_on_old_data(:mill, () => {
    office = Office.over_the_cap()
    tab = office.admin.open_tab("/people")
    tab.type("Search", "bo@")
    choose(tab, "bo", "Disable")
    expect listed(tab).split(',').list().size == 1_001
    expect tab.has_text(question, "Any more invitations that they send")
    for name in ["0", "1"] {
      office.admin.send(Server.people.withdraw(id_of(office.admin, name)))
    }

    expect office.may_invite(office.bo, "x")
    answer(tab, "Disable")
    tab.type("Search", "")
    expect table_rows(tab, "main").size == 3 and person(office.admin, "bo")?.status == :disabled
  })
}

// ## The cap

const cap_message = "You have 1,000 invitations that haven't been accepted. Withdraw some first."

// Bo sent 1,001 before there was a cap.
fn Office.over_the_cap() -> Office {
  admin = signed_in("admin")
  Office { bo: signed_in("bo"), bo_id: id_of(admin, "bo"), admin, north: Bench() }
}

// Returns false if the cap refuses it.
fn Office.may_invite(self, sender: TestClient, name: Str) -> Bool {
  sender.send(
    Server.people.invite(:inspector, name, "{name}@example.com", @north.customer_id)
  ) catch e {
    expect e.message == cap_message
    return false
  }

  true
}

test "a sender of 1,000 unaccepted invitations can only send those again, until one goes" {
  set_time_limit(5m)
  play(() => {
    office = Office()
    tess = office.north.caller
    expect accept(office.invite(tess, "joined", :inspector))
    for n in 0..1_000 { expect office.may_invite(tess, "{n}") }
    office.admin.send(Server.people.set_disabled(id_of(office.admin, "0"), true))
    wait(200h)  // They expire, and still count.

    since = checkpoint()
    tab = tess.open_tab("/people")
    begin_invitation(tab, "x")
    tab.click("Invite")
    expect tab.has_text(question, cap_message)
    tab.close()
    wait(1m)
    expect since.outgoing_calls("MAIL").is_empty() and person(office.admin, "x") is none

    // Taking over a colleague's would be one more, so theirs stays as it was.
    code = office.invite(office.bo, "y", :inspector)
    expect not office.may_invite(tess, "y") and accept(code)

    expect accept(office.invite(tess, "1", :inspector))
    expect office.may_invite(tess, "x") and not office.may_invite(tess, "z")
    tess.send(Server.people.withdraw(id_of(office.admin, "2")))
    expect tasks.map_index(3, i => office.may_invite(tess, "z{i}")).count(it => it) == 1
  })
}

test "a sender who had more before the cap keeps them, and can send them again" {
  set_time_limit(5m)
  play_on_old_data(:mill, () => {
    office = Office.over_the_cap()
    expect office.may_invite(office.bo, "7") and not office.may_invite(office.bo, "x")
    expect office.admin.send(Server.people.addresses_lost(office.bo_id, :disabling)).size == 1_001
  })
}

// ## Races

// Returns whether Bo was demoted or disabled.
fn Office.shut_out_bo(self, is_demoted: Bool) -> Bool {
  reply = if is_demoted {
    @admin.post_call(Server.people.set_manager(@bo_id, false))
  } else {
    @admin.post_call(Server.people.set_disabled(@bo_id, true))
  }

  bo = person(@admin, "bo") else panic("not listed")
  reply.status() == 200 and if is_demoted { bo.role is :technician } else { bo.status is :disabled }
}

test "someone who accepts just as their sender is shut out has either joined or gone" {
  set_time_limit(2m)
  is_demoted = each(false, true)
  play(() => {
    office = Office()
    code = office.invite(office.bo, "x", :technician)
    simulate(only: [], () => {
      (has_joined, is_shut_out) =
        tasks.all(() => accept(code), () => office.shut_out_bo(is_demoted))
      expect is_shut_out
      expect person(office.admin, "x")?.status == if has_joined { some(:active) } else { none }
    })
  })
}

test "an invitation that's sent just as its sender is shut out is either refused or ended" {
  set_time_limit(2m)
  is_demoted = each(false, true)
  play(() => {
    office = Office()
    inviting = Server.people.invite(:manager, "x", "x@example.com", none)
    simulate(only: [], () => {
      (status, is_shut_out) = tasks.all(
        () => office.bo.post_call(inviting).status(),
        () => office.shut_out_bo(is_demoted),
      )

      expect status == 200 or status == if is_demoted { 403 } else { 401 }
      expect is_shut_out and person(office.admin, "x") is none
    })
  })
}

// ## Data from before senders were recorded

test "an invitation with no known sender runs its course, unless it's sent again" {
  is_sent_again = each(false, true)
  play_on_old_data(:no_senders, autostart: false, () => {
    since = checkpoint()
    start([])
    var code = mailed_code("x", since)
    (admin, bo) = (signed_in("admin"), signed_in("bo"))
    north = Bench { caller: admin, customer_id: "" }
    office = Office { bo_id: id_of(admin, "bo"), admin, bo, north }
    expect admin.send(Server.people.list()).map(it => it.invited_by) == ["", "", ""]
    if is_sent_again { code = office.invite(bo, "x", :manager) }
    admin.send(Server.people.set_disabled(office.bo_id, true))
    expect accept(code) == not is_sent_again
  })
}
