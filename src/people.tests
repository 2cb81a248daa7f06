import test_tabs { BrowserTab, css }
import server/scenarios { TestClient, anonymous, checkpoint }
import ./account { mailed_code, signed_in }
import ./main { play }
import ./people
import ./reset
import ./roles { Role }
import ./customers

// Returns someone whom the first manager has invited, and their account's id.
pub fn invited(name: Str, role: Role, customer_id: Text? = none) -> (TestClient, Text) {
  (admin, since) = (signed_in("admin"), checkpoint())
  admin.send(Server.people.invite(role, name, "{name}@example.com", customer_id))
  anonymous().send(Server.reset.set_password(mailed_code(name, since), "a-password"))
  (signed_in(name), id_of(admin, name))
}

pub fn id_of(staff: TestClient, name: Str) -> Text { copy person(staff, name).id }

fn person(staff: TestClient, name: Str) -> Person {
  everyone = staff.send(Server.people.list())
  everyone.first_where(it => it.email == "{name}@example.com") else panic("not listed")
}

fn begin_invitation(tab: BrowserTab, name: Str) {
  tab.click("Invite someone")
  tab.type("Their name", name)
  tab.type("Their email", "{name}@example.com")
}

fn choose(tab: BrowserTab, name: Str, item: Str) {
  tab.click("Change {name}@example.com")
  tab.click(item)
}

test "a manager invites a colleague, demotes them, and disables them" with scenarios, test_tabs {
  play(() => {
    (office, since) = (signed_in("admin").open_tab("/people"), checkpoint())
    begin_invitation(office, "ann")
    office.type("Their role", "manager")
    office.click("Invite")
    anonymous().send(Server.reset.set_password(mailed_code("ann", since), "a-password"))

    ann = signed_in("ann")
    expect ann.send(Server.account.me()).is_manager
    choose(office, "ann", "Make a technician")
    expect person(ann, "ann").role is :technician
    choose(office, "ann", "Disable")
    expect ann.send(Server.people.list()) fails e and e.kind is :signed_out
  })
}

test "a technician invites an inspector, moves them, and withdraws it" with scenarios, test_tabs {
  play(() => {
    (tess, _) = invited("tess", :technician)
    for name in ["North", "South"] { _ = tess.send(Server.customers.add(name)) }
    tab = tess.open_tab("/people")
    begin_invitation(tab, "ines")
    expect not tab.is_visible("Their role")
    tab.type("Their company", "South")
    tab.click("Invite")
    expect tab.has_text(css("tbody tr:first-child"), "South")
    choose(tab, "ines", "Move to")
    tab.click("North")
    expect person(tess, "ines").company == "South"
    tab.click("Move")
    expect person(tess, "ines").company == "North"
    choose(tab, "ines", "Withdraw the invitation")
    expect not tab.is_visible("ines@example.com")
    expect not tab.is_visible("Change admin@example.com")
  })
}

test "an inspector needs a company, and nobody crosses between one and the lab" with scenarios {
  play(() => {
    admin = signed_in("admin")
    north = admin.send(Server.customers.add("North"))
    ((_, ines), (_, tess)) = (invited("ines", :inspector, north), invited("tess", :technician))
    inviting = Server.people.invite(:inspector, "ivo", "ivo@example.com", none)
    expect admin.send(inviting) fails e and e.message == "Choose the company that they work for."
    expect admin.send(Server.people.set_manager(ines, false)) fails e
      and e.message == "A customer's inspector can't join the lab."
    expect admin.send(Server.people.move_inspector(tess, north)) fails e
      and e.message == "Only an inspector can work for a customer."
    expect admin.send(Server.people.invite(:inspector, "tess", "tess@example.com", north)) fails _
    expect admin.send(Server.people.invite(:technician, "ines", "ines@example.com", none)) fails _
  })
}

test "a technician can't give a role, or change their equals or a manager" with scenarios {
  play(() => {
    ((ann, _), _) = (invited("ann", :technician), invited("bo", :technician))
    inviting = Server.people.invite(:technician, "cy", "cy@example.com", none)
    expect ann.send(inviting) fails e and e.kind is :forbidden
    for other in ann.send(Server.people.list()) {
      expect ann.send(Server.people.set_disabled(other.id, true)) fails e and e.kind is :forbidden
      expect ann.send(Server.people.set_manager(other.id, true)) fails e and e.kind is :forbidden
    }
  })
}

test "a manager can disable another, even the first, but not themselves" with scenarios {
  play(() => {
    ((ann, ann_id), first) = (invited("ann", :manager), signed_in("admin"))
    ann.send(Server.people.set_disabled(id_of(ann, "admin"), true))
    expect first.send(Server.people.list()) fails e and e.kind is :signed_out
    expect ann.send(Server.people.set_disabled(ann_id, true)) fails e and e.kind is :forbidden
  })
}
