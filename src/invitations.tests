// An invitation lasts only as long as its sender's right to send it.
import server/scenarios { TestClient, anonymous, checkpoint }
import ./account { mailed_code, signed_in }
import ./customers
import ./helpers { Bench, give }
import ./main { play }
import ./people { Person, invited }
import ./reset
import ./roles { Role }

with scenarios

// The first manager has invited Bo as a manager, and Tess as a technician.
pub data Office { admin: TestClient, bo: TestClient, bo_id: Text, north: Bench }

pub fn Office.new() -> Office {
  (bo, bo_id) = invited("bo", :manager)
  Office { admin: signed_in("admin"), bo, bo_id, north: Bench() }
}

// Returns the code in their link.
fn Office.invite(self, sender: TestClient, name: Str, role: Role) -> Text {
  since = checkpoint()
  sender.send(Server.people.invite(role, name, "{name}@example.com", @north.customer_id))
  mailed_code(name, since)
}

fn Office.person(self, name: Str) -> Person? {
  @admin.send(Server.people.list()).first_where(it => it.email == "{name}@example.com")
}

fn Office.id_of(self, name: Str) -> Text { @person(name)?.id else panic("not listed") }

// Returns false if the link is refused.
pub fn accept(code: Str) -> Bool {
  anonymous().send(Server.reset.set_password(code, "a-password")) catch e {
    expect e.message.starts_with("This link has been used or has expired.")
    return false
  }

  true
}

test "a manager who is disabled or demoted can't come back by a second address" {
  is_demoted = each(false, true)
  play(() => {
    office = Office()
    code = office.invite(office.bo, "x", :manager)
    if is_demoted {
      office.admin.send(Server.people.set_manager(office.bo_id, false))
    } else {
      office.admin.send(Server.people.set_disabled(office.bo_id, true))
    }

    expect not accept(code)
    expect office.person("x") is none
  })
}

test "a disabled technician lets in no more inspectors, and one who has joined still counts" {
  play(() => {
    office = Office()
    north = office.north
    expect accept(office.invite(north.tess, "i", :inspector))
    code = office.invite(north.tess, "j", :inspector)
    give(signed_in("i"), north.record("N-1", 1.2), :passed)
    office.admin.send(Server.people.set_disabled(office.id_of("tess"), true))

    expect not accept(code)
    expect office.person("i")?.status == :active
    expect Bench { ..north, tess: office.admin }.report().cutoff == 1.2
  })
}
