import test_tabs { css }
import server/scenarios { anonymous }
import ./helpers/accounts { invited, signed_in }
import ./helpers/bench { Bench }
import ./main { play }
import ./people

test "a technician adds customers, which are listed by name" with scenarios, test_tabs {
  play(() => {
    tab = invited("tess", :technician).0.open_tab("/")
    expect tab.is_visible("No customers yet")
    for name in ["Northwind", "alder & Ash", " ALDER  & ash"] {
      tab.visit("/")
      tab.click("Add a customer")
      tab.type("Company name", name)
      tab.click("Add")
    }

    expect tab.is_visible("There's already a customer with that name.")
    tab.click("Cancel")
    expect tab.texts(css(".customer h2")) == ["alder & Ash", "Northwind"]
  })
}

test "only the lab lists or adds customers" with scenarios {
  play(() => {
    north = signed_in("admin").send(Server.customers.add("North"))
    (ines, _) = invited("ines", :inspector, north)
    expect ines.send(Server.customers.list()) fails e and e.kind is :forbidden
    expect ines.send(Server.customers.add("Mine")) fails e and e.kind is :forbidden
    expect anonymous().send(Server.customers.list()) fails e and e.kind is :signed_out
    expect not signed_in("admin").send(Server.customers.list()).any(it => it.name == "Mine")
  })
}

test "a customer can be renamed, but not to another's name" with scenarios, test_tabs {
  play(() => {
    tab = Bench().other_customer("South").open_report()
    tab.click("More")
    tab.click("Rename")
    tab.type("Company name", "north")
    tab.click("Save")
    expect tab.is_visible("There's already a customer with that name.")
    tab.type("Company name", "SOUTH")
    tab.click("Save")
    expect tab.texts(css("h1")) == ["SOUTH"]
  })
}

test "an inspector who is invited from a customer's screen works for it" with scenarios, test_tabs {
  play(() => {
    south = Bench().other_customer("South")
    tab = south.open_report()
    tab.click("More")
    tab.click("Invite an inspector")
    tab.type("Their name", "Sam")
    tab.type("Their email", "sam@example.com")
    tab.click("Invite")
    expect south.caller.send(Server.people.list())
      .any(it => it.name == "Sam" and it.company == "South")
  })
}
