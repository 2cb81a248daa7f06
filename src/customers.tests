import test_tabs { css }
import server/scenarios { anonymous }
import ./account { signed_in }
import ./main { play }
import ./people { invited }

test "a technician adds customers, which are listed by name" with scenarios, test_tabs {
  play(() => {
    tab = invited("tess", :technician).0.open_tab("/")
    expect tab.is_visible("No customers yet")
    for name in ["Northwind", "alder & Ash", " ALDER  & ash"] {
      tab.visit("/")
      tab.click("Add a customer")
      tab.type("Company name", name)
      tab.click("Add")
    }

    expect tab.is_visible("There's already a customer with that name.")
    tab.click("Cancel")
    expect tab.texts(css(".customer h2")) == ["alder & Ash", "Northwind"]
  })
}

test "only the lab lists or adds customers" with scenarios {
  play(() => {
    north = signed_in("admin").send(Server.customers.add("North"))
    (ines, _) = invited("ines", :inspector, north)
    expect ines.send(Server.customers.list()) fails e and e.kind is :forbidden
    expect ines.send(Server.customers.add("Mine")) fails e and e.kind is :forbidden
    expect anonymous().send(Server.customers.list()) fails e and e.kind is :signed_out
    expect not signed_in("admin").send(Server.customers.list()).any(it => it.name == "Mine")
  })
}
