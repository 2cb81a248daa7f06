import test_tabs { css }
import server/scenarios { anonymous, becomes_true }
import ./helpers/accounts { invited, signed_in }
import ./helpers/bench { Bench, give }
import ./helpers/screens { cards, download_sheet, open_pile, table_rows }
import ./main { play }
import ./people

test "a technician adds customers, which are listed by name" with scenarios, test_tabs {
  play(() => {
    tab = invited("tess", :technician).0.open_tab("/")
    expect tab.is_visible("No customers yet")
    for name in ["Northwind", "alder & Ash", " ALDER  & ash"] {
      tab.visit("/")
      tab.click("Add a customer")
      tab.type("Company name", name)
      tab.click("Add")
    }

    expect tab.is_visible("There's already a customer with that name.")
    tab.click("Cancel")
    expect tab.texts(css(".customer h2")) == ["alder & Ash", "Northwind"]
  })
}

test "only the lab lists or adds customers" with scenarios {
  play(() => {
    north = signed_in("admin").send(Server.customers.add("North"))
    (ines, _) = invited("ines", :inspector, north)
    expect ines.send(Server.customers.list()) fails e and e.kind is :forbidden
    expect ines.send(Server.customers.add("Mine")) fails e and e.kind is :forbidden
    expect anonymous().send(Server.customers.list()) fails e and e.kind is :signed_out
    expect not signed_in("admin").send(Server.customers.list()).any(it => it.name == "Mine")
  })
}

test "a customer can be renamed, but not to another's name" with scenarios, test_tabs {
  play(() => {
    tab = Bench().other_customer("South").open_report()
    tab.click("More")
    tab.click("Rename")
    tab.type("Company name", "north")
    tab.click("Save")
    expect tab.is_visible("There's already a customer with that name.")
    tab.type("Company name", "SOUTH")
    tab.click("Save")
    expect tab.texts(css("h1")) == ["SOUTH"]
  })
}

test "a renamed customer keeps its verdicts and lots, and frees its old name"
    with scenarios, test_tabs {
  play(() => {
    north = Bench()
    pat = north.inspector("pat")
    give(pat, north.record("S1", 1), :passed)
    worklist = open_pile(pat, "Judged (1)")
    north.set_tolerance(signed_in("admin"), none, 1)
    expect north.check_lot("L1", :blue, 1.2) == "Hold at 1.00"

    tab = north.open_report()
    tab.click("More")
    tab.click("Rename")
    tab.type("Company name", "Northgate")
    tab.click("Save")
    expect becomes_true(15s, () => worklist.texts(css("h1")) == ["Samples for Northgate"])
    expect worklist.is_visible("Judged (1)") and cards(worklist) == "S1 | Pass"
    _ = download_sheet(tab)
    expect tab.downloads()[0].name == "Northgate samples.csv"
    tab.click("Lots")
    expect tab.texts(css("h1")) == ["Northgate"]
    expect table_rows(tab, "#checks") is [only] and only.starts_with("L1 | Hold | Blue | 1.20")
    expect north.other_customer("North").report().samples.is_empty()
  })
}

test "an inspector who is invited from a customer's screen works for it" with scenarios, test_tabs {
  play(() => {
    south = Bench().other_customer("South")
    tab = south.open_report()
    tab.click("More")
    tab.click("Invite an inspector")
    tab.type("Their name", "Sam")
    tab.type("Their email", "sam@example.com")
    tab.click("Invite")
    expect south.caller.send(Server.people.list())
      .any(it => it.name == "Sam" and it.company == "South")
  })
}
