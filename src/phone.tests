// Screens at a phone's width. These run in Chromium, since they need a layout.
import calls { Edit }
import test_tabs { BrowserTab, css }
import server/scenarios { becomes_true }
import ../share/color { Reading }
import ../share/sample { Details }
import ./helpers/accounts { choose, invited, signed_in }
import ./helpers/bench { Bench, give }
import ./helpers/screens { fill_lot, large_answer, last_check }
import ./inspection
import ./main { play }
import ./people
import ./samples

with scenarios, test_tabs

fn fits_phone(tab: BrowserTab) -> Bool {
  tab.resize(390, 800)
  not tab.overflows_horizontally(css("html"))
}

test "a long code can be read on its sample's screen" {
  play(() => {
    bench = Bench()
    expect fits_phone(bench.caller.open_tab("/samples/{bench.record("PO2027004418NAVY0012", 1)}"))
  })
}

test "each screen fits, with the longest words that are accepted" {
  set_time_limit(2m)
  play(() => {
    bench = Bench().other_customer("W".repeat(80))
    ines = bench.inspector("w".repeat(60))
    (code, words) = ("W".repeat(24), "W".repeat(60))
    details = Details { code, shade: words, fabric: words, hue: :red, reading: 0 }
    id = bench.caller.send(Server.samples.record(bench.customer_id, details))
    expect fits_phone(ines.open_tab("/"))
    give(ines, id, :failed)
    _ = ines.send(Server.inspection.set_remark(id, Edit.of("", "W".repeat(200))))
    addresses: List<Text> = ["/", "/customers/{bench.customer_id}", "/samples/{id}", "/people"]
    expect addresses.filter(address => not fits_phone(bench.caller.open_tab(address))) == []
  })
}

test "the three piles fit, and an answer moves no card" {
  set_time_limit(2m)
  play(() => {
    bench = Bench()
    ines = bench.inspector("ines")
    for number in 0..30 {
      id = bench.record("N-{number}", 1)
      if number < 20 { give(ines, id, :passed) }
      words = if number == 0 { "W".repeat(60) } else { Text("Ink") }
      if number < 10 {
        bench.correct(id, it => { (it.shade, it.fabric, it.hue) = (words, words, :red) })
      }
    }

    tab = ines.open_tab("/")
    tab.click("Look again (10)")
    for width in [390, 320] {
      tab.resize(width, 800)
      for part in ["html", "[role=tablist]", ".cloth:first-child"] {
        expect not tab.overflows_horizontally(css(part))
      }
    }

    before = tab.bounding_boxes(css(".cloth")).map(box => box.height)
    tab.click("Pass N-0")
    expect tab.is_visible("Look again (9)")
    expect tab.bounding_boxes(css(".cloth")).map(box => box.height) == before
  })
}

test "tolerances and lots fit too, with their forms" {
  set_time_limit(2m)
  play(() => {
    (manager, _) = invited("w".repeat(60), :manager)
    bench = Bench().other_customer("W".repeat(80)).used_by(manager)
    give(bench.inspector("ines"), bench.record("N-1", 99.99, hue: :orange), :passed)
    for limit in [Reading(99.98), 99.99] { bench.set_tolerance(manager, none, limit) }
    code = "W".repeat(24)
    _ = bench.check_lot(code, :orange, 99.99)

    tab = bench.open_report()
    tab.type("Color family", "Orange")
    expect fits_phone(tab)
    tab.click("Adopt a tolerance")
    expect not tab.overflows_horizontally(css("dialog[open]"))
    tab.click("Cancel")
    tab.type("Color family", "All colors")
    tab.click("Replace or retire")
    expect not tab.overflows_horizontally(css("dialog[open]"))
    tab.click("Cancel")
    tab.click("Tolerances")
    expect fits_phone(tab) and not tab.overflows_horizontally(css("#families"))
    tab.click("Lots")
    tab.click("Check a lot")
    fill_lot(tab, code, "Orange", "99.99")
    tab.click("Check")
    expect tab.is_visible(css(".answer")) and not tab.overflows_horizontally(css("dialog[open]"))
    _ = bench.check_lot(code, :orange, 1)
    expect becomes_true(5s, () => large_answer(tab).has("Superseded"))
    expect not tab.overflows_horizontally(css("dialog[open]"))
    tab.type("Lot code", "L")
    expect last_check(tab) != "" and not tab.overflows_horizontally(css("dialog[open]"))
    tab.click("Close")
    expect fits_phone(tab) and not tab.overflows_horizontally(css("#checks tbody tr:last-child"))
  })
}

test "a long address can be read when People asks about its invitation" {
  play(() => {
    (bo, _) = invited("bo", :manager)
    bo.send(Server.people.invite(:manager, "W", "{"w".repeat(60)}@example.com", none))
    tab = signed_in("admin").open_tab("/people")
    choose(tab, "bo", "Disable")
    expect fits_phone(tab) and not tab.overflows_horizontally(css("dialog[open]"))
  })
}
