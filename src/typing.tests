// What a person has typed stays until they save it or say to drop it. Add each new form here.
import test_tabs { BrowserTab, css }
import server/scenarios
import ./helpers/accounts { sign_in_by_form, signed_in }
import ./helpers/bench { Bench, give }
import ./helpers/screens { click_beside_dialog }
import ./main { play }

with scenarios, test_tabs

table Form   | field: Str {
  customer   | "Company name"
  rename     | "Company name"
  invitation | "Their name"
  sample     | "Target shade"
  correction | "Target shade"
  lot        | "Lot code"
  tolerance  | "New tolerance (ΔE)"
}

fn Form.open(self, bench: Bench) -> BrowserTab {
  (address, buttons): (Text, List<Text>) = match self {
    :customer => ("/", ["Add a customer"])
    :rename => ("/customers/{bench.customer_id}", ["More", "Rename"])
    :invitation => ("/people", ["Invite someone"])
    :sample => ("/customers/{bench.customer_id}", ["Record samples"])
    :correction => ("/samples/{bench.record("N-1", 1)}", ["Correct"])
    :lot => ("/customers/{bench.customer_id}/lots", ["Check a lot"])
    :tolerance => ("/customers/{bench.customer_id}", ["Adopt a tolerance"])
  }

  tab = if self is :tolerance {
    signed_in("admin").open_tab(address)
  } else {
    bench.caller.open_tab(address)
  }

  for button in buttons { tab.click(button) }
  tab
}

test "each dialog keeps its typing through a click outside, and closes at Escape" {
  set_time_limit(2m)
  form = each(Form.all)
  play(() => {
    tab = form.open(Bench())
    tab.type(form.field, "Moss")
    click_beside_dialog(tab)
    expect tab.is_visible(form.field) and tab.value(form.field) == "Moss"
    tab.press("escape")
    expect not tab.is_visible(form.field)
  })
}

// The card is on the first of two pages.
fn begin_remark() -> BrowserTab {
  bench = Bench()
  (ines, _) = (bench.inspector("ines"), bench.inspector("ivo"))
  for number in 1..=25 { give(ines, bench.record("N-{number}", 1), :failed) }
  tab = ines.open_tab("/")
  tab.click("Judged (25)")
  tab.click("Remark on N-1")
  tab.type("What you saw on N-1", "Too red")
  tab
}

type Detour = other_pile | other_page | search | reload

test "an unsaved remark is shown while its card is away, and is back in its form afterward" {
  set_time_limit(2m)
  detour = each(Detour.all)
  play(() => {
    tab = begin_remark()
    match detour {
      :other_pile => tab.click("To judge (0)")
      :other_page => tab.click(css("nav button", text: "2"))
      :search => tab.type("Find a sample", "N-2")
      :reload => tab.reload()
    }

    expect tab.screen().contains("Too red")
    tab.type("Find a sample", "N-1")
    tab.click("Remark on N-1")
    expect tab.value("What you saw on N-1") == "Too red"
  })
}

test "a remark that's saved or canceled leaves no draft behind" {
  set_time_limit(2m)
  (button, kept) = each(("Save", "Too red"), ("Cancel", ""))
  play(() => {
    tab = begin_remark()
    tab.click(button)
    tab.click("To judge (0)")
    expect not tab.screen().contains("Too red")
    tab.click("Judged (25)")
    tab.click("Remark on N-1")
    expect tab.value("What you saw on N-1") == kept
  })
}

test "a colleague who signs in on the same device isn't shown an unsaved remark" {
  set_time_limit(2m)
  play(() => {
    tab = begin_remark()
    tab.click("To judge (0)")
    tab.click("Your menu")
    tab.click("Sign out")
    sign_in_by_form(tab, "ivo", "a-password")
    expect tab.is_visible("To judge (25)") and not tab.screen().contains("Too red")
  })
}
