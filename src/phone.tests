// Screens at a phone's width. These run in Chromium, since they need a layout.
import test_tabs { BrowserTab, css }
import server/scenarios
import ./helpers { Bench }
import ./main { play }

with scenarios, test_tabs

fn fits_phone(tab: BrowserTab) -> Bool {
  tab.resize(390, 800)
  not tab.overflows_horizontally(css("html"))
}

test "a long code can be read on its sample's screen" {
  play(() => {
    bench = Bench()
    expect fits_phone(bench.tess.open_tab("/samples/{bench.record("PO2027004418NAVY0012", 1)}"))
  })
}
