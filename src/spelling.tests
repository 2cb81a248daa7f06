// Codes and customers' names that look the same on the screen are the same.
import test_tabs { css }
import server/scenarios
import ./helpers { Bench }
import ./main { play }
import ./customers

with scenarios

test "a code or a name that's pasted with a no-break or hidden space is still taken" {
  pasted = each("Lot\u{a0}7", "Lot 7\u{200b}")
  play(() => {
    bench = Bench().other_customer("Lot 7")
    _ = bench.record("Lot 7", 1)
    expect bench.record(pasted, 2) fails e and e.message.contains("already has a sample")
    expect bench.other_customer(pasted) fails e and e.message.contains("already a customer")
  })
}

test "a code that was recorded with two spaces is found as it's shown" with test_tabs {
  play(() => {
    bench = Bench()
    _ = bench.record("Lot  7", 1)
    tab = bench.inspector("ines").open_tab("/")
    tab.type("Find a sample", "Lot 7")
    expect tab.count(css(".cloth")) == 1
  })
}
