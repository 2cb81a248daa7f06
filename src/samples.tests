import tasks
import test_tabs { BrowserTab, css }
import server/scenarios { wait }
import ./helpers { Bench, navy }
import ./main { play }
import ./reports

with scenarios

fn begin_sample(bench: Bench, code: Str, reading: Str) -> BrowserTab {
  tab = bench.open_report()
  tab.click("Record samples")
  tab.type("Code on the cloth", code)
  tab.type("Reading (ΔE)", reading)
  tab.type("Target shade", "Moss")
  tab
}

test "a technician records a run of samples, and types the shade only once" with test_tabs {
  play(() => {
    bench = Bench()
    tab = begin_sample(bench, "N-1", "1.2")
    tab.click("Green")
    tab.click("Record")
    expect tab.is_visible("Recorded N-1 at ΔE 1.20.")
    expect tab.value("Reading (ΔE)") == "" and tab.is_focused("Code on the cloth")
    wait(1m)
    tab.type("Code on the cloth", "N-2")
    tab.type("Reading (ΔE)", "0")
    tab.click("Record")
    tab.click("Close")
    expect tab.texts(css("#samples .sample-name")) == ["N-2", "N-1"]
    expect tab.texts(css("#samples tbody tr > :nth-child(4)")) == ["0.00", "1.20"]
    expect bench.report().samples[1].details
      == Details { code: "N-2", shade: "Moss", fabric: "", hue: :green, reading: 0 }
  })
}

test "a reading that doesn't fit is refused, and never rounded" with test_tabs {
  play(() => {
    (bench, typed) = (Bench(), each("-0.5", "125", "1.234", "high"))
    tab = begin_sample(bench, "N-1", typed)
    tab.click("Record")
    expect tab.attribute("Reading (ΔE)", "aria-invalid") == "true"
    expect tab.value("Reading (ΔE)") == typed and bench.report().samples.is_empty()
  })
}

test "a code is taken for one customer, however it's typed, but not for another" with test_tabs {
  play(() => {
    bench = Bench()
    _ = bench.record("N-1", 1)
    _ = bench.other_customer("South").record("N-1", 1)
    tab = begin_sample(bench, " n-1", "2")
    tab.click("Record")
    expect tab.is_visible("This customer already has a sample with that code.")
    expect bench.report().samples.size == 1
  })
}

test "a sample is recorded once, whatever the network does" with test_tabs {
  play(() => {
    bench = Bench()
    tab = begin_sample(bench, "N-1", "0.8")
    tab.set_network(each(:lost_request(1), :lost_reply(1), :repeat(5s)))
    tab.click("Record")
    wait(45s)
    expect tab.is_visible("Recorded N-1 at ΔE 0.80.") and bench.report().samples.size == 1
  })
}

test "of three calls that record the same code at once, one succeeds" {
  play(() => {
    simulate(only: [], () => {
      bench = Bench()
      recording = Server.samples.record(bench.customer_id, navy("N-1", 1))
      replies = tasks.map_index(3, _ => bench.tess.post_call(recording))
      expect replies.count(reply => reply.status() == 200) == 1
      expect bench.report().samples.size == 1
    })
  })
}

test "an inspector can't record a sample, or open their own company's report" {
  play(() => {
    bench = Bench()
    ines = bench.inspector("ines")
    expect ines.send(Server.samples.record(bench.customer_id, navy("N-1", 1))) fails e
      and e.message == "That's only for the lab's staff."
    expect ines.send(Server.reports.for_customer(bench.customer_id)) fails e
      and e.kind is :forbidden
  })
}
