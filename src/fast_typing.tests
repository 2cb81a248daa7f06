// Types the next entry while the last one saves, with the reply coming between each two keys in
// turn. Add each form that stays open for a run.
import test_server { NetworkMode }
import test_tabs { BrowserTab, css }
import server/scenarios { wait }
import ./helpers/accounts { signed_in }
import ./helpers/bench { Bench }
import ./helpers/screens {
  fill_lot, fill_sample, large_answer, last_check, open_lot_form, open_sample_form, sample_in_form,
}
import ./main { play }

with scenarios, test_tabs

const reading_field = "Reading (ΔE)"

// No other entry has any of these keys. Those before the Tab are for the code.
const next_entry: [Str] = ["J", "Q", "tab", "7", "9"]

type Sending = from_code | from_reading | from_family | by_button

data Typist {
  tab: BrowserTab,
  code_field: Text,
  button: Text,
  sending: Sending,
  delay: NetworkMode,
}

const delays: [NetworkMode] = [:late_request(300ms), :late_reply(300ms), :lost_reply(1)]

fn Typist.press(self) {
  match @sending {
    :from_code => @tab.press_in(@code_field, "enter")
    :from_reading => @tab.press_in(reading_field, "enter")
    :from_family => @tab.press_in(css(".hues :checked"), "enter")
    :by_button => @tab.click(@button)
  }
}

// Sends the form, and types that many of the next entry's keys before the reply.
fn Typist.send(self, early_count: Int) {
  @tab.set_network(@delay)
  @press()

  // Once part of an entry has been left out, the page stops presses for a moment. In Chromium
  // that goes by the real clock.
  while @tab.screen().contains("Please check the form before you send it.") {
    wait(3s)
    @press()
  }

  for key in next_entry[..early_count] { @tab.press(key) }
  wait(10s)
}

// Each key ends up either in the field that it was typed for or in a notice, and nowhere else.
fn Typist.finish_entry(self, early_count: Int) {
  for key in next_entry[early_count..] { @tab.press(key) }
  (code, reading) = (@tab.value(@code_field), @tab.value(reading_field))
  notices = @tab.screen().split_text("what you typed: “").list()
  left_out = notices[1..].map(rest => Text(rest.cut_text("”").0)).join("")
  for i, key in next_entry {
    if key == "tab" { continue }
    (own, other) = if i < 2 { (code, reading) } else { (reading, code) }
    expect own.contains(key) != left_out.contains(key) and not other.contains(key)
  }

  while @tab.is_visible("Dismiss") {
    @tab.press_in(css("#notices > :first-child button"), "enter")
  }
}

test "however fast the next sample is typed, no key strays and the run keeps its target" {
  set_time_limit(5m)
  (sending, delay) = (each(Sending.all), each(delays))
  play(() => {
    bench = Bench()
    tab = open_sample_form(bench)
    typist = Typist { tab, code_field: "Code on the cloth", button: "Record", sending, delay }
    var saved: List<Text> = []
    for early_count in reverse 0..=next_entry.size {
      // The second has the first's code, so it's refused.
      for is_refused in [false, true] {
        target = if is_refused { "Scarlet|Satin|Red" } else { "Navy {early_count}|Twill|Blue" }
        fill_sample(tab, "S{early_count}|0.80|{target}")
        if not is_refused { saved.push("S{early_count}|0.80|{target}") }
        typist.send(early_count)
        expect tab.is_visible("This customer already has a sample with that code.") == is_refused
        typist.finish_entry(early_count)
        expect sample_in_form(tab).ends_with("|{target}") and bench.recorded() == saved
      }
    }
  })
}

test "however fast the next lot is typed, no key strays and the last answer shows" {
  set_time_limit(5m)
  (sending, delay) = (each(Sending.all), each(delays))
  play(() => {
    bench = Bench()
    bench.set_tolerance(signed_in("admin"), :red, 1.5)
    tab = open_lot_form(bench)
    typist = Typist { tab, code_field: "Lot code", button: "Check", sending, delay }
    for early_count in reverse 0..=next_entry.size {
      (code, is_held) = (Text("L{early_count}"), early_count % 2 == 1)
      answer = if is_held { "Hold" } else { "Ship" }

      // Gray has no tolerance, so it's refused.
      for family in ["Red", "Gray"] {
        fill_lot(tab, code, family, if is_held { "3" } else { "1" })
        typist.send(early_count)
        expect bench.checks(search: code).map(it => Text(it.answer.label)) == [answer]
        expect_answer(tab, code, answer, is_large: family == "Red" and early_count == 0)
        typist.finish_entry(early_count)
        expect_answer(tab, code, answer, is_large: false)
      }
    }
  })
}

// An answer is only large until the next lot is begun, even by keys that were then left out.
fn expect_answer(tab: BrowserTab, code: Str, answer: Str, is_large: Bool) {
  (large, line) = (large_answer(tab), last_check(tab))
  if is_large {
    expect large.size == 2 and large[0] == answer and large[1].starts_with(code) and line == ""
  } else {
    expect line == "Last check: {code}, {answer}" and large.is_empty()
  }
}
