// Draws what happens around an open lot form. After each step, its answer is compared with a plain
// model, which remembers the technician's last check and whether that lot has been checked since.
import test_tabs { BrowserTab, css }
import server/scenarios { kill, start, wait }
import ./helpers/accounts { signed_in }
import ./helpers/bench { Bench }
import ./helpers/screens { fill_lot, is_colored, open_lot_form }
import ./main { play }

with scenarios, test_tabs

// Those with the same number are one lot.
table Code | text: Str | number: Int {
  one      | "L1"      | 1
  small    | "l1"      | 1
  spaced   | " L1"     | 1
  ten      | "L10"     | 10
}

// What the technician's page is going through when a colleague checks a lot.
type Trouble = nothing | hidden_tab | offline | server_restart

type Action =
  | own_check(Code, is_held: Bool)
  | colleagues_check(Code, Trouble)
  | other_customers_check(Code)
  | begin_next

type Steps = List<Action> where it.size <= 8

data LastCheck { code: Code, answer: Text, is_superseded: Bool = false }

// Both benches are a colleague's. The tab is the technician's, at North.
data Run { north: Bench, south: Bench, tab: BrowserTab, last: LastCheck }

fn Run.act(edit self, action: Action) {
  match action {
    :own_check(code, is_held) => {
      fill_lot(@tab, code.text, "Red", if is_held { "3" } else { "1" })
      @tab.click("Check")
      @last = LastCheck { code, answer: if is_held { "Hold" } else { "Ship" } }
    }
    :colleagues_check(code, trouble) => {
      @check_during(trouble, code)
      if @last.code.number == code.number { @last.is_superseded = true }
    }
    :other_customers_check(code) => _ = @south.check_lot(code.text, :red, 3)
    :begin_next => @tab.type("Lot code", "L")
  }

  wait(1s)
}

fn Run.check_during(self, trouble: Trouble, code: Code) {
  match trouble {
    :nothing => {}
    :hidden_tab => @tab.hide()
    :offline => @tab.set_network(:offline)
    :server_restart => kill()
  }

  // An answer that has been superseded doesn't get its color back while the server can't be asked.
  if trouble is not :nothing { wait(1m) }
  @compare()
  if trouble is :server_restart { start([]) }
  _ = @north.check_lot(code.text, :red, 3)
  if trouble is :hidden_tab { @tab.show() }
  if trouble is :offline { @tab.set_network(:ok) }
  if trouble is not :nothing { wait(30s) }
}

fn Run.compare(self) {
  shown = @tab.texts(css(".answer, #last-check"))
  expect shown.size == 1 and shown[0].contains(@last.answer)
  expect shown[0].contains(@last.code.text.trim())
  expect shown[0].contains("Superseded") == @last.is_superseded
  expect is_colored(@tab) != @last.is_superseded
}

test "the form has its last answer, and says so just when that's superseded" (steps: Steps) {
  set_time_limit(2m)
  play(() => {
    (bench, admin) = (Bench(), signed_in("admin"))
    north = bench.used_by(admin)
    south = north.other_customer("South")
    for it in [copy north, copy south] { it.set_tolerance(it.caller, :red, 1.5) }
    tab = open_lot_form(bench)
    fill_lot(tab, "L1", "Red", "1")
    tab.click("Check")
    var run = Run { north, south, tab, last: LastCheck { code: :one, answer: "Ship" } }
    for step in steps {
      run.act(step)
      run.compare()
    }
  })
}
