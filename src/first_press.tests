// Nobody's first press goes through on what someone else has changed under them, whatever
// interrupted them. Add each new button that decides on a saved record.
import test_tabs { BrowserTab }
import server/scenarios { kill, start, wait }
import ./helpers/accounts { end_sessions, invited, sign_in_again, signed_in }
import ./helpers/bench { Bench, give }
import ./main { play }

with scenarios, test_tabs

table Press | person: Str | opener: Str         | button: Str {
  adopt     | "ann"       | "Replace or retire" | "Adopt"
  retire    | "ann"       | "Replace or retire" | "Retire"
  judge     | "ines"      | "To judge (2)"      | "Pass S1"
  delete    | "ann"       | "Delete"            | "Delete it"
}

// Someone who is about to press, on the sample S1 or on the tolerance for all colors.
data Desk { bench: Bench, id: Text, press: Press, tab: BrowserTab }

fn Desk.new(press: Press) -> Desk {
  bench = Bench()
  (ann, ines) = (invited("ann", :manager).0, bench.inspector("ines"))
  (id, _) = (bench.record("S1", 1), bench.record("S2", 1))
  bench.set_tolerance(ann, none, 1)
  tab = match press {
    :adopt | :retire => ann.open_tab("/customers/{bench.customer_id}")
    :judge => ines.open_tab("/")
    :delete => ann.open_tab("/samples/{id}")
  }

  tab.click(press.opener)
  if press is :adopt { tab.type("New tolerance (ΔE)", "1.20") }
  Desk { bench, id, press, tab }
}

fn Desk.change(self, is_undoing: Bool = false) {
  match @press {
    :adopt | :retire =>
      @bench.set_tolerance(signed_in("admin"), none, if is_undoing { 1 } else { 0.5 })
    :judge | :delete => @bench.correct(@id, it => {
      it.shade = if is_undoing { "Navy" } else { "Ink" }
    })
  }

  wait(5s)
}

fn Desk.is_press_saved(self) -> Bool {
  before = @bench.report()
  if not @tab.is_visible(@press.button) { @tab.click(@press.opener) }
  wait(1s)
  @tab.click(@press.button)
  wait(5s)
  @bench.report() != before
}

fn Desk.expect_one_refusal(self) {
  words = if @press is :adopt | :retire { "since you opened the form" } else { "since you saw it" }
  expect not @is_press_saved() and @tab.screen().contains(words)
  expect @is_press_saved()
}

type Interruption =
  | nothing
  | long_break
  | hidden_tab
  | offline
  | server_restart
  | sign_in
  | press_while_signed_out
  | press_while_offline
  | lost_press

fn Desk.interrupt(self, interruption: Interruption, meanwhile: fn()) {
  match interruption {
    :nothing | :long_break | :server_restart => {}
    :hidden_tab => @tab.hide()
    :offline | :press_while_offline => @tab.set_network(:offline)
    :sign_in => end_sessions(@press.person)
    :press_while_signed_out => {
      @tab.set_network(:late_request(1s))
      @tab.click(@press.button)
      end_sessions(@press.person)
    }
    :lost_press => @tab.set_network(:lost_request(1000))
  }

  if interruption is :press_while_offline | :lost_press { @tab.click(@press.button) }
  meanwhile()
  match interruption {
    :nothing => {}
    :long_break => wait(20m)
    :hidden_tab => @tab.show()
    :server_restart => {
      kill()
      start([])
    }
    :sign_in | :press_while_signed_out => sign_in_again(@tab, @press.person)
    :offline | :press_while_offline | :lost_press => {
      wait(2m)
      @tab.set_network(:ok)
    }
  }

  wait(30s)
}

test "a press on what has changed is refused once, whatever interrupted them" {
  set_time_limit(2m)
  (press, interruption) = (each(Press.all), each(Interruption.all))
  play(() => {
    desk = Desk(press)
    desk.interrupt(interruption, () => desk.change())
    desk.expect_one_refusal()
  })
}

test "a press on what hasn't changed is saved, whatever interrupted them" {
  set_time_limit(2m)
  (press, interruption) = (each(Press.all), each(Interruption.all))
  play(() => {
    desk = Desk(press)
    desk.interrupt(interruption, () => {})
    expect desk.is_press_saved()
  })
}

test "a change that's undone as they watch still refuses one press" {
  set_time_limit(2m)
  (press, change_count) = (each(Press.all), each(2, 3, 4))
  play(() => {
    desk = Desk(press)
    for number in 1..=change_count { desk.change(is_undoing: number % 2 == 0) }
    desk.expect_one_refusal()
  })
}

test "a correction that's undone while they're signed out stops no press" {
  play(() => {
    desk = Desk(:judge)
    desk.interrupt(:sign_in, () => {
      desk.change()
      desk.change(is_undoing: true)
    })

    expect desk.is_press_saved()
  })
}

test "the second half of a double click isn't taken for a second press" {
  set_time_limit(2m)
  press = each(Press.adopt, Press.retire, Press.judge)
  play(() => {
    desk = Desk(press)
    desk.interrupt(:sign_in, () => desk.change())
    before = desk.bench.report()
    desk.tab.double_click(press.button)
    wait(5s)
    expect desk.bench.report() == before and desk.is_press_saved()
  })
}

test "a verdict on another card doesn't use up the refusal, however late or slow it is" {
  set_time_limit(2m)
  is_slow = each(false, true)
  play(() => {
    desk = Desk(:judge)
    if is_slow {
      desk.tab.set_network(:late_request(1s))
      desk.tab.click("Pass S2")
      desk.change()
    } else {
      desk.change()
      wait(20m)
      desk.tab.click("Pass S2")
    }

    desk.expect_one_refusal()
  })
}

test "their own correction doesn't stop Delete, but a verdict that came with it does" {
  set_time_limit(2m)
  is_judged = each(false, true)
  play(() => {
    desk = Desk(:delete)
    Desk { bench, id, tab, .. } = copy desk
    ivo = bench.inspector("ivo")
    tab.click("Cancel")
    tab.click("Correct")
    tab.type("Target shade", "Ink")
    tab.set_network(:late_request(1s))
    tab.click("Save")
    if is_judged { give(ivo, id, :passed) }
    wait(5s)
    if is_judged { desk.expect_one_refusal() } else { expect desk.is_press_saved() }
  })
}
