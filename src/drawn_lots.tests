// Draws what the lab and an inspector do to two customers. After each step, their tolerances,
// histories and checks are compared with a plain model of NOTES.md's rules.
import calls { Edit, Seen }
import server/scenarios { TestClient, kill, start }
import ../share/color { DeltaE, Family, Hue, Reading }
import ../share/sample { Details }
import ./helpers/accounts { signed_in }
import ./helpers/bench { Bench, give }
import ./main { play }
import ./reports
import ./samples

// With so few of each, steps often meet, and readings are often on the line.
table Dye | hue: Hue {
  red     | :red
  blue    | :blue
  white   | :white
}

table Level | hundredths: Int {
  zero      | 0
  low       | 99
  middle    | 100
  high      | 101
  top       | 9_999
}

table Code    | typed: Str | lot: Int {
  first       | "L 1"      | 1
  first_again | " l  1"    | 1
  second      | "L 12"     | 2
}

type Action =
  | set_tolerance(Dye?, Level?)
  | check(Code, Dye, Level)
  | record(Dye, Level, is_passed: Bool?)
  | correct_oldest(Dye, Level)
  | delete_oldest
  | restart

type Steps = List<(Bool, Action)> where it.size <= 24

fn Level.reading(self) -> Reading { DeltaE.units(@hundredths) }

// Readings and limits are in hundredths.
data Swatch { id: Text, hue: Hue, reading: Int, is_passed: Bool? }
data Checked { code: Code, hue: Hue, reading: Int, limit: Int }

// One customer, with the model beside it. The model's lists have the oldest first.
data Run {
  bench: Bench,
  inspector: TestClient,
  swatches: List<Swatch> = [],
  changes: List<(Family, Int?)> = [],
  checks: List<Checked> = [],
}

fn Run.own(self, family: Family) -> Int? {
  (_, limit) = try @changes.last_where(change => change.0 == family)
  limit
}

fn Run.in_force(self, family: Family) -> Int? {
  if @own(family) is none { @own(none) } else { @own(family) }
}

fn count_wrong(swatches: [Swatch], limit: Int?) -> Int {
  line = limit else return 0
  swatches.count(it => it.is_passed == (it.reading > line))
}

fn Run.act(edit self, manager: TestClient, number: Int, action: Action) {
  match action {
    :set_tolerance(dye, level) => {
      @bench.set_tolerance(manager, dye?.hue, level?.reading())
      if level?.hundredths != @own(dye?.hue) { @changes.push((dye?.hue, level?.hundredths)) }
    }
    :check(code, dye, level) => if @in_force(dye.hue) is some(limit) {
      expect @bench.check_lot(code.typed, dye.hue, level.reading())
        == "{if level.hundredths > limit { "Hold" } else { "Ship" }} at {DeltaE.units(limit)}"
      @checks.push(Checked { code, hue: dye.hue, reading: level.hundredths, limit })
    } else {
      expect @bench.check_lot(code.typed, dye.hue, level.reading()) fails e and e.kind is :invalid
    }
    :record(dye, level, is_passed) => {
      id = @bench.record("N-{number}", level.reading(), hue: dye.hue)
      if is_passed is some(it) {
        give(@inspector, id, if it { :passed } else { :failed })
      }

      @swatches.push(Swatch { id, hue: dye.hue, reading: level.hundredths, is_passed })
    }
    :correct_oldest(dye, level) => if @bench.report().samples.first() is some(oldest) {
      details = Details { ..oldest.details, hue: dye.hue, reading: level.reading() }
      _ = manager.send(Server.samples.correct(oldest.id, Edit.of(oldest.details, details)))
      @swatches[0] = Swatch { ..@swatches[0], hue: dye.hue, reading: level.hundredths }
    }
    :delete_oldest => if @bench.report().samples.first() is some(oldest) {
      manager.send(Server.samples.delete(Seen.of(oldest)))
      _ = @swatches.remove(0)
    }
    :restart => {
      kill()
      start([])
    }
  }
}

fn Run.compare_table(self) {
  var rows = @bench.caller.send(Server.reports.by_family(@bench.customer_id)).rows.reversed()
  families: [Family] = [none, :red, :blue, :white]
  for family in families {
    swatches = @swatches.filter(it => family is none or it.hue == family)
    expect @bench.report(family: family).samples.map(it => it.id) == swatches.map(it => it.id)
    if family is not none and swatches.is_empty() and @own(family) is none { continue }

    row = rows.pop() else panic("a row is missing")
    decided = swatches.count(it => it.is_passed is not none)
    lines = Level.all.map(level => level.hundredths)
    best = if decided == 0 {
      none
    } else {
      lines.min_by(line => (count_wrong(swatches, line), line))
    }

    expect row.family == family and row.decided == decided
    expect row.cutoff?.units == best and row.cutoff_wrong == count_wrong(swatches, best)
    expect row.in_force?.limit.units == @in_force(family)
    expect (row.in_force?.is_borrowed == true) == (@own(family) != @in_force(family))
    expect row.tolerance_wrong == count_wrong(swatches, @in_force(family))
  }

  expect rows.is_empty()
}

fn Run.compare_lists(self) {
  expect @bench.history().reversed().map(it => (it.family, it.now?.units)) == @changes
  listed = @bench.checks().reversed()
  expect listed.size == @checks.size
  for i, expected in @checks {
    found = listed[i]
    expect found.lot.code == expected.code.typed and found.lot.hue == expected.hue
    expect found.lot.reading.units == expected.reading and found.limit.units == expected.limit
    expect (found.answer is :hold) == (expected.reading > expected.limit)
    expect found.is_superseded == @checks[i + 1..].any(later => later.code.lot == expected.code.lot)
  }
}

// North starts with a tolerance, so that more of the drawn checks are answered.
test "tolerances and lots agree with the model" (first: (Dye?, Level), steps: Steps)
    with scenarios {
  set_time_limit(5m)
  play(() => {
    (north, manager) = (Bench(), signed_in("admin"))
    south = north.other_customer("South")
    var runs = [
      Run { inspector: north.inspector("ines"), bench: north },
      Run { inspector: south.inspector("sam"), bench: south },
    ]

    runs[0].act(manager, 0, :set_tolerance(first.0, first.1))
    for number, (is_south, action) in steps {
      runs[if is_south { 1 } else { 0 }].act(manager, number, action)
      for run in runs {
        run.compare_table()
        run.compare_lists()
      }
    }
  })
}
