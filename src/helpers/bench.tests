// What many scenes begin with, and the calls that they make about a customer.
import calls { Edit, Seen }
import test_tabs
import extra/data_table
import server/scenarios { TestClient }
import ../../share/color { Family, Hue, Reading }
import ../../share/sample { Details }
import ../../share/verdict { Mark }
import ../customers
import ../inspection { Cloth }
import ../lots
import ../reports
import ../roles { Role }
import ../samples
import ../tolerances
import ./accounts { invite, invited, signed_in }

// A customer, and whoever makes the calls about it.
pub data Bench { caller: TestClient, customer_id: Text }

// Tess, who is a technician, working on North.
pub fn Bench.new() -> Bench {
  (tess, _) = invited("tess", :technician)
  Bench { customer_id: tess.send(Server.customers.add("North")), caller: tess }
}

// The same customer, with someone else making the calls.
pub fn Bench.used_by(self, caller: TestClient) -> Bench {
  Bench { caller, customer_id: @customer_id }
}

// The same caller, working on a new customer.
pub fn Bench.other_customer(self, name: Str) -> Bench {
  Bench { caller: @caller, customer_id: @caller.send(Server.customers.add(name)) }
}

pub fn Bench.inspector(self, name: Str) -> TestClient { invited(name, :inspector, @customer_id).0 }

pub fn navy(code: Str, reading: Reading) -> Details {
  Details { code, shade: "Navy", fabric: "Twill", hue: :blue, reading }
}

// Returns the sample's id.
pub fn Bench.record(self, code: Str, reading: Reading, hue: Hue = :blue) -> Text {
  @caller.send(Server.samples.record(@customer_id, Details { ..navy(code, reading), hue }))
}

pub fn Bench.correct(self, id: Str, make_edit: fn(edit Details)) {
  saved = @caller.send(Server.samples.one(id)).sample.details
  var details = copy saved
  make_edit(edit details)
  _ = @caller.send(Server.samples.correct(id, Edit.of(saved, details)))
}

pub fn Bench.report(self, family: Family = none) -> reports.Report {
  @caller.send(Server.reports.for_customer(@customer_id, family: family))
}

// Gives each sample as "S1|0.40|Navy|Twill|Blue".
pub fn Bench.recorded(self) -> List<Text> {
  @report().samples.map(sample => {
    Details { code, reading, shade, fabric, hue } = sample.details
    Text("{code}|{reading}|{shade}|{fabric}|{hue.label}")
  })
}

// Adopts a tolerance, or retires it if `limit` is none.
pub fn Bench.set_tolerance(self, manager: TestClient, family: Family, limit: Reading?) {
  seen = Seen.of(@report(family: family).own_tolerance)
  match limit {
    some(value) => manager.send(Server.tolerances.adopt(seen, value))
    none => manager.send(Server.tolerances.retire(seen))
  }
}

pub fn Bench.history(self) -> List<tolerances.HistoryEntry> {
  @caller.send(Server.tolerances.history(@customer_id))
}

// Gives the answer as "Ship at 1.50".
pub fn Bench.check_lot(self, code: Str, hue: Hue, reading: Reading) -> Text {
  checked = @caller.send(Server.lots.check(@customer_id, lots.Lot { code, hue, reading }))
  "{checked.answer.label} at {checked.limit}"
}

// Gives the first page.
pub fn Bench.checks(self, search: Str = "") -> List<lots.Check> {
  @caller.send(Server.lots.list(@customer_id, data_table.Query { search })).found.rows
}

pub fn Bench.open_report(self) -> test_tabs.BrowserTab {
  @caller.open_tab("/customers/{@customer_id}")
}

pub fn cloth(inspector: TestClient, id: Str) -> Cloth {
  entries = inspector.send(Server.inspection.worklist()).entries
  entries.first_where(entry => entry.cloth.id == id)?.cloth else panic("not listed")
}

pub fn give(inspector: TestClient, id: Str, mark: Mark?) {
  inspector.send(Server.inspection.judge(Seen.of(cloth(inspector, id)), mark))
}

// Gives each difference that the server sends them, as "S2 shade: Navy > Ink".
pub fn differences_sent(inspector: TestClient) -> List<Text> {
  inspector.send(Server.inspection.worklist()).entries.flat_map(entry => {
    entry.differences.map(
      it => Text("{entry.cloth.label.code} {it.part.name}: {it.was} > {it.now}")
    )
  })
}

// Cutoffs of 1.00 and 1.60 each get two samples wrong, and none does better. So the answer is 1.00,
// with C and G on the wrong side. Each + is a pass, and each - a fail.
pub fn worked_example() -> Bench {
  rows: [(Str, Reading, Str)] = [
    ("G", 1.6, "++-"), ("A", 0.3, "+"), ("B", 0.3, "++"), ("C", 0.7, "+--"), ("D", 0.9, "+"),
    ("E", 1, "+"), ("F", 1.3, "-"), ("H", 2, "--"), ("I", 1.1, "+-"), ("J", 0.5, ""), ("K", 9, ""),
  ]

  bench = Bench()
  panel = ["ines", "ivo", "isa"].map(name => bench.inspector(name))
  for (code, reading, signs) in rows {
    id = bench.record(code, reading)
    for i, sign in signs.bytes {
      give(panel[i], id, if sign == '+' { :passed } else { :failed })
    }
  }

  bench
}

// All colors has the cutoff 0.70, Blue has 0.60, Red has 1.50, and Green has none.
pub const dyed: [(Str, Hue, Reading, Mark?)] = [
  ("B1", :blue, 0.4, :passed), ("B2", :blue, 0.6, :passed), ("B3", :blue, 0.9, :failed),
  ("B4", :blue, 1, :failed), ("B5", :blue, 1.1, :failed), ("R1", :red, 0.7, :passed),
  ("R2", :red, 1.2, :passed), ("R3", :red, 1.5, :passed), ("R4", :red, 1.9, :failed),
  ("G1", :green, 0.5, none),
]

// North has those samples, which Ines has judged, and South has none. Ann is a manager.
pub data Mill {
  north: Bench,
  south: Bench,
  ann: TestClient,
  ines: TestClient,
  ids: Map<Text, Text>,
}

pub fn Mill.new() -> Mill {
  north = Bench()
  ines = north.inspector("ines")
  var ids = Map<Text, Text>()
  for (code, hue, reading, mark) in dyed {
    id = north.record(code, reading, hue: hue)
    if mark is not none { give(ines, id, mark) }
    ids[code] = id
  }

  Mill { south: north.other_customer("South"), north, ann: invited("ann", :manager).0, ines, ids }
}

pub fn Mill.id_of(self, code: Str) -> Text { copy @ids.get(code) else panic("no such sample") }

// Gives the cutoffs of all colors, Blue, Red and Green.
pub fn Bench.cutoffs(self) -> List<Reading?> {
  families: [Family] = [none, :blue, :red, :green]
  families.map(family => @report(family: family).cutoff)
}

// The first manager has invited Bo as a manager, and Tess as a technician.
pub data Office { admin: TestClient, bo: TestClient, bo_id: Text, north: Bench }

pub fn Office.new() -> Office {
  (bo, bo_id) = invited("bo", :manager)
  Office { admin: signed_in("admin"), bo, bo_id, north: Bench() }
}

// Returns the code in their link. An inspector is invited to North.
pub fn Office.invite(self, sender: TestClient, name: Str, role: Role) -> Text {
  invite(sender, name, role, @north.customer_id)
}
