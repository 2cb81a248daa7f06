// These tests break each rule on purpose. The mutations never do, so nothing else would notice if a
// rule were weakened or removed.
import server/private_rows { Private }
import server/scenarios
import ../share/answer { Answer }
import ../share/color { Hue, Reading }
import ../share/verdict { Mark }
import ./roles { Role }
import ./state {
  EarlierLabel, Label, Sample, SavedCheck, SavedCustomer, Verdict, database, store_options,
}

fn example() -> State {
  var db = State {}
  for id in ["north", "south"] { db.customers.insert(id, SavedCustomer { name: "{id}" }) }
  for id in ["ines", "ivo"] { db.employers.insert(id, "north") }
  db.employers.insert("sam", "south")
  for id in ["judged", "fresh"] { put_sample(edit db, id, "north", id) }
  put_verdict(edit db, "judged", "ines", :passed)
  put_tolerance(edit db, "first", entry(none, 1.5))
  db.lot_checks.put(("north", "saved"), red_lot(1, :ship, 1.5))
  db
}

fn red_lot(reading: Reading, answer: Answer, limit: Reading, by: Str = "tess") -> SavedCheck {
  SavedCheck {
    code: "L1",
    hue: :red,
    reading,
    answer,
    limit,
    checked_by: by,
    checked_at: Moment.epoch(),
  }
}

fn entry(was: Reading?, now: Reading?, by: Str = "max") -> ToleranceChange {
  ToleranceChange { family: :red, was, now, changed_by: by, changed_at: Moment.epoch() }
}

fn put_tolerance(edit db: State, id: Str, change: ToleranceChange, customer_id: Str = "north") {
  db.tolerances.put(tolerance_key(customer_id, change.family), SavedTolerance {
    limit: change.now,
    change_id: id,
  })

  db.tolerance_changes.put((customer_id, id), change)
}

fn put_verdict(edit db: State, sample_id: Str, user_id: Str, mark: Mark) {
  db.verdicts.put((sample_id, user_id), Verdict { mark, remark: "", given_at: Moment.epoch() })
}

fn put_sample(edit db: State, id: Str, customer_id: Str, code: Str, shade: Str = "Navy") {
  label = Label { code, shade, fabric: "", hue: :blue }
  sample = Sample { label, recorded_by: "tess", recorded_at: Moment.epoch() }
  db.samples.put(id, Private(customer_id, sample))
  put_reading(edit db, id, 1)
}

fn put_reading(edit db: State, id: Str, reading: Reading, owner: Str = lab_owner) {
  db.readings.put(id, Private(owner, reading))
}

table role_of(user_id: Str) -> Role {
  "max"  => :manager
  "tess" => :technician
  else   => :inspector
}

// Returns whether the rules let `user_id` make this edit to the example.
fn is_allowed(user_id: Str, make_edit: fn(edit State)) -> Bool {
  is_allowed_on(example(), user_id, make_edit)
}

fn is_allowed_on(before: State, user_id: Str, make_edit: fn(edit State)) -> Bool {
  var after = copy before
  var tx = saved_state.fake_tx(user_id, Moment.epoch(), role_of(user_id).rank())
  make_edit(edit after)
  saved_state.run_rules(before, after, edit tx)
  tx.broken_rule is none
}

fn is_only_for_the_lab(make_edit: fn(edit State)) -> Bool {
  is_allowed("tess", make_edit) and not is_allowed("ines", make_edit)
}

test "only the lab changes its records" {
  expect is_only_for_the_lab(db => db.names.put("ivo", "Ivo"))
  expect is_only_for_the_lab(db => db.customers.put("north", SavedCustomer { name: "Mine" }))
  expect is_only_for_the_lab(db => db.employers.put("ines", "south"))
  expect is_only_for_the_lab(db => put_sample(edit db, "fresh", "north", "N-9"))
  expect is_only_for_the_lab(db => put_reading(edit db, "fresh", 2))
}

test "a sample stays with its customer" {
  expect not is_allowed("max", db => put_sample(edit db, "fresh", "south", "fresh"))
}

test "a customer is never deleted, and each sample and inspector has one" {
  expect not is_allowed("max", db => db.customers.remove("south"))
  expect not is_allowed("max", db => put_sample(edit db, "new", "west", "W-1"))
  expect not is_allowed("max", db => db.employers.put("ines", "west"))
  expect is_allowed("max", db => put_sample(edit db, "new", "south", "S-1"))
}

test "every sample has one reading, which the lab owns" {
  expect not is_allowed("max", db => db.readings.remove("fresh"))
  expect not is_allowed("max", db => db.samples.remove("fresh"))
  expect not is_allowed("max", db => put_reading(edit db, "unknown", 2))
  expect not is_allowed("max", db => put_reading(edit db, "fresh", 1, owner: "north"))
}

test "inspectors change only their own verdicts, on their own company's samples" {
  expect is_allowed("ivo", db => put_verdict(edit db, "judged", "ivo", :failed))
  expect is_allowed("ines", db => db.verdicts.remove(("judged", "ines")))
  expect not is_allowed("ivo", db => put_verdict(edit db, "unknown", "ivo", :failed))
  for outsider in ["sam", "tess", "max", "nobody"] {
    expect not is_allowed(outsider, db => put_verdict(edit db, "judged", outsider, :failed))
  }

  for other in ["ivo", "tess", "max"] {
    expect not is_allowed(other, db => put_verdict(edit db, "judged", "ines", :failed))
    expect not is_allowed(other, db => db.verdicts.remove(("judged", "ines")))
  }
}

test "a sample keeps its code while it has verdicts" {
  expect is_allowed("max", db => put_sample(edit db, "fresh", "north", "N-9"))
  expect not is_allowed("max", db => put_sample(edit db, "judged", "north", "N-9"))
}

fn delete_sample(edit db: State, id: Str, leaves_verdicts: Bool = false) {
  db.samples.remove(id)
  db.readings.remove(id)
  if not leaves_verdicts { db.verdicts.remove((id, "ines")) }
}

test "only a manager deletes a judged sample, and its verdicts go too" {
  expect is_only_for_the_lab(db => delete_sample(edit db, "fresh"))
  expect is_allowed("max", db => delete_sample(edit db, "judged"))
  expect not is_allowed("tess", db => delete_sample(edit db, "judged"))
  expect not is_allowed("max", db => delete_sample(edit db, "judged", leaves_verdicts: true))
}

fn put_label(edit db: State, user_id: Str, shade: Str, owner: Str = "north") {
  label = Label { code: "judged", shade, fabric: "", hue: :blue }
  db.earlier_labels.put(("judged", user_id), Private(owner, EarlierLabel { label }))
}

// Ines judged it as Navy, and it's now Ink.
fn corrected_example() -> State {
  var db = example()
  put_sample(edit db, "judged", "north", "judged", shade: "Ink")
  put_label(edit db, "ines", "Navy")
  db
}

// Returns whether the rules let Tess correct the judged sample, if she makes this edit too.
fn may_correct(before: State, make_edit: fn(edit State)) -> Bool {
  is_allowed_on(before, "tess", db => {
    put_sample(edit db, "judged", "north", "judged", shade: "Slate")
    make_edit(edit db)
  })
}

test "a correction saves the label that each verdict was given on, which is never edited" {
  expect may_correct(example(), db => put_label(edit db, "ines", "Navy"))
  expect not may_correct(example(), _ => {})
  expect not may_correct(example(), db => put_label(edit db, "ines", "Slate"))
  expect not may_correct(example(), db => put_label(edit db, "ines", "Navy", owner: "south"))
  expect not may_correct(example(), db => {
    for user_id in ["ines", "ivo"] { put_label(edit db, user_id, "Navy") }
  })

  expect not is_allowed("ivo", db => put_label(edit db, "ines", "Navy"))
  expect may_correct(corrected_example(), _ => {})
  expect not may_correct(corrected_example(), db => put_label(edit db, "ines", "Ink"))
}

test "an earlier label goes with its verdict, and only its own inspector clears it" {
  before = corrected_example()
  for user_id in ["ines", "ivo", "tess", "max"] {
    expect is_allowed_on(before, user_id, db => db.earlier_labels.remove(("judged", "ines")))
      == (user_id == "ines")
  }

  expect not is_allowed_on(before, "ines", db => db.verdicts.remove(("judged", "ines")))
  expect not is_allowed_on(before, "max", db => delete_sample(edit db, "judged"))
  expect is_allowed_on(before, "max", db => {
    delete_sample(edit db, "judged")
    db.earlier_labels.remove(("judged", "ines"))
  })
}

test "only a manager changes a tolerance, and never along with a sample or a verdict" {
  for user_id in ["max", "tess", "ines"] {
    for limit in [some(Reading(1.2)), none] {
      expect is_allowed(
        user_id,
        db => put_tolerance(edit db, "new", entry(1.5, limit, by: user_id)),
      ) == (user_id == "max")
    }
  }

  expect not is_allowed(
    "max",
    db => put_tolerance(edit db, "new", entry(none, 1), customer_id: "west"),
  )
  expect not is_allowed("max", db => {
    put_tolerance(edit db, "new", entry(1.5, 1.2))
    if each(true, false) {
      put_reading(edit db, "judged", 2)
    } else {
      delete_sample(edit db, "judged")
    }
  })
}

test "the history has each change to a tolerance and nothing else, and is never edited" {
  red = tolerance_key("north", :red)
  expect not is_allowed("max", db => db.tolerances.remove(red))
  for change_id in ["first", "new"] {
    expect not is_allowed("max", db => db.tolerances.put(red, SavedTolerance {
      limit: 1.2,
      change_id,
    }))
  }

  backdated = ToleranceChange { ..entry(1.5, 1.2), changed_at: Moment.epoch() - 1h }
  for untrue in [entry(1.5, 1.5), entry(1, 1.2), entry(1.5, 1.2, by: "tess"), backdated] {
    expect not is_allowed("max", db => put_tolerance(edit db, "new", untrue))
  }

  expect not is_allowed("max", db => put_tolerance(edit db, "first", entry(1.5, 1.2)))
  expect not is_allowed("max", db => db.tolerance_changes.remove(("north", "first")))
  for id in ["first", "new"] {
    expect not is_allowed("max", db => db.tolerance_changes.put(("north", id), entry(1.5, 1.2)))
  }
}

fn may_add(user_id: Str, added: SavedCheck, customer_id: Str = "north") -> Bool {
  is_allowed(user_id, db => db.lot_checks.put((customer_id, "new"), added))
}

test "only the lab checks a lot, in its own name, and a check is never edited or deleted" {
  lot = red_lot(1, :ship, 1.5)
  expect may_add("tess", lot) and not may_add("max", lot)
  expect not may_add("ines", red_lot(1, :ship, 1.5, by: "ines"))
  expect not may_add("tess", SavedCheck { ..lot, checked_at: Moment.epoch() - 1h })
  expect not is_allowed("tess", db => db.lot_checks.put(("north", "saved"), red_lot(2, :hold, 1.5)))
  expect not is_allowed("max", db => db.lot_checks.remove(("north", "saved")))
}

test "a lot's answer follows the tolerance in force when it's saved" {
  expect may_add("tess", red_lot(1.5, :ship, 1.5)) and may_add("tess", red_lot(1.51, :hold, 1.5))
  for wrong in [red_lot(1.5, :hold, 1.5), red_lot(1.51, :ship, 1.5), red_lot(1.51, :ship, 2)] {
    expect not may_add("tess", wrong)
  }

  expect not may_add("tess", red_lot(1, :ship, 1.5), customer_id: "south")
  expect not may_add("tess", SavedCheck { ..red_lot(1, :ship, 1.5), hue: :blue })
  for hue in [Hue.red, :blue] {
    is_borrowing_allowed = is_allowed("max", db => {
      put_tolerance(edit db, "new", ToleranceChange { ..entry(none, 2), family: none })
      db.lot_checks.put(("north", "new"), SavedCheck { ..red_lot(1, :ship, 2, by: "max"), hue })
    })

    expect is_borrowing_allowed == (hue is :blue)
  }
}

// The example with one more person in it, and a manager's change that's about to be made to them.
type Account { id: Text, before: State, after: State, tx: saved_state.Tx }

fn Account.new(employer: Text?, has_joined: Bool) -> Account {
  var tx = saved_state.fake_tx("max", Moment.epoch(), Role.manager.rank()), db = example()
  password = if has_joined {
    with saved_state.Store = database.open(store_options) {
      members.hash_password("a-password", database)
    }
  } else {
    members.no_password()
  }

  id = copy members.add_account(edit tx, "pat@example.com", password, database).id
  if employer is some(customer_id) { db.employers.insert(id, customer_id) }
  Account { id, after: copy db, before: db, tx }
}

// Returns whether the rules let them be given this employer, and this role if there is one.
fn Account.may_become(take self, role: Role?, employer: Text?) -> Bool {
  if role is some(given) {
    members.set_role(edit @tx, @id, given.rank(), members.allowed_by_app(), database)
  }

  if employer is some(customer_id) {
    @after.employers.put(@id, customer_id)
  } else {
    @after.employers.remove(@id)
  }

  saved_state.run_rules(@before, @after, edit @tx)
  @tx.broken_rule is none
}

test "a role is an inspector's just if its holder works for a customer" with scenarios {
  has_joined = each(false, true)
  expect Account(none, has_joined).may_become(:manager, none)
  expect Account("north", has_joined).may_become(:inspector, "south")
  expect not Account(none, has_joined).may_become(:inspector, none)
  expect not Account("north", has_joined).may_become(:technician, "north")
  expect not Account("north", has_joined).may_become(none, none)
}

test "nobody who has joined crosses between the lab and a customer" with scenarios {
  has_joined = each(false, true)
  expect Account("north", has_joined).may_become(:technician, none) == not has_joined
  expect Account(none, has_joined).may_become(:inspector, "north") == not has_joined
  expect not is_allowed("max", db => db.employers.put("nobody", "north"))
}

// Returns whether the rules let Max record this sender for them, in place of Tess.
fn Account.may_have_sender(take self, sender_id: Text?) -> Bool {
  @before.senders.put(@id, "tess")
  if sender_id is some(id) { @after.senders.put(@id, id) }
  saved_state.run_rules(@before, @after, edit @tx)
  @tx.broken_rule is none
}

test "nobody sends an invitation in another's name" with scenarios {
  expect Account(none, false).may_have_sender("max")
  expect not Account(none, false).may_have_sender("someone")
}

test "only the lab sends an invitation" with scenarios {
  var account = Account(none, false)
  var tx = saved_state.fake_tx("max", Moment.epoch(), Role.inspector.rank())
  tx.members = account.tx.members
  account.tx = tx
  expect not account.may_have_sender("max")
}

test "a sender isn't replaced once their invitee has joined, or forgotten" with scenarios {
  expect Account(none, true).may_have_sender("tess")
  expect not Account(none, true).may_have_sender("max")
  expect not Account(none, each(false, true)).may_have_sender(none)
  expect not is_allowed("max", db => db.senders.put("nobody", "max"))
}
