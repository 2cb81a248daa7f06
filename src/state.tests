// These tests break each rule on purpose. The mutations never do, so nothing else would notice if a
// rule were weakened or removed.

fn example() -> State {
  var db = State {}
  for id in ["north", "south"] { db.customers.insert(id, Customer { name: "{id}" }) }
  for id in ["ines", "ivo"] { db.employers.insert(id, "north") }
  db.employers.insert("sam", "south")
  for id in ["judged", "fresh"] { put_sample(edit db, id, "north", id) }
  put_verdict(edit db, "judged", "ines", :passed)
  db
}

fn put_verdict(edit db: State, sample_id: Str, user_id: Str, mark: Mark) {
  db.verdicts.put((sample_id, user_id), Verdict { mark, remark: "", given_at: Moment.epoch() })
}

fn put_sample(edit db: State, id: Str, customer_id: Str, code: Str) {
  label = Label { code, shade: "Navy", fabric: "", hue: :blue }
  sample = Sample { label, recorded_by: "tess", recorded_at: Moment.epoch() }
  db.samples.put(id, Private(customer_id, sample))
  put_reading(edit db, id, 1)
}

fn put_reading(edit db: State, id: Str, reading: Reading, owner: Str = lab_owner) {
  db.readings.put(id, Private(owner, reading))
}

table role_of(user_id: Str) -> Role {
  "max"  => :manager
  "tess" => :technician
  else   => :inspector
}

// Returns whether the rules let `user_id` make this edit to the example.
fn is_allowed(user_id: Str, make_edit: fn(edit State)) -> Bool {
  before = example()
  var after = copy before
  var tx = saved_state.fake_tx(user_id, Moment.epoch(), role_of(user_id).rank())
  make_edit(edit after)
  saved_state.run_rules(before, after, edit tx)
  tx.broken_rule is none
}

fn is_only_for_the_lab(make_edit: fn(edit State)) -> Bool {
  is_allowed("tess", make_edit) and not is_allowed("ines", make_edit)
}

test "only the lab changes its records" {
  expect is_only_for_the_lab(db => db.names.put("ivo", "Ivo"))
  expect is_only_for_the_lab(db => db.customers.put("north", Customer { name: "Mine" }))
  expect is_only_for_the_lab(db => db.employers.put("ines", "south"))
  expect is_only_for_the_lab(db => put_sample(edit db, "fresh", "north", "N-9"))
  expect is_only_for_the_lab(db => put_reading(edit db, "fresh", 2))
}

test "a sample stays with its customer" {
  expect not is_allowed("max", db => put_sample(edit db, "fresh", "south", "fresh"))
}

test "every sample has one reading, which the lab owns" {
  expect not is_allowed("max", db => db.readings.remove("fresh"))
  expect not is_allowed("max", db => db.samples.remove("fresh"))
  expect not is_allowed("max", db => put_reading(edit db, "unknown", 2))
  expect not is_allowed("max", db => put_reading(edit db, "fresh", 1, owner: "north"))
}

test "inspectors change only their own verdicts, on their own company's samples" {
  expect is_allowed("ivo", db => put_verdict(edit db, "judged", "ivo", :failed))
  expect is_allowed("ines", db => db.verdicts.remove(("judged", "ines")))
  expect not is_allowed("ivo", db => put_verdict(edit db, "unknown", "ivo", :failed))
  for outsider in ["sam", "tess", "max", "nobody"] {
    expect not is_allowed(outsider, db => put_verdict(edit db, "judged", outsider, :failed))
  }

  for other in ["ivo", "tess", "max"] {
    expect not is_allowed(other, db => put_verdict(edit db, "judged", "ines", :failed))
    expect not is_allowed(other, db => db.verdicts.remove(("judged", "ines")))
  }
}

test "a sample keeps its code while it has verdicts" {
  expect is_allowed("max", db => put_sample(edit db, "fresh", "north", "N-9"))
  expect not is_allowed("max", db => put_sample(edit db, "judged", "north", "N-9"))
}

fn delete_sample(edit db: State, id: Str, leaves_verdicts: Bool = false) {
  db.samples.remove(id)
  db.readings.remove(id)
  if not leaves_verdicts { db.verdicts.remove((id, "ines")) }
}

test "only a manager deletes a judged sample, and its verdicts go too" {
  expect is_only_for_the_lab(db => delete_sample(edit db, "fresh"))
  expect is_allowed("max", db => delete_sample(edit db, "judged"))
  expect not is_allowed("tess", db => delete_sample(edit db, "judged"))
  expect not is_allowed("max", db => delete_sample(edit db, "judged", leaves_verdicts: true))
}
