// These tests break each rule on purpose. The mutations never do, so nothing else would notice if a
// rule were weakened or removed.

fn example() -> State {
  var db = State {}
  for id in ["north", "south"] { db.customers.insert(id, Customer { name: "{id}" }) }
  for id in ["ines", "ivo"] { db.employers.insert(id, "north") }
  db.employers.insert("sam", "south")
  db
}

table role_of(user_id: Str) -> Role {
  "max"  => :manager
  "tess" => :technician
  else   => :inspector
}

// Returns whether the rules let `user_id` make this edit to the example.
fn is_allowed(user_id: Str, make_edit: fn(edit State)) -> Bool {
  before = example()
  var after = copy before
  var tx = saved_state.fake_tx(user_id, Moment.epoch(), role_of(user_id).rank())
  make_edit(edit after)
  saved_state.run_rules(before, after, edit tx)
  tx.broken_rule is none
}

fn is_only_for_the_lab(make_edit: fn(edit State)) -> Bool {
  is_allowed("tess", make_edit) and not is_allowed("ines", make_edit)
}

test "only the lab changes its records" {
  expect is_only_for_the_lab(db => db.names.put("ivo", "Ivo"))
  expect is_only_for_the_lab(db => db.customers.put("north", Customer { name: "Mine" }))
  expect is_only_for_the_lab(db => db.employers.put("ines", "south"))
}
