// Who may see and do what. Queries and mutations get their rows from these functions, and don't
// test the user themselves.
import calls
import server/backend { User }
import server/members
import server/private_rows { Private, Reader }
import ../share/color { Family, Reading }
import ../share/spelling { spelling_key }
import ./facts
import ./roles
import ./state {
  Label, Sample, SavedCheck, SavedCustomer, SavedTolerance, State, ToleranceChange, Verdict,
}

// ## The lab

// A caller who works in the lab. Only this module can make one, so an export can't skip the check.
pub check Lab { pub readonly user_id: Text, is_manager: Bool }

pub fn lab(user: User) -> Lab {
  claim succeeds == roles.is_lab(user.role)

  if not roles.is_lab(user.role) { fail calls.forbidden("That's only for the lab's staff.") }
  Lab { user_id: user.id, is_manager: roles.is_manager(user.role) }
}

pub fn Lab.customer_ids(self, db: State) -> List<Text> { db.customers.all().keys() }

pub fn Lab.customer(self, db: State, id: Str) -> SavedCustomer {
  db.customers.get(id) else fail calls.not_found("There's no such customer.")
}

// The id of the customer that someone inspects for.
pub fn Lab.employer_of(self, db: State, user_id: Str) -> Text? { db.employers.get(user_id) }

// The id of whoever last sent someone's invitation.
pub fn Lab.sender_of(self, db: State, user_id: Str) -> Text? { db.senders.get(user_id) }

// server/members enforces this. The page only needs it to know which menus to draw.
pub fn Lab.may_change_account(self, member: members.Member) -> Bool {
  member.id != @user_id and (@is_manager or not roles.is_lab(member.role))
}

pub fn Lab.sample_ids(self, db: State, customer_id: Str, family: Family) -> List<Text> {
  claim succeeds and result == facts.family_ids(db, customer_id, family)

  ids = samples_of(db, customer_id)
  if family is none { return ids }
  ids.filter(id => @sample(db, id).label.hue == family)
}

pub fn Lab.sample(self, db: State, id: Str) -> Sample {
  @open(db.samples.get(id) else fail no_such_sample())
}

pub fn Lab.customer_of(self, db: State, sample_id: Str) -> Text {
  db.samples.get(sample_id)?.owner else fail no_such_sample()
}

pub fn Lab.reading(self, db: State, sample_id: Str) -> Reading {
  @open(db.readings.get(sample_id) else fail no_such_sample())
}

// Gives them by their inspectors' ids.
pub fn Lab.verdicts(self, db: State, sample_id: Str) -> Map<Text, Verdict> {
  claim result.values() == facts.verdicts(db, sample_id)

  rows = db.verdicts.all().under(sample_id).to_list()
  proof same_members_sorted(
    rows,
    db.verdicts.entries().filter(row => row.0.0 == sample_id),
    (a, b) => a.0 < b.0,
  )
  Map.of(rows, ((key, given)) => (key.1, given))
}

pub fn Lab.may_delete(self, db: State, sample_id: Str) -> Bool {
  @is_manager or not db.is_judged(sample_id)
}

pub fn Lab.tolerance(self, db: State, customer_id: Str, family: Family) -> SavedTolerance? {
  db.tolerances.get(state.tolerance_key(customer_id, family))
}

// Gives the newest first, each with its key.
pub fn Lab.tolerance_changes(
  self,
  db: State,
  customer_id: Str,
) -> List<((Text, Text), ToleranceChange)> {
  db.tolerance_changes.all().under(customer_id).to_list().reversed()
}

pub fn Lab.may_change_tolerances(self) -> Bool { @is_manager }

// Gives the newest first.
pub fn Lab.lot_check_ids(self, db: State, customer_id: Str) -> List<Text> {
  db.lot_checks.all().under(customer_id).reversed().map(row => row.key().1)
}

pub fn Lab.lot_check(self, db: State, customer_id: Str, id: Str) -> SavedCheck {
  db.lot_checks.get((customer_id, id)) else fail calls.not_found("There's no such check.")
}

// Whether the same customer has a later check with this code.
pub fn Lab.is_checked_again(self, db: State, customer_id: Str, id: Str, code: Str) -> Bool {
  same_code = db.lot_checks.all_with_key(it => it.code, (customer_id, spelling_key(code)))
  same_code.after((customer_id, id)).limit(1).count() > 0
}

// The lab may look inside any row.
pub fn Lab.open<T: Copy + Owned>(self, stored: Private<T>) -> T {
  stored.read(private_rows.read_as(stored.owner)) else panic("a row's owner can read it")
}

// ## Inspectors

// A caller who inspects for a customer. Their Reader opens that company's rows, and no others.
pub check Inspector { pub readonly user_id: Text, reader: Reader }

pub fn inspector(db: State, user: User) -> Inspector {
  claim succeeds == (not roles.is_lab(user.role) and db.employers.has(user.id))
  claim if succeeds {
    result.user_id == user.id and db.employers.get(user.id) == result.reader.owner
  }

  if not roles.is_lab(user.role) and db.employers.get(user.id) is some(customer_id) {
    return Inspector { user_id: user.id, reader: private_rows.read_as(customer_id) }
  }

  fail calls.forbidden("That's only for a customer's inspectors.")
}

pub fn Inspector.company(self, db: State) -> Text {
  db.customers.get(@reader.owner)?.name else panic("a customer is never removed")
}

pub fn Inspector.sample_ids(self, db: State) -> List<Text> { samples_of(db, @reader.owner) }

// Another company's sample gets the same answer as one that doesn't exist.
pub fn Inspector.label(self, db: State, sample_id: Str) -> Label {
  claim succeeds == (db.samples.get(sample_id)?.owner == @reader.owner)

  stored = db.samples.get(sample_id) else fail no_such_sample()
  stored.read(@reader)?.label else fail no_such_sample()
}

pub fn Inspector.own_verdict(self, db: State, sample_id: Str) -> Verdict? {
  db.verdicts.get((sample_id, @user_id))
}

// The label that their verdict was given on, if that has been corrected since.
pub fn Inspector.earlier_label(self, db: State, sample_id: Str) -> Label? {
  stored = try db.earlier_labels.get((sample_id, @user_id))
  stored.read(@reader)?.label
}

// ## Both

// Gives their ids in the order that they were recorded.
fn samples_of(db: State, customer_id: Str) -> List<Text> {
  claim result == facts.sample_ids(db, customer_id)

  ids = db.samples.all_with_key(it => it.customer, customer_id).keys()
  proof same_members_sorted(ids, facts.sample_ids(db, customer_id), (a, b) => a < b)
  ids
}

fn no_such_sample() -> calls.CallError {
  calls.not_found("That sample can't be found. It may have been deleted.")
}
