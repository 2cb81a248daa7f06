// What the server saves, and the rules that it follows. Rows are held in memory, and each change is
// synced to a log on disk before the reply is sent.
import server/members
import server/private_rows { Private }
import server/saved_state
import server/store
import ../share/answer { Answer }
import ../share/color { Family, Hue, Reading }
import ../share/sample { Code, Fabric, Shade }
import ../share/spelling { spelling_key }
import ../share/verdict { Mark }
import ./roles { Role }

// A form shows the message that follows each `where`.
pub type UserName = Text
  where not it.is_blank() and it.char_count() <= 100, "Enter a name of up to 100 characters."

pub type CustomerName = Text
  where not it.is_blank() and it.char_count() <= 80, "Enter a name of up to 80 characters."

pub type Remark = Text where it.char_count() <= 200, "Keep the remark to 200 characters."

pub data Customer { name: CustomerName }
pub data CustomerIndexes { name: store.Index<Text> }

pub CustomerIndexes is store.Indexes<Text, Customer> {
  fn add_keys(edit self, _id: Text, customer: Customer) {
    @name.add_unique(spelling_key(customer.name))
  }
}

pub data SenderIndexes { sender: store.Index<Text> }

pub SenderIndexes is store.Indexes<Text, Text> {
  fn add_keys(edit self, _invitee_id: Text, sender_id: Text) { @sender.add(sender_id) }
}

// What tells one piece of cloth from another. Inspectors see all of it.
pub data Label { code: Code, shade: Shade, fabric: Fabric, hue: Hue }

pub data Sample { label: Label, recorded_by: Text, recorded_at: Moment }
pub data SampleIndexes { customer: store.Index<Text>, code: store.Index<(Text, Text)> }

pub SampleIndexes is store.Indexes<Text, Private<Sample>> {
  fn add_keys(edit self, _id: Text, stored: Private<Sample>) {
    @customer.add(stored.owner)
    code = spelling_key(stored.read_for_index(@code).label.code)
    @code.add_unique((stored.owner, code))
  }
}

pub data Verdict { mark: Mark, remark: Remark, given_at: Moment }

// The label that a verdict was given on, which has been corrected since.
pub data EarlierLabel { label: Label }

// `limit` is none once it has been retired. `change_id` is its latest entry in the history.
pub data Tolerance { limit: Reading?, change_id: Text }

// Keys are saved, so a family's name can't change. No family is named "all".
pub fn tolerance_key(customer_id: Str, family: Family) -> (Text, Text) {
  (customer_id, family?.name else "all")
}

pub data ToleranceChange {
  family: Family,
  was: Reading?,
  now: Reading?,
  changed_by: Text,
  changed_at: Moment,
}

// `limit` is the tolerance that was in force.
pub data LotCheck {
  code: Code,
  hue: Hue,
  reading: Reading,
  answer: Answer,
  limit: Reading,
  checked_by: Text,
  checked_at: Moment,
}

pub data LotCheckIndexes { code: store.Index<(Text, Text)> }

pub LotCheckIndexes is store.Indexes<(Text, Text), LotCheck> {
  fn add_keys(edit self, key: (Text, Text), saved: LotCheck) {
    @code.add((key.0, spelling_key(saved.code)))
  }
}

// The owner of every reading. No customer has this id.
pub const lab_owner = "the lab"

pub type State {
  // By user id. Show these to others, and not email addresses.
  pub names: store.Table<Text, UserName> = store.Table(),
  pub customers: store.Table<Text, Customer, store.InMemory, CustomerIndexes> = store.Table(),

  // The id of the customer that each inspector works for, by user id.
  pub employers: store.Table<Text, Text> = store.Table(),

  // The id of whoever last sent each person's invitation, by user id. It stays once they've joined.
  // There's no row for a manager whom the settings added, or for an account older than this table.
  pub senders: store.Table<Text, Text, store.InMemory, SenderIndexes> = store.Table(),

  // By id. A sample's owner is its customer.
  pub samples: store.Table<Text, Private<Sample>, store.InMemory, SampleIndexes> = store.Table(),

  // By sample id. These are kept apart, so that nothing that serves an inspector has one in hand.
  pub readings: store.Table<Text, Private<Reading>> = store.Table(),

  // By sample id and inspector id, so nobody has two on one sample.
  pub verdicts: store.Table<(Text, Text), Verdict> = store.Table(),

  // By the verdict's key, and owned by the sample's customer. A verdict with no row here was given
  // on the label that its sample still has, so one that's older than this table needs none.
  pub earlier_labels: store.Table<(Text, Text), Private<EarlierLabel>> = store.Table(),

  // By `tolerance_key`. There's no row until one has been adopted.
  pub tolerances: store.Table<(Text, Text), Tolerance> = store.Table(),

  // By customer id and the change's own id, so a customer's are in the order that they were made.
  pub tolerance_changes: store.Table<(Text, Text), ToleranceChange> = store.Table(),

  // By customer id and the check's own id, likewise.
  pub lot_checks: store.Table<(Text, Text), LotCheck, store.InMemory, LotCheckIndexes> =
    store.Table(),
}

pub State is store.Tables

pub const database = saved_state.Database<State>.new()

// Users sign in with an email address that they've shown is theirs. Their session is in a cookie.
pub const store_options: saved_state.Options = saved_state.Options {
  members: members.Options {
    token_transport: :cookie,
    names: :confirmed_emails,
    // This lets one manager demote or disable another who has left.
    top_role: Role.manager.rank(),
  },
}

pub State is saved_state.Stored {
  keeps_members = true
  keeps_jobs = true
  staff_role = Role.technician.rank()  // The lowest rank for an export that takes `Staff`.

  // This runs after every change, whichever mutation or job made it. If a rule is broken, nothing
  // is saved. Each `proved require` shows that no mutation can break its rule.
  fn rules(before: State, after: State, edit tx: saved_state.Tx) {
    // A new table won't compile until it's listed here. Give it a rule below.
    State {
      names: _,
      customers: _,
      employers: _,
      senders: _,
      samples: _,
      readings: _,
      verdicts: _,
      earlier_labels: _,
      tolerances: _,
      tolerance_changes: _,
      lot_checks: _,
    } = after

    kept_records = tx.keeps_rule(
      "only the lab changes its records",
      roles.is_lab(tx.role) or has_same_records(before, after),
    )
    proved require kept_records

    kept_senders = tx.keeps_rule(
      "nobody sends an invitation in another's name",
      after.senders.all_new_values(before.senders, id => id, id => id == tx.user_id),
    )
    proved require kept_senders

    kept_customers =
      tx.keeps_rule("a sample stays with its customer", keeps_customers(before, after))
    proved require kept_customers

    kept_companies = tx.keeps_rule(
      "a customer is never deleted, and each sample and inspector has one",
      keeps_companies(before, after),
    )
    proved require kept_companies

    kept_readings = tx.keeps_rule(
      "every sample has one reading, which the lab owns",
      keeps_readings(before, after),
    )
    proved require kept_readings

    kept_verdicts = tx.keeps_rule(
      "inspectors change only their own verdicts, on their own company's samples",
      changes_only_own_verdicts(before, after, tx.user_id, tx.role),
    )
    proved require kept_verdicts

    kept_deletions = tx.keeps_rule(
      "only a manager deletes a judged sample, and its verdicts go too",
      deletes_properly(before, after, tx.role),
    )
    proved require kept_deletions

    // This one looks inside the rows, which main.stet allows here and not in a helper.
    keeps_codes = after.samples.all_changes(before.samples, (id, was, now) => {
      (some(earlier), some(later)) = (was, now) else return true
      reader = private_rows.read_as(earlier.owner)
      earlier.read(reader)?.label.code == later.read(reader)?.label.code or not after.is_judged(id)
    })

    kept_codes = tx.keeps_rule("a sample keeps its code while it has verdicts", keeps_codes)
    proved require kept_codes

    // So do these two.
    saves_labels = after.samples.all_changes(before.samples, (id, was, now) => {
      (some(earlier), some(later)) = (was, now) else return true
      reader = private_rows.read_as(earlier.owner)
      earlier.read(reader)?.label == later.read(reader)?.label
        or after.verdicts.keys_in(:under(id)).all(key => after.earlier_labels.has(key))
    })

    saves_true_labels = after.earlier_labels.all_changes(before.earlier_labels, (key, was, now) => {
      added = now else return true
      (none, some(sample)) = (was, before.samples.get(key.0)) else return false
      reader = private_rows.read_as(sample.owner)
      roles.is_lab(tx.role)
        and after.verdicts.has(key)
        and added.read(reader)?.label == sample.read(reader)?.label
    })

    kept_labels = tx.keeps_rule(
      "a correction saves the label that each verdict was given on, which is never edited",
      saves_labels and saves_true_labels,
    )
    proved require kept_labels

    kept_looks = tx.keeps_rule(
      "an earlier label goes with its verdict, and only its own inspector clears it",
      clears_only_own_labels(before, after, tx.user_id),
    )
    proved require kept_looks

    kept_tolerances = tx.keeps_rule(
      "only a manager changes a tolerance, and never along with a sample or a verdict",
      after.tolerances.all_changes(before.tolerances, (key, _, _) => {
        roles.is_manager(tx.role) and after.customers.has(key.0) and has_same_samples(before, after)
      }),
    )
    proved require kept_tolerances

    kept_history = tx.keeps_rule(
      "the history has each change to a tolerance and nothing else, and is never edited",
      records_each_change(before, after, tx.user_id, tx.now) and only_adds_changes(before, after),
    )
    proved require kept_history

    kept_checks = tx.keeps_rule(
      "only the lab checks a lot, in its own name, and a check is never edited or deleted",
      after.lot_checks.all_changes(before.lot_checks, (_, was, now) => {
        (none, some(added)) = (was, now) else return false
        roles.is_lab(tx.role) and added.checked_by == tx.user_id and added.checked_at == tx.now
      }),
    )
    proved require kept_checks

    kept_answers = tx.keeps_rule(
      "a lot's answer follows the tolerance in force when it's saved",
      follows_tolerances(before, after),
    )
    proved require kept_answers

    // These four are checked and not proved, since a proof can't see what server/members does.
    tx.guard_rule(
      "a role is an inspector's just if its holder works for a customer",
      gives_fitting_roles(after, tx.members),
    )

    tx.guard_rule(
      "nobody who has joined crosses between the lab and a customer",
      keeps_sides(before, after, tx.members),
    )

    tx.guard_rule(
      "a sender is only replaced before their invitee joins, and only forgotten with the invitee",
      keeps_senders(before, after, tx.members),
    )

    // They all end in one change, which has to fit in a request's memory.
    tx.guard_rule(
      "no invitation gives its sender more than 1,000 unaccepted ones",
      keeps_invitations_few(before, after, tx.members),
      message: "You have 1,000 invitations that haven't been accepted. Withdraw some first.",
    )
  }
}

pub fn State.is_judged(self, sample_id: Str) -> Bool { @verdicts.count_under(sample_id) > 0 }

fn has_same_records(before: State, after: State) -> Bool {
  after.names.all_changes(before.names, (_, _, _) => false)
    and after.customers.all_changes(before.customers, (_, _, _) => false)
    and after.employers.all_changes(before.employers, (_, _, _) => false)
    and after.senders.all_changes(before.senders, (_, _, _) => false)
    and after.samples.all_changes(before.samples, (_, _, _) => false)
    and after.readings.all_changes(before.readings, (_, _, _) => false)
}

fn keeps_customers(before: State, after: State) -> Bool {
  after.samples.all_changes(before.samples, (_, was, now) => {
    was is none or now is none or was?.owner == now?.owner
  })
}

fn keeps_companies(before: State, after: State) -> Bool {
  State { customers, samples, employers, .. } = after
  customers.all_changes(before.customers, (_, _, now) => now is not none)
    and samples.all_new_values(before.samples, row => row.owner, id => customers.has(id))
    and employers.all_new_values(before.employers, id => id, id => customers.has(id))
}

fn keeps_readings(before: State, after: State) -> Bool {
  State { samples, readings, .. } = after
  samples.all_changes(before.samples, (id, _, _) => samples.has(id) == readings.has(id))
    and readings.all_changes(before.readings, (id, _, _) => samples.has(id) == readings.has(id))
    and readings.all_new_values(before.readings, row => row.owner, owner => owner == lab_owner)
}

fn changes_only_own_verdicts(before: State, after: State, user_id: Str, rank: Int) -> Bool {
  after.verdicts.all_changes(before.verdicts, (key, _, now) => {
    (sample_id, inspector_id) = key
    sample = after.samples.get(sample_id) else return now is none  // See `deletes_properly`.
    inspector_id == user_id
      and not roles.is_lab(rank)
      and after.employers.get(user_id) == sample.owner
  })
}

fn deletes_properly(before: State, after: State, rank: Int) -> Bool {
  after.samples.all_changes(before.samples, (id, _, now) => {
    if now is not none { return true }
    not after.is_judged(id) and (roles.is_manager(rank) or not before.is_judged(id))
  })
}

fn clears_only_own_labels(before: State, after: State, user_id: Str) -> Bool {
  State { samples, verdicts, earlier_labels, .. } = after
  earlier_labels.all_changes(before.earlier_labels, (key, _, now) => {
    now is not none or key.1 == user_id or not samples.has(key.0)
  })
    and verdicts.all_changes(before.verdicts, (key, _, now) => {
      now is not none or not earlier_labels.has(key)
    })
}

fn has_same_samples(before: State, after: State) -> Bool {
  after.samples.all_changes(before.samples, (_, _, _) => false)
    and after.readings.all_changes(before.readings, (_, _, _) => false)
    and after.verdicts.all_changes(before.verdicts, (_, _, _) => false)
}

fn records_each_change(before: State, after: State, changed_by: Str, changed_at: Moment) -> Bool {
  after.tolerances.all_changes(before.tolerances, (key, was, now) => {
    Tolerance { limit, change_id } = now else return false
    entry = after.tolerance_changes.get((key.0, change_id)) else return false
    not before.tolerance_changes.has((key.0, change_id))
      and key == tolerance_key(key.0, entry.family)
      and entry == ToleranceChange { ..entry, was: was?.limit, now: limit, changed_by, changed_at }
  })
}

fn only_adds_changes(before: State, after: State) -> Bool {
  after.tolerance_changes.all_changes(before.tolerance_changes, (key, was, now) => {
    (none, some(entry)) = (was, now) else return false
    changed = tolerance_key(key.0, entry.family)
    tolerance = after.tolerances.get(changed) else return false
    tolerance.change_id == key.1 and tolerance.limit != before.tolerances.get(changed)?.limit
  })
}

// This shares no code with the check itself, apart from the key.
fn follows_tolerances(before: State, after: State) -> Bool {
  after.lot_checks.all_changes(before.lot_checks, (key, _, now) => {
    added = now else return true
    own = after.tolerances.get(tolerance_key(key.0, added.hue))?.limit
    for_all_colors = after.tolerances.get(tolerance_key(key.0, none))?.limit
    (if own is none { for_all_colors } else { own }) == added.limit
      and (added.answer is :hold) == (added.reading > added.limit)
  })
}

fn gives_fitting_roles(after: State, accounts: members.Members) -> Bool {
  accounts.new_roles().all(given => roles.is_lab(given.role) != after.employers.has(given.id))
}

// Someone who hasn't accepted their invitation has seen nothing, so they may still change sides.
fn keeps_sides(before: State, after: State, accounts: members.Members) -> Bool {
  after.employers.all_changes(before.employers, (id, was, now) => {
    if was is not none and now is not none { return true }
    member = accounts.get(id) else return now is none
    member.invited and roles.is_lab(member.role) == (now is none)
  })
}

fn keeps_senders(before: State, after: State, accounts: members.Members) -> Bool {
  after.senders.all_changes(before.senders, (id, _, now) => {
    member = accounts.get(id) else return now is none
    member.invited and now is not none
  })
}

// Sending one's own again gives no row a new sender, so it's never refused.
fn keeps_invitations_few(before: State, after: State, accounts: members.Members) -> Bool {
  after.senders.all_new_values(
    before.senders,
    id => id,
    sender_id => {
      invitee_ids = after.senders.all_with_key(it => it.sender, sender_id).keys()
      invitee_ids.count(id => accounts.get(id)?.invited == true) <= 1_000
    },
  )
}
