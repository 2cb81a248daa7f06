// What the server saves. Rows are held in memory, and each change is synced to a log on disk before
// the reply is sent. A row's type begins with Saved if the page is sent another of that name.
import server/members
import server/private_rows { Private }
import server/saved_state
import server/store
import ../share/answer { Answer }
import ../share/color { Family, Hue, Reading }
import ../share/sample { Code, Fabric, Shade }
import ../share/spelling { spelling_key }
import ../share/verdict { Mark }
import ./roles { Role }
import ./rules

// A form shows the message that follows each `where`.
pub type UserName = Text
  where not it.is_blank() and it.char_count() <= 100, "Enter a name of up to 100 characters."

pub type CustomerName = Text
  where not it.is_blank() and it.char_count() <= 80, "Enter a name of up to 80 characters."

pub type Remark = Text where it.char_count() <= 200, "Keep the remark to 200 characters."

pub data SavedCustomer { name: CustomerName }
pub data CustomerIndexes { name: store.Index<Text> }

pub CustomerIndexes is store.Indexes<Text, SavedCustomer> {
  fn add_keys(edit self, _id: Text, customer: SavedCustomer) {
    @name.add_unique(spelling_key(customer.name))
  }
}

pub data SenderIndexes { sender: store.Index<Text> }

pub SenderIndexes is store.Indexes<Text, Text> {
  fn add_keys(edit self, _invitee_id: Text, sender_id: Text) { @sender.add(sender_id) }
}

// What tells one piece of cloth from another. Inspectors see all of it.
pub data Label { code: Code, shade: Shade, fabric: Fabric, hue: Hue }

pub data Sample { label: Label, recorded_by: Text, recorded_at: Moment }
pub data SampleIndexes { customer: store.Index<Text>, code: store.Index<(Text, Text)> }

pub SampleIndexes is store.Indexes<Text, Private<Sample>> {
  fn add_keys(edit self, _id: Text, stored: Private<Sample>) {
    @customer.add(stored.owner)
    code = spelling_key(stored.read_for_index(@code).label.code)
    @code.add_unique((stored.owner, code))
  }
}

pub data Verdict { mark: Mark, remark: Remark, given_at: Moment }

// The label that a verdict was given on, which has been corrected since.
pub data EarlierLabel { label: Label }

// `limit` is none once it has been retired. `change_id` is its latest entry in the history.
pub data SavedTolerance { limit: Reading?, change_id: Text }

// Keys are saved, so a family's name can't change. No family is named "all".
pub fn tolerance_key(customer_id: Str, family: Family) -> (Text, Text) {
  (customer_id, family?.name else "all")
}

pub data ToleranceChange {
  family: Family,
  was: Reading?,
  now: Reading?,
  changed_by: Text,
  changed_at: Moment,
}

// `limit` is the tolerance that was in force.
pub data SavedCheck {
  code: Code,
  hue: Hue,
  reading: Reading,
  answer: Answer,
  limit: Reading,
  checked_by: Text,
  checked_at: Moment,
}

pub data CheckIndexes { code: store.Index<(Text, Text)> }

pub CheckIndexes is store.Indexes<(Text, Text), SavedCheck> {
  fn add_keys(edit self, key: (Text, Text), saved: SavedCheck) {
    @code.add((key.0, spelling_key(saved.code)))
  }
}

// The owner of every reading. No customer has this id.
pub const lab_owner = "the lab"

pub type State {
  // By user id. Show these to others, and not email addresses.
  pub names: store.Table<Text, UserName> = store.Table(),
  pub customers: store.Table<Text, SavedCustomer, store.InMemory, CustomerIndexes> = store.Table(),

  // The id of the customer that each inspector works for, by user id.
  pub employers: store.Table<Text, Text> = store.Table(),

  // The id of whoever last sent each person's invitation, by user id. It stays once they've joined.
  // There's no row for a manager whom the settings added, or for an account older than this table.
  pub senders: store.Table<Text, Text, store.InMemory, SenderIndexes> = store.Table(),

  // By id. A sample's owner is its customer.
  pub samples: store.Table<Text, Private<Sample>, store.InMemory, SampleIndexes> = store.Table(),

  // By sample id. These are kept apart, so that nothing that serves an inspector has one in hand.
  pub readings: store.Table<Text, Private<Reading>> = store.Table(),

  // By sample id and inspector id, so nobody has two on one sample.
  pub verdicts: store.Table<(Text, Text), Verdict> = store.Table(),

  // By the verdict's key, and owned by the sample's customer. A verdict with no row here was given
  // on the label that its sample still has, so one that's older than this table needs none.
  pub earlier_labels: store.Table<(Text, Text), Private<EarlierLabel>> = store.Table(),

  // By `tolerance_key`. There's no row until one has been adopted.
  pub tolerances: store.Table<(Text, Text), SavedTolerance> = store.Table(),

  // By customer id and the change's own id, so a customer's are in the order that they were made.
  pub tolerance_changes: store.Table<(Text, Text), ToleranceChange> = store.Table(),

  // By customer id and the check's own id, likewise.
  pub lot_checks: store.Table<(Text, Text), SavedCheck, store.InMemory, CheckIndexes> =
    store.Table(),
}

pub State is store.Tables

pub const database = saved_state.Database<State>.new()

// Users sign in with an email address that they've shown is theirs. Their session is in a cookie.
pub const store_options: saved_state.Options = saved_state.Options {
  members: members.Options {
    token_transport: :cookie,
    names: :confirmed_emails,
    // This lets one manager demote or disable another who has left.
    top_role: Role.manager.rank(),
  },
}

pub State is saved_state.Stored {
  keeps_members = true
  keeps_jobs = true
  staff_role = Role.technician.rank()  // The lowest rank for an export that takes `Staff`.

  // This runs after every change, whichever mutation or job made it. If a rule is broken, nothing
  // is saved.
  fn rules(before: State, after: State, edit tx: saved_state.Tx) {
    // A new table won't compile until it's listed here. Give it a rule in rules.stet.
    State {
      names: _,
      customers: _,
      employers: _,
      senders: _,
      samples: _,
      readings: _,
      verdicts: _,
      earlier_labels: _,
      tolerances: _,
      tolerance_changes: _,
      lot_checks: _,
    } = after

    // One rule has to stay here, since a function only hands its callees' `proved require` lines
    // on to the mutations if it has one of its own.
    kept_records = tx.keeps_rule(
      "only the lab changes its records",
      roles.is_lab(tx.role) or rules.has_same_records(before, after),
    )
    proved require kept_records

    rules.guard_records(before, after, edit tx)
    rules.guard_samples(before, after, edit tx)
    rules.guard_verdicts(before, after, edit tx)
    rules.guard_tolerances(before, after, edit tx)
    rules.guard_lots(before, after, edit tx)
    rules.guard_accounts(before, after, edit tx)
  }
}

pub fn State.is_judged(self, sample_id: Str) -> Bool { @verdicts.count_under(sample_id) > 0 }
