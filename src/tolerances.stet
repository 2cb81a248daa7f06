// The limits that a manager has adopted for a customer's lots, and how those have changed.
import calls { Seen }
import fields
import server/backend { Tx, User }
import ../share/color { Family, Reading }
import ./access { Lab }
import ./account
import ./state { State, ToleranceChange, tolerance_key }

// A family's own tolerance, or the one for all colors. `change_id` tells a manager's form that it
// has changed, even if it has changed back.
pub data Tolerance { customer_id: Text, family: Family, limit: Reading?, change_id: Text? }

pub data InForce { limit: Reading, is_borrowed: Bool }

pub fn own(db: State, lab: Lab, customer_id: Str, family: Family) -> Tolerance {
  saved = lab.tolerance(db, customer_id, family)
  Tolerance { customer_id, family, limit: saved?.limit, change_id: saved?.change_id }
}

pub fn in_force(db: State, lab: Lab, customer_id: Str, family: Family) -> InForce? {
  if own(db, lab, customer_id, family).limit is some(limit) {
    return InForce { limit, is_borrowed: false }
  }

  InForce { limit: try own(db, lab, customer_id, none).limit, is_borrowed: true }
}

// This replaces any that's there.
export mutation adopt(
  user: User,
  edit db: State,
  edit tx: Tx,
  seen: Seen<Tolerance>,
  limit: Reading,
) {
  change(user, edit db, edit tx, seen, limit)
}

export mutation retire(user: User, edit db: State, edit tx: Tx, seen: Seen<Tolerance>) {
  change(user, edit db, edit tx, seen, none)
}

fn change(user: User, edit db: State, edit tx: Tx, seen: Seen<Tolerance>, limit: Reading?) {
  lab = access.lab(user)
  if not lab.may_change_tolerances() {
    fail calls.forbidden("Only a manager can change a tolerance.")
  }

  Tolerance { customer_id, family, .. } = seen.value
  _ = lab.customer(db, customer_id)
  current = own(db, lab, customer_id, family)
  seen.check_unchanged(current, message: changed_message(current.limit))
  if limit == current.limit { return }

  change_id = tx.new_id()
  db.tolerances.put(tolerance_key(customer_id, family), state.Tolerance { limit, change_id })
  db.tolerance_changes.insert((customer_id, change_id), ToleranceChange {
    family,
    was: current.limit,
    now: limit,
    changed_by: tx.user_id,
    changed_at: tx.now,
  })
}

fn changed_message(limit: Reading?) -> Text {
  news: Text = if limit is some(value) { "changed to {value}" } else { "retired" }
  "This tolerance has been {news} since you opened the form, so your change wasn't saved."
}

pub data HistoryEntry {
  key id: Text,
  family: Family,
  was: Reading?,
  now: Reading?,
  changed_by: Text,
  changed_at: Moment,
}

pub HistoryEntry is fields.Fields

// Gives the newest first.
export query history(user: User, db: State, customer_id: Text) -> List<HistoryEntry> {
  lab = access.lab(user)
  _ = lab.customer(db, customer_id)
  lab.tolerance_changes(db, customer_id).map(((key, saved)) => {
    ToleranceChange { family, was, now, changed_by, changed_at } = saved
    HistoryEntry {
      id: key.1,
      family,
      was,
      now,
      changed_by: account.name_of(db, changed_by),
      changed_at,
    }
  })
}
