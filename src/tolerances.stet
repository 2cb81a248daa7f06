// The limits that a manager has adopted for a customer's lots, and how those have changed.
import calls { Seen }
import fields
import server/backend { Tx, User }
import ../share/color { Family, Reading }
import ./access { Lab }
import ./account
import ./facts
import ./roles
import ./state { SavedTolerance, State, ToleranceChange, tolerance_key }

// A family's own tolerance, or the one for all colors. `change_id` tells a manager's form that it
// has changed, even if it has changed back.
pub data Tolerance { customer_id: Text, family: Family, limit: Reading?, change_id: Text? }

pub data InForce { limit: Reading, is_borrowed: Bool }

pub spec fn is_in_force(found: InForce?, db: State, customer_id: Str, family: Family) -> Bool {
  found?.limit == facts.limit_in_force(db, customer_id, family)
    and if found is some(it) {
      it.is_borrowed == (facts.own_limit(db, customer_id, family) is none)
    }
}

// Nobody has adopted or retired it since this was read.
spec fn Tolerance.is_current(self, db: State) -> Bool {
  saved = db.tolerances.row(tolerance_key(@customer_id, @family))
  saved?.limit == @limit and saved?.change_id == @change_id
}

spec fn may_change(user: User, db: State, seen: Tolerance) -> Bool {
  roles.is_manager(user.role) and db.customers.has(seen.customer_id) and seen.is_current(db)
}

// It now has this limit, no other has changed, and the history has grown just if that's news.
spec fn Tolerance.becomes(self, limit: Reading?, before: State, after: State) -> Bool {
  added = if limit == facts.own_limit(before, @customer_id, @family) { 0 } else { 1 }
  facts.own_limit(after, @customer_id, @family) == limit
    and facts.changes_only_limit(@customer_id, @family, before, after)
    and after.tolerance_changes.size() == before.tolerance_changes.size() + added
}

pub fn own(db: State, lab: Lab, customer_id: Str, family: Family) -> Tolerance {
  saved = lab.tolerance(db, customer_id, family)
  Tolerance { customer_id, family, limit: saved?.limit, change_id: saved?.change_id }
}

pub fn in_force(db: State, lab: Lab, customer_id: Str, family: Family) -> InForce? {
  claim is_in_force(result, db, customer_id, family)

  if own(db, lab, customer_id, family).limit is some(limit) {
    return InForce { limit, is_borrowed: false }
  }

  InForce { limit: try own(db, lab, customer_id, none).limit, is_borrowed: true }
}

// What would be in force if this family's own were retired. It could only be a borrowed one.
pub fn left_by_retiring(db: State, lab: Lab, customer_id: Str, family: Family) -> Reading? {
  if family is none { none } else { own(db, lab, customer_id, none).limit }
}

// This replaces any that's there.
export mutation adopt(
  user: User,
  edit db: State,
  edit tx: Tx,
  seen: Seen<Tolerance>,
  limit: Reading,
) {
  claim succeeds == may_change(user, old db, seen.value)
  claim if succeeds { seen.value.becomes(limit, old db, db) }

  change(user, edit db, edit tx, seen, limit)
}

export mutation retire(user: User, edit db: State, edit tx: Tx, seen: Seen<Tolerance>) {
  claim succeeds == may_change(user, old db, seen.value)
  claim if succeeds { seen.value.becomes(none, old db, db) }
  claim if succeeds {
    facts.limit_in_force(db, seen.value.customer_id, seen.value.family)
      == facts.limit_left(old db, seen.value.customer_id, seen.value.family)
  }

  change(user, edit db, edit tx, seen, none)
}

fn change(user: User, edit db: State, edit tx: Tx, seen: Seen<Tolerance>, limit: Reading?) {
  lab = access.lab(user)
  if not lab.may_change_tolerances() {
    fail calls.forbidden("Only a manager can change a tolerance.")
  }

  Tolerance { customer_id, family, .. } = seen.value
  _ = lab.customer(db, customer_id)
  current = own(db, lab, customer_id, family)
  seen.check_unchanged(current, message: changed_message(current.limit))
  if limit == current.limit { return }

  change_id = tx.new_id()
  db.tolerances.put(tolerance_key(customer_id, family), SavedTolerance { limit, change_id })
  db.tolerance_changes.insert((customer_id, change_id), ToleranceChange {
    family,
    was: current.limit,
    now: limit,
    changed_by: tx.user_id,
    changed_at: tx.now,
  })
}

fn changed_message(limit: Reading?) -> Text {
  news: Text = if limit is some(value) { "changed to {value}" } else { "retired" }
  "This tolerance has been {news} since you opened the form, so your change wasn't saved."
}

pub data HistoryEntry {
  key id: Text,
  family: Family,
  was: Reading?,
  now: Reading?,
  changed_by: Text,
  changed_at: Moment,
}

pub HistoryEntry is fields.Fields

// Gives the newest first.
export query history(user: User, db: State, customer_id: Text) -> List<HistoryEntry> {
  lab = access.lab(user)
  _ = lab.customer(db, customer_id)
  lab.tolerance_changes(db, customer_id).map(((key, saved)) => {
    ToleranceChange { family, was, now, changed_by, changed_at } = saved
    HistoryEntry {
      id: key.1,
      family,
      was,
      now,
      changed_by: account.name_of(db, changed_by),
      changed_at,
    }
  })
}
