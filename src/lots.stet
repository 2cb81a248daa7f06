// Production lots, which are checked against a tolerance. They aren't samples, and nobody judges
// them.
import calls
import fields
import extra/data_table
import server/backend { Tx, User }
import ../share/answer { Answer }
import ../share/color { Hue, Reading }
import ../share/sample { Code }
import ../share/spelling { spelling_key }
import ./access { Lab }
import ./account
import ./customers { Customer }
import ./facts
import ./roles
import ./state { SavedCheck, State }
import ./tolerances

// What a technician types.
pub data Lot { code: Code, hue: Hue, reading: Reading }

// `limit` is the tolerance that was used.
pub data Check {
  key id: Text,
  lot: Lot,
  answer: Answer,
  limit: Reading,
  checked_by: Text,
  checked_at: Moment,
  is_superseded: Bool,
}

pub Check is fields.Fields

spec fn Check.is_as_saved(self, db: State, customer_id: Str) -> Bool {
  saved = db.lot_checks.row((customer_id, @id)) else return false
  @lot == Lot { code: saved.code, hue: saved.hue, reading: saved.reading }
    and (@answer, @limit, @checked_at) == (saved.answer, saved.limit, saved.checked_at)
}

// The tolerance is read in the change that saves the check, so no manager can get in between.
export mutation check(
  user: User,
  edit db: State,
  edit tx: Tx,
  customer_id: Text,
  lot: Lot,
) -> Check {
  spec in_force = facts.limit_in_force(old db, customer_id, lot.hue)
  claim succeeds
    == (roles.is_lab(user.role) and (old db).customers.has(customer_id) and in_force is not none)
  claim if succeeds { result.lot == lot and result.is_as_saved(db, customer_id) }
  claim if succeeds {
    result.limit == in_force and (result.answer is :ship) == (lot.reading <= result.limit)
  }

  // A loose tolerance for all colors never ships a lot that its own family's would hold.
  claim if succeeds and facts.own_limit(old db, customer_id, lot.hue) is some(own) {
    lot.reading <= own or result.answer is :hold
  }

  // No sample, verdict or tolerance changes, and so no cutoff does.
  claim identical(db, State { ..old db, lot_checks: db.lot_checks })

  lab = access.lab(user)
  _ = lab.customer(db, customer_id)
  Lot { code, hue, reading } = lot
  limit = tolerances.in_force(db, lab, customer_id, hue)?.limit
    else fail calls.invalid("No tolerance is in force for {hue.label}. A manager must adopt one.")

  id = tx.new_id()
  db.lot_checks.insert((customer_id, id), SavedCheck {
    code,
    hue,
    reading,
    answer: if reading <= limit { :ship } else { :hold },
    limit,
    checked_by: tx.user_id,
    checked_at: tx.now,
  })

  describe(db, lab, customer_id, id)
}

fn describe(db: State, lab: Lab, customer_id: Str, id: Str) -> Check {
  claim succeeds == db.lot_checks.has((customer_id, id))
  claim if succeeds { result.id == id and result.is_as_saved(db, customer_id) }

  SavedCheck { code, hue, reading, answer, limit, checked_by, checked_at } =
    lab.lot_check(db, customer_id, id)
  Check {
    id,
    lot: Lot { code, hue, reading },
    answer,
    limit,
    checked_by: account.name_of(db, checked_by),
    checked_at,
    is_superseded: lab.is_checked_again(db, customer_id, id, code),
  }
}

// The lot form follows this, to learn if its answer has been superseded.
export query one(user: User, db: State, customer_id: Text, id: Text) -> Check {
  claim succeeds == (roles.is_lab(user.role) and db.lot_checks.has((customer_id, id)))
  claim if succeeds { result.id == id and result.is_as_saved(db, customer_id) }

  describe(db, access.lab(user), customer_id, id)
}

pub data CheckList { customer: Customer, found: data_table.ServerPage<Check> }

// Checks are never deleted, so they're sent a page at a time, with the newest first.
export query list(user: User, db: State, customer_id: Text, query: data_table.Query) -> CheckList {
  claim if succeeds {
    result.found.rows.all(row => row.is_as_saved(db, customer_id))
  }

  lab = access.lab(user)
  customer = customers.describe(db, lab, customer_id)
  wanted = spelling_key(query.search)
  ids = lab.lot_check_ids(db, customer_id).filter(id => {
    wanted.is_empty() or spelling_key(lab.lot_check(db, customer_id, id).code).contains(wanted)
  })

  page = query.page_of(ids)
  rows = page.rows.map(id => describe(db, lab, customer_id, id))
  CheckList {
    customer,
    found: data_table.ServerPage { rows, total: page.total, query: page.query },
  }
}
