// Production lots, which are checked against a tolerance. They aren't samples, and nobody judges
// them.
import calls
import fields
import extra/data_table
import server/backend { Tx, User }
import ../share/answer { Answer }
import ../share/color { Hue, Reading }
import ../share/spelling { spelling_key }
import ./access { Lab }
import ./account
import ./customers { Customer }
import ./state { Code, LotCheck, State }
import ./tolerances

// What a technician types.
pub data Lot { code: Code, hue: Hue, reading: Reading }

// `limit` is the tolerance that was used.
pub data Check {
  key id: Text,
  lot: Lot,
  answer: Answer,
  limit: Reading,
  checked_by: Text,
  checked_at: Moment,
  is_superseded: Bool,
}

pub Check is fields.Fields

// The tolerance is read in the change that saves the check, so no manager can get in between.
export mutation check(
  user: User,
  edit db: State,
  edit tx: Tx,
  customer_id: Text,
  lot: Lot,
) -> Check {
  lab = access.lab(user)
  _ = lab.customer(db, customer_id)
  Lot { code, hue, reading } = lot
  limit = tolerances.in_force(db, lab, customer_id, hue)?.limit
    else fail calls.invalid("No tolerance is in force for {hue.label}. A manager must adopt one.")

  id = tx.new_id()
  db.lot_checks.insert((customer_id, id), LotCheck {
    code,
    hue,
    reading,
    answer: if reading <= limit { :ship } else { :hold },
    limit,
    checked_by: tx.user_id,
    checked_at: tx.now,
  })

  describe(db, lab, (customer_id, id))
}

fn describe(db: State, lab: Lab, key: (Text, Text)) -> Check {
  LotCheck { code, hue, reading, answer, limit, checked_by, checked_at } = lab.lot_check(db, key)
  Check {
    id: key.1,
    lot: Lot { code, hue, reading },
    answer,
    limit,
    checked_by: account.name_of(db, checked_by),
    checked_at,
    is_superseded: lab.is_checked_again(db, key, code),
  }
}

pub data CheckList { customer: Customer, found: data_table.ServerPage<Check> }

// Checks are never deleted, so they're sent a page at a time, with the newest first.
export query list(user: User, db: State, customer_id: Text, query: data_table.Query) -> CheckList {
  lab = access.lab(user)
  customer = Customer { id: customer_id, name: lab.customer(db, customer_id).name }
  wanted = spelling_key(query.search)
  keys = lab.lot_check_keys(db, customer_id).filter(key => {
    wanted.is_empty() or spelling_key(lab.lot_check(db, key).code).contains(wanted)
  })

  page = query.page_of(keys)
  rows = page.rows.map(key => describe(db, lab, key))
  CheckList {
    customer,
    found: data_table.ServerPage { rows, total: page.total, query: page.query },
  }
}
