// Who may see and do what. Queries and mutations get their rows from these functions, and don't
// test the user themselves.
import calls
import server/backend { User }
import ./roles
import ./state { Customer, State }

// ## The lab

// A caller who works in the lab. Only this module can make one, so an export can't skip the check.
pub check Lab { pub readonly user_id: Text }

pub fn lab(user: User) -> Lab {
  claim succeeds == roles.is_lab(user.role)

  if not roles.is_lab(user.role) { fail calls.forbidden("That's only for the lab's staff.") }
  Lab { user_id: user.id }
}

pub fn Lab.customer_ids(self, db: State) -> List<Text> { db.customers.all().keys() }

pub fn Lab.customer(self, db: State, id: Str) -> Customer {
  db.customers.get(id) else fail calls.not_found("There's no such customer.")
}
