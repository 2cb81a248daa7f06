// Who may see and do what. Queries and mutations get their rows from these functions, and don't
// test the user themselves.
import calls
import server/backend { User }
import server/members
import ./roles
import ./state { Customer, State }

// ## The lab

// A caller who works in the lab. Only this module can make one, so an export can't skip the check.
pub check Lab { pub readonly user_id: Text, is_manager: Bool }

pub fn lab(user: User) -> Lab {
  claim succeeds == roles.is_lab(user.role)

  if not roles.is_lab(user.role) { fail calls.forbidden("That's only for the lab's staff.") }
  Lab { user_id: user.id, is_manager: roles.is_manager(user.role) }
}

pub fn Lab.customer_ids(self, db: State) -> List<Text> { db.customers.all().keys() }

pub fn Lab.customer(self, db: State, id: Str) -> Customer {
  db.customers.get(id) else fail calls.not_found("There's no such customer.")
}

// The id of the customer that someone inspects for.
pub fn Lab.employer_of(self, db: State, user_id: Str) -> Text? { db.employers.get(user_id) }

// server/members enforces this. The page only needs it to know which menus to draw.
pub fn Lab.may_change_account(self, member: members.Member) -> Bool {
  member.id != @user_id and (@is_manager or not roles.is_lab(member.role))
}
