// The companies that the lab dyes for.
import calls { Edit }
import server/backend { Tx, User }
import ../share/spelling { spelling_key }
import ./access { Lab }
import ./state { CustomerName, SavedCustomer, State }

pub data Customer { key id: Text, name: CustomerName }

pub fn describe(db: State, lab: Lab, id: Str) -> Customer {
  Customer { id, name: lab.customer(db, id).name }
}

// Gives them in the order of their names.
export query list(user: User, db: State) -> List<Customer> {
  lab = access.lab(user)
  customers = lab.customer_ids(db).map(id => describe(db, lab, id))
  customers.sorted_by(customer => spelling_key(customer.name))
}

// Returns the new customer's id.
export mutation add(user: User, edit db: State, edit tx: Tx, name: CustomerName) -> Text {
  _ = access.lab(user)
  id = tx.new_id()
  check_name_is_free(db, id, name)
  db.customers.insert(id, SavedCustomer { name })
  id
}

export mutation rename(
  user: User,
  edit db: State,
  id: Text,
  name: Edit<CustomerName>,
) -> CustomerName {
  new_name = name.over(access.lab(user).customer(db, id).name)
  check_name_is_free(db, id, new_name)
  db.customers.put(id, SavedCustomer { name: new_name })
  new_name
}

fn check_name_is_free(db: State, id: Str, name: Str) {
  if db.customers.find(it => it.name, spelling_key(name)) is some((holder, _)) and holder != id {
    fail calls.invalid("There's already a customer with that name.", field: "name")
  }
}
