// What the server saves, and the rules that it follows. Rows are held in memory, and each change is
// synced to a log on disk before the reply is sent.
import unicode
import server/members
import server/saved_state
import server/store
import ./roles { Role }

// A form shows the message that follows each `where`.
pub type UserName = Text
  where not it.is_blank() and it.char_count() <= 100, "Enter a name of up to 100 characters."

pub type CustomerName = Text
  where not it.is_blank() and it.char_count() <= 80, "Enter a name of up to 80 characters."

// Two names or codes are the same if they differ only in case or in extra spaces.
pub fn spelling_key(text: Str) -> Text { unicode.name_key(text).words().list().join(" ") }

pub data Customer { name: CustomerName }
pub data CustomerIndexes { name: store.Index<Text> }

pub CustomerIndexes is store.Indexes<Text, Customer> {
  fn add_keys(edit self, _id: Text, customer: Customer) {
    @name.add_unique(spelling_key(customer.name))
  }
}

pub type State {
  // By user id. Show these to others, and not email addresses.
  pub names: store.Table<Text, UserName> = store.Table(),
  pub customers: store.Table<Text, Customer, store.InMemory, CustomerIndexes> = store.Table(),

  // The id of the customer that each inspector works for, by user id.
  pub employers: store.Table<Text, Text> = store.Table(),
}

pub State is store.Tables

pub const database = saved_state.Database<State>.new()

// Users sign in with an email address that they've shown is theirs. Their session is in a cookie.
pub const store_options: saved_state.Options = saved_state.Options {
  members: members.Options {
    token_transport: :cookie,
    names: :confirmed_emails,
    // This lets one manager demote or disable another who has left.
    top_role: Role.manager.rank(),
  },
}

pub State is saved_state.Stored {
  keeps_members = true
  keeps_jobs = true
  staff_role = Role.technician.rank()  // The lowest rank for an export that takes `Staff`.

  // This runs after every change, whichever mutation or job made it. If a rule is broken, nothing
  // is saved. Each `proved require` shows that no mutation can break its rule.
  fn rules(before: State, after: State, edit tx: saved_state.Tx) {
    State { names, customers, employers } = after

    keeps_records = names.all_changes(before.names, (_, _, _) => false)
      and customers.all_changes(before.customers, (_, _, _) => false)
      and employers.all_changes(before.employers, (_, _, _) => false)
    kept_records =
      tx.keeps_rule("only the lab changes its records", roles.is_lab(tx.role) or keeps_records)
    proved require kept_records
  }
}
