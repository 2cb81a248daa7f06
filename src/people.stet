// What the lab does to other people's accounts. Each can change those of a lower rank, and managers
// can also demote or disable each other. Nobody can change their own, so a manager is always left.
//
// Nothing here sets a password or an address, since whoever can do that can sign in as anyone, and
// read what's private to them. People choose their own passwords, by a link that's mailed to them.
import calls
import fields
import server/backend { After, Staff, Tx, User }
import server/members
import server/password_reset
import ./access
import ./account
import ./account_mail
import ./facts
import ./roles { Role }
import ./state { database, State, UserName }

// If the role went to whoever joined first, a stranger could take over a new server. If no manager
// can sign in, a new ADMIN_EMAIL adds another, who can then disable the old ones.
pub fn add_first_manager() {
  members.add_admin_from_env_with(
    "ADMIN_EMAIL",
    "ADMIN_PASSWORD",
    database,
    Role.manager.rank(),
    (draft, admin) => { draft.state.names.insert(admin.id, "Lab manager") },
  )
}

pub type Status = active | invited | disabled

// `customer_id` is none for the lab's own staff, and `invited_by` is blank if no sender is known.
pub data Person {
  key id: Text,
  name: Text,
  email: Text,
  role: Role,
  customer_id: Text?,
  company: Text,
  invited_by: Text,
  status: Status,
  may_change: Bool,
}

pub Person is fields.Fields

export query list(staff: Staff) -> List<Person> {
  lab = access.lab(User.of_staff(staff))
  database.members().list().items.map(member => describe(database.state(), lab, member))
}

fn describe(db: State, lab: access.Lab, member: members.Member) -> Person {
  customer_id = lab.employer_of(db, member.id)
  Person {
    id: member.id,
    name: account.name_of(db, member.id),
    email: member.name,
    role: roles.with_rank(member.role),
    customer_id,
    company: if customer_id is some(id) { lab.customer(db, id).name } else { "The lab" },
    invited_by: if lab.sender_of(db, member.id) is some(id) { account.name_of(db, id) } else { "" },
    status: if member.disabled { :disabled } else if member.invited { :invited } else { :active },
    may_change: lab.may_change_account(member),
  }
}

// Adds a member, and mails them a link. Until they've used it, inviting them again sends a new one.
// Checking the mail settings needs a port, which a transaction can't use. So this returns `After`,
// and Invitation's `save` is the transaction.
export mutation invite(
  _: Staff,
  role: Role,
  name: UserName,
  email: Text,
  customer_id: Text?,
) -> After<Invitation, ()> {
  account_mail.check_can_send()
  After(Invitation { role, name, email, customer_id })
}

data Invitation { role: Role, name: UserName, email: Text, customer_id: Text? }

Invitation is backend.Change {
  fn save(self, staff: Staff, edit db: State, edit tx: Tx) {
    // Nobody is let into any company but the one that was chosen.
    claim if succeeds {
      every id: Text {
        employer = db.employers.row(id)
        employer == (old db).employers.row(id)
          or employer == if @role is :inspector { some(@customer_id else "") } else { none }
      }
    }

    // Whoever sends it is recorded as its sender.
    claim after password_reset.invite(_, _, _, _) returned member {
      if succeeds { db.senders.row(member.id) == tx.user_id }
    }

    if @role is not :inspector { roles.check_is_manager(staff.role) }
    member = password_reset.invite(edit tx, @email, members.as_staff(staff), database)
    members.set_role(edit tx, member.id, @role.rank(), members.as_staff(staff), database)
    db.names.put(member.id, @name)
    db.senders.put(member.id, tx.user_id)
    if @role is :inspector {
      employ(edit db, member.id, @customer_id else "")
    } else {
      db.employers.remove(member.id)  // An earlier invitation may have been as an inspector.
    }
  }
}

fn employ(edit db: State, inspector_id: Str, customer_id: Str) {
  if not db.customers.has(customer_id) {
    fail calls.invalid("Choose the company that they work for.", field: "customer_id")
  }

  db.employers.put(inspector_id, customer_id)
}

// Removes someone who hasn't accepted, which ends their link and frees their address.
export mutation withdraw(staff: Staff, edit db: State, edit tx: Tx, id: Text) {
  members.withdraw_invitation(edit tx, id, members.as_staff(staff), database)
  db.names.remove(id)
  db.employers.remove(id)
  db.senders.remove(id)
}

// The ways to lose the right to send an invitation.
pub type Loss = disabling | demotion

// Gives the address of each person whose invitation ends with its sender's loss, by their id.
fn invitees_lost(
  db: State,
  accounts: members.Members,
  sender_id: Str,
  loss: Loss,
) -> Map<Text, Text> {
  claim every id: Text {
    result.has(id) == facts.loses_invitation(db, accounts, id, sender_id, loss)
  }

  var addresses = Map<Text, Text>()
  for (id, sender) in db.senders.all().to_list() {
    if sender != sender_id { continue }
    invitee = accounts.get(id) else continue
    if invitee.invited and (loss is :disabling or roles.is_lab(invitee.role)) {
      addresses[id] = invitee.name
    }
  }

  addresses
}

// What People lists when it asks for confirmation.
export query addresses_lost(_: Staff, sender_id: Text, loss: Loss) -> List<Text> {
  invitees_lost(database.state(), database.members(), sender_id, loss).values().sorted()
}

// This is part of the change to the sender's account, so nobody can accept in between.
// `confirmed` has the addresses that the caller was shown, or is none if any invitation may end.
// One of those that has been accepted or withdrawn meanwhile is no reason to refuse.
fn end_invitations(
  staff: Staff,
  edit db: State,
  edit tx: Tx,
  sender_id: Str,
  loss: Loss,
  confirmed: List<Text>?,
) {
  claim facts.changes_only_invitees(sender_id, old db, db)
  claim every id: Text {
    db.employers.row(id) is none or db.employers.row(id) == (old db).employers.row(id)
  }

  claim if succeeds {
    every id: Text {
      is_lost = facts.loses_invitation(old db, (old tx).members, id, sender_id, loss)
      db.senders.row(id) == if is_lost { none } else { (old db).senders.row(id) }
    }
  }

  invitees = invitees_lost(db, tx.members, sender_id, loss)
  if confirmed.map(list => Set.of(list)) is some(shown)
      and not invitees.all((_, address) => shown.has(address)) {
    fail calls.invalid("They have just sent another invitation.").with_code("unconfirmed")
  }

  for id, _ in invitees { withdraw(staff, edit db, edit tx, id) }
}

export mutation move_inspector(_: Staff, edit db: State, id: Text, customer_id: Text) {
  claim succeeds == ((old db).employers.has(id) and (old db).customers.has(customer_id))
  claim if succeeds {
    db.employers.row(id) == customer_id and db.employers.differs_only_at(old db.employers, id)
  }

  if not db.employers.has(id) {
    fail calls.invalid("Only an inspector can work for a customer.")
  }

  employ(edit db, id, customer_id)
}

// This is the only change of role. Someone who has seen the readings can't judge without them.
export mutation set_manager(
  staff: Staff,
  edit db: State,
  edit tx: Tx,
  id: Text,
  is_manager: Bool,
  confirmed: List<Text>? = none,
) {
  claim facts.changes_only_invitees(id, old db, db)

  roles.check_is_manager(staff.role)
  if db.employers.has(id) {
    fail calls.invalid("A customer's inspector can't join the lab.")
  }

  role: Role = if is_manager { :manager } else { :technician }
  members.set_role(edit tx, id, role.rank(), members.as_staff(staff), database)
  if not is_manager {
    end_invitations(staff, edit db, edit tx, id, :demotion, confirmed)
  }
}

// For someone who has left. They're signed out and can't sign in, and their rows stay.
export mutation set_disabled(
  staff: Staff,
  edit db: State,
  edit tx: Tx,
  id: Text,
  is_disabled: Bool,
  confirmed: List<Text>? = none,
) {
  claim facts.changes_only_invitees(id, old db, db)

  if is_disabled {
    members.disable(edit tx, id, members.as_staff(staff), database)
    end_invitations(staff, edit db, edit tx, id, :disabling, confirmed)
  } else {
    members.enable(edit tx, id, members.as_staff(staff), database)
  }
}
