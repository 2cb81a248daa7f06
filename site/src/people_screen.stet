// The lab's list of accounts. For anyone else the query is refused, and they get the error page.
import icons { Icon }
import extra/data_table { DataTable }
import widgets/dialog
import widgets/menus
import ../../src/account
import ../../src/customers { Customer }
import ../../src/people { Loss, Person }
import ./invite_dialog { InviteDialog }
import ./layout { Shell }

view PeopleScreen() at "/people" in Shell {
  live everyone = await Server.people.list()
  live companies = await Server.customers.list()
  live me = await Server.account.me()
  live columns = [
    data_table.column("name", "Name"),
    data_table.column("email", "Email"),
    data_table.column("role", "Role", filter: true),
    data_table.column("company", "Works for", filter: true),
    data_table.column("invited_by", "Invited by", filter: true),
    data_table.column("status", "Status"),
    data_table.actions_column("Actions"),
  ]
  live table = data_table.table(@everyone, person => person.id, @columns, default_sort: "company")
  var is_inviting = false

  <title>"People"</title>
  <main class="flow">
    <header>
      <hgroup>
        <h1>"People"</h1>
        <p>"Inspectors see only their own company's samples, and never the readings."</p>
      </hgroup>
      <button class="primary" on.click={@is_inviting = true}>
        <Icon name={icons.user_plus}/>"Invite someone"
      </button>
    </header>
    if @is_inviting {
      <InviteDialog
        companies={@companies}
        may_invite_staff={@me.is_manager}
        on.close={@is_inviting = false}
      />
    }
    <DataTable table={@table} label="People">
      view cell(person, field) {
        match field {
          "status" => <Status status={person.status}/>
          "actions" => if person.may_change { <PersonMenu person={person} companies={@companies}/> }
          else => "{@table.cell_text(person, field)}"
        }
      }
    </DataTable>
  </main>
}

view Status(status: people.Status) {
  match status {
    :active => <span class="status success">"Active"</span>
    :invited => <span class="status warning">"Invited"</span>
    :disabled => <span class="status">"Disabled"</span>
  }
}

view PersonMenu(person: Person, companies: List<Customer>) {
  live is_manager = person.role is :manager
  live is_disabled = person.status is :disabled

  fn move_to(company: Customer) {
    detail =
      "They'll see its samples in place of {person.company}'s. Their past verdicts still count."
    if await dialog.confirm(
      "Move {person.name} to {company.name}?",
      detail: detail,
      accept: "Move",
    ) {
      await Server.people.move_inspector(person.id, company.id)
    }
  }

  <menus.Menu aria-label="Change {person.email}" class="ghost icon">
    view label() { <Icon name={icons.ellipsis}/> }
    if person.role is :inspector {
      if companies.size > 1 {
        <MoveMenu person={person} companies={companies} on.pick={await move_to(value)}/>
      }
    } else {
      <menus.MenuItem
        on.click={
          if @is_manager {
            disable_or_demote(person, :demotion)
          } else {
            await Server.people.set_manager(person.id, true)
          }
        }
      >
        if @is_manager { "Make a technician" } else { "Make a manager" }
      </menus.MenuItem>
    }
    if person.status is :invited {
      <menus.MenuItem on.click={await Server.people.withdraw(person.id)}>
        "Withdraw the invitation"
      </menus.MenuItem>
    } else {
      <menus.MenuItem
        on.click={
          if @is_disabled {
            await Server.people.set_disabled(person.id, false)
          } else {
            disable_or_demote(person, :disabling)
          }
        }
      >
        if @is_disabled { "Enable" } else { "Disable" }
      </menus.MenuItem>
    }
  </menus.Menu>
}

// This many of the longest addresses are sure to fit in a request.
const most_sent_back = 1_000

// Asks first if it would end any invitations. It's an action, so that it outlasts the menu, and a
// row that new invitees have pushed onto another page.
action disable_or_demote(person: Person, loss: Loss) {
  queue if running

  listed = await Server.people.addresses_lost(person.id, loss)
  if listed.size > most_sent_back {
    // Only a sender from before the cap on invitations has so many. They must still be stopped.
    await ask_to_end_all(person, loss, listed)
  } else {
    await ask_to_end_listed(person, loss, listed)
  }
}

// The first question. The server refuses its answer if they've sent another invitation meanwhile.
fn ask_to_end_listed(person: Person, loss: Loss, take listed: List<Text>) {
  if not listed.is_empty() and not await confirm_loss(person, loss, listed) { return }
  await save_loss(person, loss, listed) catch e {
    if e.code != "unconfirmed" { fail e }
    latest = await Server.people.addresses_lost(person.id, loss)
    await ask_to_end_all(person, loss, latest, news: "{e.message} ")
  }
}

// The last question. Its answer isn't checked against the list, or a leaver could stay by sending
// more and more.
fn ask_to_end_all(person: Person, loss: Loss, listed: [Text], news: Str = "") {
  warning = "{news}Any more invitations that they send before you confirm will end too. "
  if await confirm_loss(person, loss, listed, warning) { await save_loss(person, loss, none) }
}

fn confirm_loss(person: Person, loss: Loss, addresses: [Text], warning: Str = "") -> Bool {
  (question, accept): (Text, Text) = match loss {
    :disabling => ("Disable {person.name}?", "Disable")
    :demotion => ("Make {person.name} a technician?", "Make a technician")
  }

  list = if addresses.is_empty() { "none just now" } else { addresses.join(", ") }
  detail = "{warning}These addresses will lose their invitations: {list}"
  await dialog.confirm(question, detail: detail, accept: accept, is_destructive: true)
}

fn save_loss(person: Person, loss: Loss, confirmed: List<Text>?) {
  match loss {
    :disabling => await Server.people.set_disabled(person.id, true, confirmed: confirmed)
    :demotion => await Server.people.set_manager(person.id, false, confirmed: confirmed)
  }
}

view MoveMenu(person: Person, companies: List<Customer>, on.pick: Customer) {
  <menus.Submenu>
    view label() { "Move to" }
    for company in companies if some(company.id) != person.customer_id {
      <menus.MenuItem on.click={on.pick(company)}>{company.name}</menus.MenuItem>
    }
  </menus.Submenu>
}
