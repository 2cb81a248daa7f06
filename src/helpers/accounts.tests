// Signing in, inviting and joining. Someone named "ann" has the address ann@example.com.
import test_tabs { BrowserTab }
import server/scenarios {
  Checkpoint, TestClient, anonymous, as_user, becomes_true, checkpoint, last_as_reply, wait,
}
import ../account
import ../people { Person }
import ../reset
import ../roles { Role }

// The settings in `play` add an admin, who is `signed_in("admin")`.
pub fn signed_in(name: Str) -> TestClient {
  signing_in = Server.account.sign_in("{name}@example.com", "a-password")
  as_user(name).with_login(anonymous().post_call(signing_in))
}

pub fn sign_in_by_form(tab: BrowserTab, name: Str, password: Str) {
  tab.type("Email", "{name}@example.com")
  tab.type("Password", password)
  tab.click("Sign in")
}

// Changes their password on another device, which signs out their pages.
pub fn end_sessions(name: Str) {
  signed_in(name).send(Server.account.change_password("a-password", "another-password"))
  wait(5s)
}

// Follows `end_sessions`, on a page that it signed out.
pub fn sign_in_again(tab: BrowserTab, name: Str) {
  wait(5s)
  sign_in_by_form(tab, name, "another-password")
  wait(5s)
}

// Returns the code that ends the link in the newest mail to them.
pub fn mailed_code(name: Str, since: Checkpoint) -> Text {
  to_them: Text = "MAIL {name.lower_ascii()}@example.com"
  expect becomes_true(20s, () => not since.outgoing_calls(to_them).is_empty())
  line = copy last_as_reply(since.outgoing_calls(to_them)).body.lines()[0]
  Text(line.cut('#').1 else line)
}

// Returns the code in their link. Pass `email` to spell their address in another way.
pub fn invite(
  sender: TestClient,
  name: Str,
  role: Role,
  customer_id: Text?,
  email: Text? = none,
) -> Text {
  since = checkpoint()
  sender.send(Server.people.invite(role, name, email else "{name}@example.com", customer_id))
  mailed_code(name, since)
}

// Returns false if the link is refused.
pub fn accept(code: Str) -> Bool {
  anonymous().send(Server.reset.set_password(code, "a-password")) catch e {
    expect e.kind is :invalid and e.code == "bad-link"
    expect e.message.starts_with("This link has been used or has expired.")
    return false
  }

  true
}

// Returns someone who has joined at the first manager's invitation, and their account's id.
pub fn invited(name: Str, role: Role, customer_id: Text? = none) -> (TestClient, Text) {
  admin = signed_in("admin")
  expect accept(invite(admin, name, role, customer_id))
  (signed_in(name), id_of(admin, name))
}

// Gives their row in People.
pub fn person(staff: TestClient, name: Str) -> Person? {
  staff.send(Server.people.list()).first_where(it => it.email == "{name}@example.com")
}

pub fn id_of(staff: TestClient, name: Str) -> Text {
  person(staff, name)?.id else panic("not listed")
}

// ## On the People screen

pub fn begin_invitation(tab: BrowserTab, name: Str) {
  tab.click("Invite someone")
  tab.type("Their name", name)
  tab.type("Their email", "{name}@example.com")
}

pub fn choose(tab: BrowserTab, name: Str, item: Str) {
  tab.click("Change {name}@example.com")
  tab.click(item)
}
