// Draws what five people do to each other's accounts. After each step, People is compared with a
// plain model of NOTES.md's rules, and at the end every link is tried.
import server/scenarios { TestClient, checkpoint, kill, start }
import ./helpers/accounts { accept, invite, mailed_code, signed_in }
import ./helpers/bench { Office }
import ./main { play }
import ./people
import ./roles { Role }

// Whoever joins may invite others in turn, and may shut out the one who let them in.
type Name = admin | bo | tess | x | y
type Action = invite(Role) | withdraw | set_disabled(Bool) | set_manager(Bool) | move
type Step = act(by: Name, on: Name, action: Action) | accept(Name) | restart
type History = List<Step> where it.size <= 8

data Account {
  role: Role,
  sender: Name?,
  has_joined: Bool = false,
  is_disabled: Bool = false,
  has_link: Bool = true,
}

data Model { accounts: Map<Name, Account> }

fn Model.new() -> Model {
  var accounts = Map<Name, Account>()
  for (name, role) in [(Name.admin, Role.manager), (:bo, :manager), (:tess, :technician)] {
    sender: Name? = if name is :admin { none } else { :admin }
    accounts[name] = Account { role, sender, has_joined: true, has_link: false }
  }

  Model { accounts }
}

fn Model.is_staff(self, name: Name) -> Bool {
  account = @accounts.get(name) else return false
  account.has_joined and not account.is_disabled and account.role != :inspector
}

fn Model.has_right_over(self, name: Name, role: Role) -> Bool {
  @is_staff(name) and (role is :inspector or @accounts.get(name)?.role == :manager)
}

// Returns false if it's refused.
fn Model.act(edit self, by: Name, on: Name, action: Action) -> Bool {
  was = copy @accounts.get(on)
  if by == on or (was is some(account) and not @has_right_over(by, account.role)) { return false }
  match (action, was) {
    (:invite(role), _) if @has_right_over(by, role) => {
      if was is some(account) and (account.has_joined or account.is_disabled) { return false }
      @accounts[on] = Account { role, sender: by }
    }
    (:withdraw, some(account)) if not account.has_joined => _ = @accounts.swap_remove(on)
    (:set_disabled(is_disabled), some(account)) => {
      has_link = account.has_link and not is_disabled
      @accounts[on] = Account { ..account, is_disabled, has_link }
    }
    (:set_manager(is_manager), some(account)) if account.role != :inspector => {
      @accounts[on] = Account { ..account, role: if is_manager { :manager } else { :technician } }
    }
    (:move, some(account)) if account.role is :inspector => {}
    else => return false
  }

  // Whatever the step was, no invitation outlasts its sender's right to send it.
  after = copy self
  @accounts.retain((_, it) => {
    it.has_joined or (it.sender is some(sender) and after.has_right_over(sender, it.role))
  })

  true
}

fn Model.accept(edit self, name: Name) -> Bool {
  account = copy @accounts.get(name) else return false
  if not account.has_link { return false }
  @accounts[name] = Account { ..account, has_joined: true, has_link: false }
  true
}

// The real server, with the model beside it. An id is kept after its account has gone.
data Run { model: Model, customer_id: Text, ids: Map<Name, Text>, codes: Map<Name, Text> }

fn Run.take_step(edit self, step: Step) {
  match step {
    :act(by, on, action) => if @model.is_staff(by) {
      expect @act(signed_in(by.name), on, action) == @model.act(by, on, action)
    }
    :accept(name) => if @codes.get(name) is some(code) {
      expect accept(code) == @model.accept(name)
    }
    :restart => {
      kill()
      start([])
    }
  }

  @compare_people()
}

// Returns false if it's refused.
fn Run.act(edit self, staff: TestClient, on: Name, action: Action) -> Bool {
  (id, since) = (copy @ids.get(on) else "nobody", checkpoint())
  {
    match action {
      :invite(role) => {
        staff.send(Server.people.invite(role, on.name, "{on.name}@example.com", @customer_id))
        @codes[on] = mailed_code(on.name, since)
      }
      :withdraw => staff.send(Server.people.withdraw(id))
      :set_disabled(is_disabled) => staff.send(Server.people.set_disabled(id, is_disabled))
      :set_manager(is_manager) => staff.send(Server.people.set_manager(id, is_manager))
      :move => staff.send(Server.people.move_inspector(id, @customer_id))
    }
  } catch e {
    expect e.kind is :invalid | :forbidden | :not_found
    return false
  }

  true
}

fn Run.compare_people(edit self) {
  reader = Name.all.first_where(name => @model.is_staff(name)) else panic("a manager is left")
  listed = signed_in(reader.name).send(Server.people.list())
  expect listed.size == @model.accounts.size
  for name, account in @model.accounts {
    person = listed.first_where(it => it.email == "{name.name}@example.com") else panic("missing")
    @ids[name] = person.id
    expect person.role == account.role
    expect person.invited_by == match account.sender {
      none => ""
      some(:admin) => "Lab manager"
      some(sender) => sender.name
    }

    expect (person.status is :disabled) == account.is_disabled
    expect (person.status is :active) == (account.has_joined and not account.is_disabled)
  }
}

// Each history has two invitations, and then one of the people who can send them loses a right.
test "an invitation works just while its sender may send it, and nobody else is removed" (
  first: (Bool, Role),
  second: (Bool, Role),
  earlier: History,
  loss: (Bool, Bool),
  later: History,
) with scenarios {
  set_time_limit(5m)
  play(() => {
    customer_id = copy Office().north.customer_id
    var run = Run { model: Model(), customer_id, ids: Map(), codes: Map() }
    run.compare_people()
    for (on, (is_by_bo, role)) in [(Name.x, first), (Name.y, second)] {
      by: Name = if is_by_bo { :bo } else if role is :inspector { :tess } else { :admin }
      run.take_step(:act(by, on, :invite(role)))
    }

    (is_of_tess, is_demotion) = loss
    action: Action = if is_demotion { :set_manager(false) } else { :set_disabled(true) }
    losing = Step.act(:admin, if is_of_tess { :tess } else { :bo }, action)
    for step in earlier + [losing] + later { run.take_step(step) }
    for name in Name.all { run.take_step(:accept(name)) }
  })
}
