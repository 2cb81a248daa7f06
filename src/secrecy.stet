// Proofs that an inspector learns nothing but what they may know. Each makes the same call on two
// states that look alike to them, and shows that the reply or the refusal is the same. Nothing
// calls these, and main.stet imports them only so that they're proved.
import calls { Edit, Seen }
import extra/data_table
import server/backend { Tx, User }
import server/private_rows { Private }
import server/store
import ../share/color { Family, Reading }
import ../share/sample { Details, LabSample }
import ../share/verdict { Mark }
import ./access
import ./account
import ./customers
import ./facts
import ./home
import ./inspection { Cloth }
import ./lots { Lot }
import ./reports
import ./roles { Role }
import ./samples
import ./state { CustomerName, EarlierLabel, Remark, Sample, State, Verdict }
import ./tolerances { Tolerance }

// This is all that an inspector may know. The two states may differ in anything else: readings,
// colleagues' verdicts, other companies and their samples, and any table that's added later.
spec fn look_alike(one: State, other: State, user: User) -> Bool {
  employer = one.employers.row(user.id)
  not roles.is_lab(user.role)
    and one.names.row(user.id) == other.names.row(user.id)
    and employer == other.employers.row(user.id)
    and (if employer is some(id) { one.customers.row(id)?.name == other.customers.row(id)?.name })
    and every id: Text { sample_looks_alike(one, other, user, id) }
}

spec fn sample_looks_alike(one: State, other: State, user: User, id: Str) -> Bool {
  if not facts.inspects(one, user, id) { return not facts.inspects(other, user, id) }
  facts.inspects(other, user, id)
    and facts.label(one, id) == facts.label(other, id)
    and one.verdicts.row((id, user.id)) == other.verdicts.row((id, user.id))
    and facts.judged_label(one, id, user.id) == facts.judged_label(other, id, user.id)
}

// So that nobody gets a leak past these proofs by adding it to `look_alike`, this changes each
// secret, and shows that the state still looks the same.
pub fn secrets_are_out_of_sight(
  edit db: State,
  user: User,
  take readings: store.Table<Text, Private<Reading>>,
  sample_id: Text,
  colleague_id: Text,
  given: Verdict,
  take earlier: Private<EarlierLabel>,
  take foreign: Private<Sample>,
  take other: State,
) -> ProofOnly<Bool> fails nothing {
  claim result

  if user.role != Role.inspector.rank() { return proof_only(true) }
  employer = db.employers.get(user.id) else return proof_only(true)
  db.readings = readings
  db.tolerances = other.tolerances
  db.tolerance_changes = other.tolerance_changes
  db.lot_checks = other.lot_checks
  if colleague_id != user.id {
    db.verdicts.put((sample_id, colleague_id), given)
    db.earlier_labels.put((sample_id, colleague_id), earlier)
  }

  if foreign.owner != employer and db.samples.get(sample_id)?.owner != employer {
    db.samples.put(sample_id, foreign)
  }

  proof_only(look_alike(old db, db, user))
}

// Nor does the lab's correcting a reading leave any trace that an inspector may know of.
pub fn corrected_reading_is_out_of_sight(
  edit db: State,
  user: User,
  technician: User,
  id: Text,
  change: Edit<Details>,
) -> ProofOnly<Bool> fails nothing {
  claim result

  _ = samples.correct(technician, edit db, id, change) catch _ { return proof_only(true) }
  proof_only(
    if not roles.is_lab(user.role) and facts.label(old db, id) == facts.label(db, id) {
      look_alike(old db, db, user)
    }
  )
}

pub fn own_account_tells_nothing(one: State, other: State, user: User) -> ProofOnly<Bool>
    fails nothing {
  claim result

  first = outcome(() => account.me(user, one))
  second = outcome(() => account.me(user, other))
  proof_only(if look_alike(one, other, user) { identical(first, second) })
}

pub fn list_tells_nothing(one: State, other: State, user: User) -> ProofOnly<Bool> fails nothing {
  claim result

  first = outcome(() => inspection.worklist(user, one))
  second = outcome(() => inspection.worklist(user, other))
  proof same_samples(one, other, user)
  proof_only(if look_alike(one, other, user) { identical(first, second) })
}

pub fn first_screen_tells_nothing(one: State, other: State, user: User) -> ProofOnly<Bool>
    fails nothing {
  claim result

  first = outcome(() => home.contents(user, one))
  second = outcome(() => home.contents(user, other))
  proof same_samples(one, other, user)
  proof_only(if look_alike(one, other, user) { identical(first, second) })
}

proof fn same_samples(one: State, other: State, user: User) {
  claim if look_alike(one, other, user) and one.employers.row(user.id) is some(id) {
    facts.sample_ids(one, id) == facts.sample_ids(other, id)
  }

  if look_alike(one, other, user) and one.employers.row(user.id) is some(id) {
    same_members_sorted(facts.sample_ids(one, id), facts.sample_ids(other, id), (a, b) => a < b)
  }
}

// The states still look alike afterward, so no run of calls tells them any more than one does.
pub fn verdict_tells_nothing(
  edit one: State,
  edit other: State,
  edit tx: Tx,
  user: User,
  seen: Seen<Cloth>,
  mark: Mark?,
) -> ProofOnly<Bool> fails nothing {
  claim result

  first = outcome(() => inspection.judge(user, edit one, edit tx, seen, mark))
  second = outcome(() => inspection.judge(user, edit other, edit tx, seen, mark))
  proof_only(
    if look_alike(old one, old other, user) {
      identical(first, second) and look_alike(one, other, user)
    }
  )
}

pub fn remark_tells_nothing(
  edit one: State,
  edit other: State,
  user: User,
  id: Text,
  remark: Edit<Remark>,
) -> ProofOnly<Bool> fails nothing {
  claim result

  first = outcome(() => inspection.set_remark(user, edit one, id, remark))
  second = outcome(() => inspection.set_remark(user, edit other, id, remark))
  proof_only(
    if look_alike(old one, old other, user) {
      identical(first, second) and look_alike(one, other, user)
    }
  )
}

// The lab's exports that take a `User`, which an inspector can therefore call. Add each new one.
pub type LabCall =
  | list_customers
  | add_customer(name: CustomerName)
  | rename_customer(id: Text, name: Edit<CustomerName>)
  | report(id: Text, family: Family)
  | by_family(id: Text)
  | sample(id: Text)
  | record(customer_id: Text, details: Details)
  | correct(id: Text, change: Edit<Details>)
  | delete(seen: Seen<LabSample>)
  | adopt(seen: Seen<Tolerance>, limit: Reading)
  | retire(seen: Seen<Tolerance>)
  | history(customer_id: Text)
  | check_lot(customer_id: Text, lot: Lot)
  | lot(customer_id: Text, id: Text)
  | list_lots(customer_id: Text, query: data_table.Query)

fn LabCall.make(self, user: User, edit db: State, edit tx: Tx) {
  claim if access.lab(user) fails refusal {
    fails calls.CallError(given) and identical(given, refusal)
  }

  match self {
    :list_customers => _ = customers.list(user, db)
    :add_customer(name) => _ = customers.add(user, edit db, edit tx, name)
    :rename_customer(id, name) => _ = customers.rename(user, edit db, id, name)
    :report(id, family) => _ = reports.for_customer(user, db, id, family: family)
    :by_family(id) => _ = reports.by_family(user, db, id)
    :sample(id) => _ = samples.one(user, db, id)
    :record(id, details) => _ = samples.record(user, edit db, edit tx, id, details)
    :correct(id, change) => _ = samples.correct(user, edit db, id, change)
    :delete(seen) => samples.delete(user, edit db, seen)
    :adopt(seen, limit) => tolerances.adopt(user, edit db, edit tx, seen, limit)
    :retire(seen) => tolerances.retire(user, edit db, edit tx, seen)
    :history(id) => _ = tolerances.history(user, db, id)
    :check_lot(id, lot) => _ = lots.check(user, edit db, edit tx, id, lot)
    :lot(customer_id, id) => _ = lots.one(user, db, customer_id, id)
    :list_lots(id, query) => _ = lots.list(user, db, id, query)
  }
}

// Each gets the same refusal whatever is saved, so none can confirm a guess.
pub fn lab_call_tells_nothing(
  edit one: State,
  edit other: State,
  edit tx: Tx,
  user: User,
  call: LabCall,
) -> ProofOnly<Bool> fails nothing {
  claim result

  first = outcome(() => call.make(user, edit one, edit tx))
  second = outcome(() => call.make(user, edit other, edit tx))
  proof_only(if not roles.is_lab(user.role) { first is :refused(_) and identical(first, second) })
}

// A refusal could give something away too.
type Outcome<T, E> = replied(T) | refused(E)

fn outcome<T, E>(call: fn() -> T fails E) -> Outcome<T, E> {
  :replied(call() catch refusal { return :refused(refusal) })
}
