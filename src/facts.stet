// What the saved tables say, in the plainest terms. Only claims use these. They go through whole
// tables, and share no index or walk with the code that they judge.
import server/backend { User }
import server/members
import server/private_rows
import ../share/color { Family, Reading }
import ../share/verdict { Mark }
import ./people { Loss }
import ./roles { Role }
import ./state { Label, State, Verdict }

// ## People

// Whether someone is an inspector of the customer that a sample belongs to.
pub spec fn inspects(db: State, user: User, sample_id: Str) -> Bool {
  sample = db.samples.row(sample_id) else return false
  not roles.is_lab(user.role) and db.employers.row(user.id) == sample.owner
}

// Whether someone is waiting on an invitation that this sender could no longer send.
pub spec fn loses_invitation(
  db: State,
  accounts: members.Members,
  id: Str,
  sender_id: Str,
  loss: Loss,
) -> Bool {
  member = accounts.get(id) else return false
  may_still_send = loss is :demotion and member.role < Role.technician.rank()
  db.senders.row(id) == sender_id and member.invited and not may_still_send
}

// The two states differ only in the rows of people whom this sender invited.
pub spec fn changes_only_invitees(sender_id: Str, before: State, after: State) -> Bool {
  identical(after.verdicts, before.verdicts) and every id: Text {
    before.senders.row(id) == sender_id
      or (after.senders.row(id) == before.senders.row(id)
        and after.names.row(id) == before.names.row(id)
        and after.employers.row(id) == before.employers.row(id))
  }
}

// ## Samples and verdicts

// Ids sort in the order that they were made.
pub spec fn sample_ids(db: State, customer_id: Str) -> [Text] {
  db.samples.entries().filter(row => row.1.owner == customer_id).map(row => row.0)
}

pub spec fn family_ids(db: State, customer_id: Str, family: Family) -> [Text] {
  if family is none { return sample_ids(db, customer_id) }
  sample_ids(db, customer_id).filter(id => label(db, id)?.hue == family)
}

pub spec fn label(db: State, sample_id: Str) -> Label? {
  stored = try db.samples.row(sample_id)
  stored.read(private_rows.read_as(stored.owner))?.label
}

// The label that someone's verdict was given on. It's none if they have no verdict.
pub spec fn judged_label(db: State, sample_id: Str, user_id: Str) -> Label? {
  if db.verdicts.row((sample_id, user_id)) is none { return none }
  stored = db.earlier_labels.row((sample_id, user_id)) else return label(db, sample_id)
  stored.read(private_rows.read_as(try db.samples.row(sample_id)?.owner))?.label
}

pub spec fn reading(db: State, sample_id: Str) -> Reading? {
  stored = try db.readings.row(sample_id)
  stored.read(private_rows.read_as(stored.owner))
}

pub spec fn verdicts(db: State, sample_id: Str) -> [Verdict] {
  db.verdicts.entries().filter(row => row.0.0 == sample_id).map(row => row.1)
}

pub spec fn votes(db: State, sample_id: Str, mark: Mark) -> Int {
  verdicts(db, sample_id).count(given => given.mark == mark)
}

// ## The cutoff

pub spec fn has_majority(db: State, sample_id: Str) -> Bool {
  votes(db, sample_id, :passed) != votes(db, sample_id, :failed)
}

// The cutoff is in hundredths.
pub spec fn is_on_wrong_side(db: State, sample_id: Str, cutoff: Int) -> Bool {
  measured = reading(db, sample_id) else return false
  lead = votes(db, sample_id, :passed) - votes(db, sample_id, :failed)
  if measured.units <= cutoff { lead < 0 } else { lead > 0 }
}

pub spec fn disagreements(db: State, ids: [Text], cutoff: Int) -> Int {
  ids.count(id => is_on_wrong_side(db, id, cutoff))
}

// SPEC.md's rule: no cutoff disagrees with fewer majorities, and a stricter one disagrees with
// more.
pub spec fn is_best_cutoff(db: State, ids: [Text], cutoff: Reading?) -> Bool {
  is_decided = ids.any(id => has_majority(db, id))
  found = cutoff else return not is_decided
  fewest = disagreements(db, ids, found.units)
  is_decided
    and (every other in 0..10_000 { fewest <= disagreements(db, ids, other) })
    and (every stricter in 0..found.units { fewest < disagreements(db, ids, stricter) })
}

// ## Tolerances and lots

pub spec fn own_limit(db: State, customer_id: Str, family: Family) -> Reading? {
  db.tolerances.row((customer_id, family?.name else "all"))?.limit
}

// A family's own, or else the one for all colors, or else none.
pub spec fn limit_in_force(db: State, customer_id: Str, family: Family) -> Reading? {
  own = own_limit(db, customer_id, family)
  if own is none { own_limit(db, customer_id, none) } else { own }
}

// What would be in force if a family's own were retired, or the one for all colors.
pub spec fn limit_left(db: State, customer_id: Str, family: Family) -> Reading? {
  if family is not none { own_limit(db, customer_id, none) } else { none }
}

// The two states differ in no tolerance but this one.
pub spec fn changes_only_limit(
  customer_id: Str,
  family: Family,
  before: State,
  after: State,
) -> Bool {
  every id: Text {
    every other: Family {
      (id == customer_id and other == family)
        or own_limit(after, id, other) == own_limit(before, id, other)
    }
  }
}
