// The rules that every change to the saved data has to pass, by subject. `State.rules` runs them.
// Each `proved require` shows that no mutation can break the rule on the line above it.
import server/members
import server/private_rows
import server/saved_state { Tx }
import ./roles
import ./state { SavedTolerance, State, ToleranceChange, lab_owner, tolerance_key }

// ## The lab's records

pub fn guard_records(before: State, after: State, edit tx: Tx) {
  kept_senders = tx.keeps_rule(
    "nobody sends an invitation in another's name",
    sends_in_own_name(before, after, tx.user_id),
  )
  proved require kept_senders

  kept_customers = tx.keeps_rule(
    "a customer is never deleted, and each sample and inspector has one",
    customers_exist(before, after),
  )
  proved require kept_customers
}

// For the one rule that's in `State.rules` itself.
pub fn has_same_records(before: State, after: State) -> Bool {
  after.names.all_changes(before.names, (_, _, _) => false)
    and after.customers.all_changes(before.customers, (_, _, _) => false)
    and after.employers.all_changes(before.employers, (_, _, _) => false)
    and after.senders.all_changes(before.senders, (_, _, _) => false)
    and after.samples.all_changes(before.samples, (_, _, _) => false)
    and after.readings.all_changes(before.readings, (_, _, _) => false)
}

fn sends_in_own_name(before: State, after: State, user_id: Str) -> Bool {
  after.senders.all_new_values(before.senders, id => id, id => id == user_id)
}

fn customers_exist(before: State, after: State) -> Bool {
  State { customers, samples, employers, .. } = after
  customers.all_changes(before.customers, (_, _, now) => now is not none)
    and samples.all_new_values(before.samples, row => row.owner, id => customers.has(id))
    and employers.all_new_values(before.employers, id => id, id => customers.has(id))
}

// ## Samples

pub fn guard_samples(before: State, after: State, edit tx: Tx) {
  kept_owners = tx.keeps_rule("a sample stays with its customer", owners_stay(before, after))
  proved require kept_owners

  kept_readings = tx.keeps_rule(
    "every sample has one reading, which the lab owns",
    readings_match_samples(before, after),
  )
  proved require kept_readings

  kept_codes =
    tx.keeps_rule("a sample keeps its code while it has verdicts", judged_codes_stay(before, after))
  proved require kept_codes

  kept_deletions = tx.keeps_rule(
    "only a manager deletes a judged sample, and its verdicts go too",
    deletes_properly(before, after, tx.role),
  )
  proved require kept_deletions
}

fn owners_stay(before: State, after: State) -> Bool {
  after.samples.all_changes(before.samples, (_, was, now) => {
    was is none or now is none or was?.owner == now?.owner
  })
}

fn readings_match_samples(before: State, after: State) -> Bool {
  State { samples, readings, .. } = after
  samples.all_changes(before.samples, (id, _, _) => samples.has(id) == readings.has(id))
    and readings.all_changes(before.readings, (id, _, _) => samples.has(id) == readings.has(id))
    and readings.all_new_values(before.readings, row => row.owner, owner => owner == lab_owner)
}

fn judged_codes_stay(before: State, after: State) -> Bool {
  after.samples.all_changes(before.samples, (id, was, now) => {
    (some(earlier), some(later)) = (was, now) else return true
    reader = private_rows.read_as(earlier.owner)
    earlier.read(reader)?.label.code == later.read(reader)?.label.code or not after.is_judged(id)
  })
}

fn deletes_properly(before: State, after: State, rank: Int) -> Bool {
  after.samples.all_changes(before.samples, (id, _, now) => {
    if now is not none { return true }
    not after.is_judged(id) and (roles.is_manager(rank) or not before.is_judged(id))
  })
}

// ## Verdicts, and the labels that they were given on

pub fn guard_verdicts(before: State, after: State, edit tx: Tx) {
  kept_verdicts = tx.keeps_rule(
    "inspectors change only their own verdicts, on their own company's samples",
    changes_only_own_verdicts(before, after, tx.user_id, tx.role),
  )
  proved require kept_verdicts

  kept_saved_labels = tx.keeps_rule(
    "a correction saves the label that each verdict was given on, which is never edited",
    saves_earlier_labels(before, after) and only_adds_true_labels(before, after, tx.role),
  )
  proved require kept_saved_labels

  kept_cleared_labels = tx.keeps_rule(
    "an earlier label goes with its verdict, and only its own inspector clears it",
    clears_only_own_labels(before, after, tx.user_id),
  )
  proved require kept_cleared_labels
}

fn changes_only_own_verdicts(before: State, after: State, user_id: Str, rank: Int) -> Bool {
  after.verdicts.all_changes(before.verdicts, (key, _, now) => {
    (sample_id, inspector_id) = key
    sample = after.samples.get(sample_id) else return now is none  // See `deletes_properly`.
    inspector_id == user_id
      and not roles.is_lab(rank)
      and after.employers.get(user_id) == sample.owner
  })
}

fn saves_earlier_labels(before: State, after: State) -> Bool {
  after.samples.all_changes(before.samples, (id, was, now) => {
    (some(earlier), some(later)) = (was, now) else return true
    reader = private_rows.read_as(earlier.owner)
    earlier.read(reader)?.label == later.read(reader)?.label
      or after.verdicts.keys_in(:under(id)).all(key => after.earlier_labels.has(key))
  })
}

fn only_adds_true_labels(before: State, after: State, rank: Int) -> Bool {
  after.earlier_labels.all_changes(before.earlier_labels, (key, was, now) => {
    added = now else return true
    (none, some(sample)) = (was, before.samples.get(key.0)) else return false
    reader = private_rows.read_as(sample.owner)
    roles.is_lab(rank)
      and after.verdicts.has(key)
      and added.read(reader)?.label == sample.read(reader)?.label
  })
}

fn clears_only_own_labels(before: State, after: State, user_id: Str) -> Bool {
  State { samples, verdicts, earlier_labels, .. } = after
  earlier_labels.all_changes(before.earlier_labels, (key, _, now) => {
    now is not none or key.1 == user_id or not samples.has(key.0)
  })
    and verdicts.all_changes(before.verdicts, (key, _, now) => {
      now is not none or not earlier_labels.has(key)
    })
}

// ## Tolerances

pub fn guard_tolerances(before: State, after: State, edit tx: Tx) {
  kept_tolerances = tx.keeps_rule(
    "only a manager changes a tolerance, and never along with a sample or a verdict",
    changes_tolerances_properly(before, after, tx.role),
  )
  proved require kept_tolerances

  kept_history = tx.keeps_rule(
    "the history has each change to a tolerance and nothing else, and is never edited",
    records_each_change(before, after, tx.user_id, tx.now) and only_adds_changes(before, after),
  )
  proved require kept_history
}

fn changes_tolerances_properly(before: State, after: State, rank: Int) -> Bool {
  after.tolerances.all_changes(before.tolerances, (key, _, _) => {
    roles.is_manager(rank) and after.customers.has(key.0) and has_same_samples(before, after)
  })
}

fn has_same_samples(before: State, after: State) -> Bool {
  after.samples.all_changes(before.samples, (_, _, _) => false)
    and after.readings.all_changes(before.readings, (_, _, _) => false)
    and after.verdicts.all_changes(before.verdicts, (_, _, _) => false)
}

fn records_each_change(before: State, after: State, changed_by: Str, changed_at: Moment) -> Bool {
  after.tolerances.all_changes(before.tolerances, (key, was, now) => {
    SavedTolerance { limit, change_id } = now else return false
    entry = after.tolerance_changes.get((key.0, change_id)) else return false
    not before.tolerance_changes.has((key.0, change_id))
      and key == tolerance_key(key.0, entry.family)
      and entry == ToleranceChange { ..entry, was: was?.limit, now: limit, changed_by, changed_at }
  })
}

fn only_adds_changes(before: State, after: State) -> Bool {
  after.tolerance_changes.all_changes(before.tolerance_changes, (key, was, now) => {
    (none, some(entry)) = (was, now) else return false
    changed = tolerance_key(key.0, entry.family)
    tolerance = after.tolerances.get(changed) else return false
    tolerance.change_id == key.1 and tolerance.limit != before.tolerances.get(changed)?.limit
  })
}

// ## Lots

pub fn guard_lots(before: State, after: State, edit tx: Tx) {
  kept_checks = tx.keeps_rule(
    "only the lab checks a lot, in its own name, and a check is never edited or deleted",
    only_adds_own_checks(before, after, tx.user_id, tx.role, tx.now),
  )
  proved require kept_checks

  kept_answers = tx.keeps_rule(
    "a lot's answer follows the tolerance in force when it's saved",
    follows_tolerances(before, after),
  )
  proved require kept_answers
}

fn only_adds_own_checks(before: State, after: State, user_id: Str, rank: Int, at: Moment) -> Bool {
  after.lot_checks.all_changes(before.lot_checks, (_, was, now) => {
    (none, some(added)) = (was, now) else return false
    roles.is_lab(rank) and added.checked_by == user_id and added.checked_at == at
  })
}

// This shares no code with the check itself, apart from the key.
fn follows_tolerances(before: State, after: State) -> Bool {
  after.lot_checks.all_changes(before.lot_checks, (key, _, now) => {
    added = now else return true
    own = after.tolerances.get(tolerance_key(key.0, added.hue))?.limit
    for_all_colors = after.tolerances.get(tolerance_key(key.0, none))?.limit
    (if own is none { for_all_colors } else { own }) == added.limit
      and (added.answer is :hold) == (added.reading > added.limit)
  })
}

// ## Accounts

// These are checked and not proved, since a proof can't see what server/members does.
pub fn guard_accounts(before: State, after: State, edit tx: Tx) {
  tx.guard_rule(
    "a role is an inspector's just if its holder works for a customer",
    gives_fitting_roles(after, tx.members),
  )

  tx.guard_rule(
    "nobody who has joined crosses between the lab and a customer",
    sides_stay(before, after, tx.members),
  )

  tx.guard_rule(
    "a sender is only replaced before their invitee joins, and only forgotten with the invitee",
    senders_stay(before, after, tx.members),
  )

  // A sender's invitations all end in one change, which has to fit in a request's memory.
  tx.guard_rule(
    "no invitation gives its sender more than 1,000 unaccepted ones",
    is_within_invitation_cap(before, after, tx.members),
    message: "You have 1,000 invitations that haven't been accepted. Withdraw some first.",
  )
}

fn gives_fitting_roles(after: State, accounts: members.Members) -> Bool {
  accounts.new_roles().all(given => roles.is_lab(given.role) != after.employers.has(given.id))
}

// Someone who hasn't accepted their invitation has seen nothing, so they may still change sides.
fn sides_stay(before: State, after: State, accounts: members.Members) -> Bool {
  after.employers.all_changes(before.employers, (id, was, now) => {
    if was is not none and now is not none { return true }
    member = accounts.get(id) else return now is none
    member.invited and roles.is_lab(member.role) == (now is none)
  })
}

fn senders_stay(before: State, after: State, accounts: members.Members) -> Bool {
  after.senders.all_changes(before.senders, (id, _, now) => {
    member = accounts.get(id) else return now is none
    member.invited and now is not none
  })
}

// Sending one's own again gives no row a new sender, so it's never refused.
fn is_within_invitation_cap(before: State, after: State, accounts: members.Members) -> Bool {
  after.senders.all_new_values(
    before.senders,
    id => id,
    sender_id => {
      invitee_ids = after.senders.all_with_key(it => it.sender, sender_id).keys()
      invitee_ids.count(id => accounts.get(id)?.invited == true) <= 1_000
    },
  )
}
