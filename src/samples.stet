// Recording, correcting and deleting samples, and showing them to the lab.
import calls { Edit, Seen }
import server/backend { Tx, User }
import server/private_rows { Private }
import ../share/sample { Details, LabSample }
import ../share/spelling { spelling_key }
import ../share/verdict { Mark, Tally }
import ./access { Lab }
import ./account
import ./customers { Customer }
import ./facts
import ./state { EarlierLabel, Label, Sample, State, Verdict, lab_owner }

pub data Opinion { key inspector_id: Text, name: Text, mark: Mark, remark: Text, given_at: Moment }

pub data SamplePage {
  sample: LabSample,
  customer: Customer,
  recorded_by: Text,
  opinions: List<Opinion>,
  may_delete: Bool,
}

fn label_of(details: Details) -> Label {
  Details { code, shade, fabric, hue, .. } = details
  Label { code, shade, fabric, hue }
}

spec fn are_saved(details: Details, db: State, id: Str) -> Bool {
  Details { code, shade, fabric, hue, reading } = details
  facts.label(db, id) == Label { code, shade, fabric, hue } and facts.reading(db, id) == reading
}

// It has its own label and reading, and each of its own verdicts is counted once.
pub spec fn is_as_saved(sample: LabSample, db: State) -> Bool {
  are_saved(sample.details, db, sample.id)
    and facts.votes(db, sample.id, :passed) == sample.tally.passed
    and facts.votes(db, sample.id, :failed) == sample.tally.failed
}

pub fn describe(db: State, lab: Lab, id: Str) -> LabSample {
  claim succeeds == (db.samples.has(id) and db.readings.has(id))
  claim if succeeds { result.id == id and is_as_saved(result, db) }

  sample = lab.sample(db, id)
  Label { code, shade, fabric, hue } = sample.label
  LabSample {
    id,
    details: Details { code, shade, fabric, hue, reading: lab.reading(db, id) },
    tally: tally(lab.verdicts(db, id)),
    recorded_at: sample.recorded_at,
  }
}

fn tally(verdicts: Map<Text, Verdict>) -> Tally {
  Tally {
    passed: verdicts.count((_, given) => given.mark is :passed),
    failed: verdicts.count((_, given) => given.mark is :failed),
  }
}

export query one(user: User, db: State, id: Text) -> SamplePage {
  claim if succeeds { result.sample.id == id and is_as_saved(result.sample, db) }

  lab = access.lab(user)
  customer_id = lab.customer_of(db, id)
  SamplePage {
    sample: describe(db, lab, id),
    customer: customers.describe(db, lab, customer_id),
    recorded_by: account.name_of(db, lab.sample(db, id).recorded_by),
    opinions: lab.verdicts(db, id).map((inspector_id, given) => opinion(db, inspector_id, given)),
    may_delete: lab.may_delete(db, id),
  }
}

fn opinion(db: State, inspector_id: Str, given: Verdict) -> Opinion {
  Verdict { mark, remark, given_at } = given
  Opinion { inspector_id, name: account.name_of(db, inspector_id), mark, remark, given_at }
}

// Every other sample is left as it was, and so is its reading.
spec fn changes_only(id: Str, before: State, after: State) -> Bool {
  after.samples.differs_only_at(before.samples, id)
    and after.readings.differs_only_at(before.readings, id)
}

// Returns the new sample's id.
export mutation record(
  user: User,
  edit db: State,
  edit tx: Tx,
  customer_id: Text,
  details: Details,
) -> Text {
  claim if succeeds {
    db.samples.row(result)?.owner == customer_id and are_saved(details, db, result)
  }

  claim if succeeds {
    changes_only(result, old db, db) and not (old db).samples.has(result)
  }

  _ = access.lab(user).customer(db, customer_id)
  id = tx.new_id()
  check_code_is_free(db, customer_id, id, details.code)
  sample = Sample { label: label_of(details), recorded_by: user.id, recorded_at: tx.now }
  db.samples.insert(id, Private(customer_id, sample))
  db.readings.insert(id, Private(lab_owner, details.reading))
  id
}

export mutation correct(user: User, edit db: State, id: Text, change: Edit<Details>) -> Details {
  claim if succeeds {
    result == change.over(describe(old db, access.lab(user), id).details)
  }

  claim if succeeds { are_saved(result, db, id) and changes_only(id, old db, db) }
  claim if succeeds and db.verdicts.count_in(:under(id)) > 0 {
    facts.label(db, id)?.code == facts.label(old db, id)?.code
  }

  // No verdict changes, and none comes to look as if it had been given on the new label.
  claim identical(db.verdicts, old db.verdicts)
  claim if succeeds {
    every sample_id: Text {
      every user_id: Text {
        facts.judged_label(db, sample_id, user_id) == facts.judged_label(old db, sample_id, user_id)
      }
    }
  }

  lab = access.lab(user)
  saved = describe(db, lab, id).details
  details = change.over(saved)
  if details.code != saved.code and db.is_judged(id) {
    fail calls.invalid("It has been judged as {saved.code}, so it keeps that code.", field: "code")
  }

  customer_id = lab.customer_of(db, id)
  check_code_is_free(db, customer_id, id, details.code)
  label = label_of(details)
  if label != label_of(saved) {
    keep_label(edit db, id, Private(customer_id, EarlierLabel { label: label_of(saved) }))
  }

  db.samples.put(id, Private(customer_id, Sample { ..lab.sample(db, id), label }))
  db.readings.put(id, Private(lab_owner, details.reading))
  details
}

// A verdict that already has an earlier label was given on that one, and not on this.
fn keep_label(edit db: State, id: Str, earlier: Private<EarlierLabel>) {
  claim identical(db, State { ..old db, earlier_labels: db.earlier_labels })
  claim every key: (Text, Text) {
    is_new = key.0 == id and db.verdicts.has(key) and not (old db).earlier_labels.has(key)
    identical(
      db.earlier_labels.row(key),
      if is_new { some(earlier) } else { (old db).earlier_labels.row(key) },
    )
  }

  keys = db.verdicts.keys_in(:under(id))
  for done, key in keys {
    invariant every other: (Text, Text) {
      was = (old db).earlier_labels.row(other)
      identical(
        db.earlier_labels.row(other),
        if keys[..done].has(other) and was is none { some(earlier) } else { was },
      )
    }

    if not db.earlier_labels.has(key) { db.earlier_labels.put(key, earlier) }
  }
}

// `seen` has the tally, so this is refused if a verdict has come in meanwhile.
export mutation delete(user: User, edit db: State, seen: Seen<LabSample>) {
  claim if succeeds {
    not db.samples.has(seen.value.id) and changes_only(seen.value.id, old db, db)
  }

  (lab, id) = (access.lab(user), seen.value.id)
  seen.check_unchanged(describe(db, lab, id))
  if not lab.may_delete(db, id) {
    fail calls.forbidden("Only a manager can delete a sample that has been judged.")
  }

  _ = db.verdicts.remove_range(:under(id))
  _ = db.earlier_labels.remove_range(:under(id))
  db.readings.remove(id)
  db.samples.remove(id)
}

fn check_code_is_free(db: State, customer_id: Str, id: Str, code: Str) {
  found = db.samples.find(it => it.code, (customer_id, spelling_key(code)))
  if found is some((holder, _)) and holder != id {
    fail calls.invalid("This customer already has a sample with that code.", field: "code")
  }
}
