// Samples as the lab sees them, with their readings.
import calls
import server/backend { Tx, User }
import server/private_rows { Private }
import ../share/color { Hue, Reading }
import ../share/verdict { Tally }
import ./access { Lab }
import ./state { Code, Fabric, Label, Sample, Shade, State, Verdict, lab_owner, spelling_key }

// What a technician types.
pub data Details { code: Code, shade: Shade, fabric: Fabric, hue: Hue, reading: Reading }

pub data LabSample { key id: Text, details: Details, tally: Tally, recorded_at: Moment }

fn Details.label(self) -> Label {
  Label { code: @code, shade: @shade, fabric: @fabric, hue: @hue }
}

pub fn describe(db: State, lab: Lab, id: Str) -> LabSample {
  sample = lab.sample(db, id)
  Label { code, shade, fabric, hue } = sample.label
  LabSample {
    id,
    details: Details { code, shade, fabric, hue, reading: lab.reading(db, id) },
    tally: tally(lab.verdicts(db, id)),
    recorded_at: sample.recorded_at,
  }
}

fn tally(verdicts: Map<Text, Verdict>) -> Tally {
  Tally {
    passed: verdicts.count((_, given) => given.mark is :passed),
    failed: verdicts.count((_, given) => given.mark is :failed),
  }
}

// Returns the new sample's id.
export mutation record(
  user: User,
  edit db: State,
  edit tx: Tx,
  customer_id: Text,
  details: Details,
) -> Text {
  _ = access.lab(user).customer(db, customer_id)
  id = tx.new_id()
  check_code_is_free(db, customer_id, id, details.code)
  sample = Sample { label: details.label(), recorded_by: user.id, recorded_at: tx.now }
  db.samples.insert(id, Private(customer_id, sample))
  db.readings.insert(id, Private(lab_owner, details.reading))
  id
}

fn check_code_is_free(db: State, customer_id: Str, id: Str, code: Str) {
  found = db.samples.find(it => it.code, (customer_id, spelling_key(code)))
  if found is some((holder, _)) and holder != id {
    fail calls.invalid("This customer already has a sample with that code.", field: "code")
  }
}
