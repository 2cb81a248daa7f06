// What the lab learns about a customer from its samples.
import fields
import server/backend { User }
import ../share/color { Family, Hue, Reading }
import ../share/cutoff
import ../share/sample { LabSample, count_decided, count_wrong }
import ./access
import ./customers { Customer }
import ./facts
import ./roles
import ./samples
import ./state { State }
import ./tolerances { InForce, Tolerance }

// The samples are in the order that they were recorded.
pub data Report {
  customer: Customer,
  family: Family,
  samples: List<LabSample>,
  cutoff: Reading?,
  own_tolerance: Tolerance,
  in_force: InForce?,
  left_by_retiring: Reading?,
  may_change_tolerance: Bool,
}

// It has each of the family's samples once, and no others, the best cutoff for those, and the
// family's tolerance, with what retiring that would leave.
spec fn Report.is_as_saved(self, db: State) -> Bool {
  ids = facts.family_ids(db, @customer.id, @family)
  are_as_saved(@samples, db, ids)
    and facts.is_best_cutoff(db, ids, @cutoff)
    and tolerances.is_in_force(@in_force, db, @customer.id, @family)
    and @left_by_retiring == facts.limit_left(db, @customer.id, @family)
}

spec fn are_as_saved(described: [LabSample], db: State, ids: [Text]) -> Bool {
  described.size == ids.size
    and every i, sample in described { sample.id == ids[i] and samples.is_as_saved(sample, db) }
}

export query for_customer(user: User, db: State, id: Text, family: Family = none) -> Report {
  claim if succeeds {
    result.customer.id == id and result.family == family and result.is_as_saved(db)
  }

  // The lab is never refused. That every sample has a reading is one of `State.rules`.
  claim if facts.sample_ids(db, id).all(sample_id => db.readings.has(sample_id)) {
    succeeds == (roles.is_lab(user.role) and db.customers.has(id))
  }

  lab = access.lab(user)
  customer = customers.describe(db, lab, id)
  ids = lab.sample_ids(db, id, family)
  prove ids.all(sample_id => db.samples.has(sample_id))
  described = ids.map(sample_id => samples.describe(db, lab, sample_id))
  points = described.map(sample => sample.point())
  prove every line in 0..10_000 {
    cutoff.disagreements(points, line) == facts.disagreements(db, ids, line)
  } by {
    counts_agree(described, db, ids, line)
  }

  Report {
    customer,
    family,
    samples: described,
    cutoff: cutoff.best(points),
    own_tolerance: tolerances.own(db, lab, id, family),
    in_force: tolerances.in_force(db, lab, id, family),
    left_by_retiring: tolerances.left_by_retiring(db, lab, id, family),
    may_change_tolerance: lab.may_change_tolerances(),
  }
}

// If each sample is as it was saved, then counting those is the same as counting the saved rows.
proof fn counts_agree(described: [LabSample], db: State, ids: [Text], line: Int) {
  require are_as_saved(described, db, ids)

  spec wrong = ids.count(id => facts.is_on_wrong_side(db, id, line))
  claim cutoff.disagreements(described.map(sample => sample.point()), line) == wrong
  claim every limit: Reading {
    if limit.units == line { count_wrong(described, limit) == wrong }
  }

  claim count_decided(described) == ids.count(id => facts.has_majority(db, id))

  if ids.size > 0 { counts_agree(described[1..], db, ids[1..], line) }
}

// With no limit, nothing is on the wrong side.
spec fn mistakes(db: State, ids: [Text], limit: Reading?) -> Int {
  if limit is some(line) { facts.disagreements(db, ids, line.units) } else { 0 }
}

// `decided` counts the samples that have a majority, and `wrong` those on the cutoff's wrong side.
pub data Summary { customer: Customer, cutoff: Reading?, recorded: Int, decided: Int, wrong: Int }

spec fn Summary.is_as_saved(self, db: State) -> Bool {
  ids = facts.sample_ids(db, @customer.id)
  facts.is_best_cutoff(db, ids, @cutoff)
    and @recorded == ids.size
    and @decided == ids.count(id => facts.has_majority(db, id))
    and @wrong == mistakes(db, ids, @cutoff)
}

// No customer is left out, and each one's figures are its own.
pub spec fn covers_every_customer(listed: [Summary], db: State) -> Bool {
  listed.all(summary => summary.is_as_saved(db)) and every id: Text {
    db.customers.has(id) == listed.any(summary => summary.customer.id == id)
  }
}

pub fn summaries(user: User, db: State) -> List<Summary> {
  claim if succeeds { covers_every_customer(result, db) }

  customers.list(user, db).map(customer => summary_for(user, db, customer.id))
}

// Its figures are those of the row for all colors.
fn summary_for(user: User, db: State, id: Text) -> Summary {
  claim if succeeds { result.customer.id == id and result.is_as_saved(db) }

  report = for_customer(user, db, id)
  FamilyRow { decided, cutoff_wrong: wrong, .. } = row_for(db, report)
  Summary {
    customer: report.customer,
    cutoff: report.cutoff,
    recorded: report.samples.size,
    decided,
    wrong,
  }
}

// How a family's best cutoff and its tolerance each do on the `decided` samples that have a
// majority.
pub data FamilyRow {
  family: Family,
  decided: Int,
  cutoff: Reading?,
  cutoff_wrong: Int,
  in_force: InForce?,
  tolerance_wrong: Int,
}

pub FamilyRow is fields.Fields

spec fn FamilyRow.is_as_saved(self, db: State, customer_id: Str) -> Bool {
  ids = facts.family_ids(db, customer_id, @family)
  @decided == ids.count(id => facts.has_majority(db, id))
    and facts.is_best_cutoff(db, ids, @cutoff)
    and tolerances.is_in_force(@in_force, db, customer_id, @family)
    and @cutoff_wrong == mistakes(db, ids, @cutoff)
    and @tolerance_wrong == mistakes(db, ids, @in_force?.limit)
}

pub data Comparison { customer: Customer, rows: List<FamilyRow> }

// There's a row for all colors, and for each family with samples or its own tolerance.
spec fn has_row(db: State, customer_id: Str, family: Family) -> Bool {
  family is none
    or facts.family_ids(db, customer_id, family).size > 0
    or facts.own_limit(db, customer_id, family) is not none
}

export query by_family(user: User, db: State, id: Text) -> Comparison {
  claim if succeeds { result.rows.all(row => row.is_as_saved(db, id)) }
  claim if succeeds {
    every family: Family {
      result.rows.any(row => row.family == family) == has_row(db, id, family)
    }
  }

  whole = for_customer(user, db, id)
  var rows: List<FamilyRow> = [row_for(db, whole)]
  for done, hue in Hue.all {
    invariant every family: Family {
      is_done = if family is some(it) { Int(it) < done } else { true }
      rows.any(row => row.family == family) == (is_done and has_row(db, id, family))
    }

    prove whole.samples.any(sample => sample.details.hue == hue)
      == (facts.family_ids(db, id, hue).size > 0)
    has_own = tolerances.own(db, access.lab(user), id, hue).limit is not none
    if has_own or whole.samples.any(sample => sample.details.hue == hue) {
      rows.push(row_for(db, for_customer(user, db, id, family: hue)))
    }
  }

  Comparison { customer: whole.customer, rows }
}

fn row_for(db: State, report: Report) -> FamilyRow {
  proved require report.is_as_saved(db)
  claim result.family == report.family and result.is_as_saved(db, report.customer.id)

  spec ids = facts.family_ids(db, report.customer.id, report.family)
  proof counts_agree(report.samples, db, ids, report.cutoff?.units else 0)
  proof counts_agree(report.samples, db, ids, report.in_force?.limit.units else 0)
  FamilyRow {
    family: report.family,
    decided: count_decided(report.samples),
    cutoff: report.cutoff,
    cutoff_wrong: count_wrong(report.samples, report.cutoff),
    in_force: report.in_force,
    tolerance_wrong: count_wrong(report.samples, report.in_force?.limit),
  }
}
