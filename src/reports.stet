// What the lab learns about a customer from its samples.
import server/backend { User }
import ../share/color { Reading }
import ../share/cutoff { Point }
import ./access
import ./customers { Customer }
import ./samples { LabSample }
import ./state { State }

// The samples are in the order that they were recorded.
pub data Report { customer: Customer, samples: List<LabSample>, cutoff: Reading? }

export query for_customer(user: User, db: State, id: Text) -> Report {
  lab = access.lab(user)
  customer = Customer { id, name: lab.customer(db, id).name }
  described = lab.sample_ids(db, id).map(sample_id => samples.describe(db, lab, sample_id))
  Report { customer, samples: described, cutoff: cutoff.best(points_of(described)) }
}

fn points_of(described: [LabSample]) -> List<Point> {
  described.map(sample => Point { reading: sample.details.reading, tally: sample.tally })
}

// `decided` counts the samples that have a majority, and `wrong` those on the cutoff's wrong side.
pub data Summary { customer: Customer, cutoff: Reading?, recorded: Int, decided: Int, wrong: Int }

pub fn summaries(user: User, db: State) -> List<Summary> {
  customers.list(user, db).map(customer => for_customer(user, db, customer.id).summary())
}

fn Report.summary(self) -> Summary {
  points = points_of(@samples)
  Summary {
    customer: @customer,
    cutoff: @cutoff,
    recorded: points.size,
    decided: points.count(point => point.tally.majority() is not none),
    wrong: points.count(point => @cutoff is some(line) and point.disagrees_with(line)),
  }
}
