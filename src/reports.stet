// What the lab learns about a customer from its samples.
import server/backend { User }
import ../share/color { Reading }
import ../share/cutoff { Point }
import ./access
import ./customers { Customer }
import ./samples { LabSample }
import ./state { State }

// The samples are in the order that they were recorded.
pub data Report { customer: Customer, samples: List<LabSample>, cutoff: Reading? }

export query for_customer(user: User, db: State, id: Text) -> Report {
  lab = access.lab(user)
  customer = Customer { id, name: lab.customer(db, id).name }
  described = lab.sample_ids(db, id).map(sample_id => samples.describe(db, lab, sample_id))
  points = described.map(sample => Point { reading: sample.details.reading, tally: sample.tally })
  Report { customer, samples: described, cutoff: cutoff.best(points) }
}
