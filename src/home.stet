// What the first screen shows, which depends on who has signed in.
import server/backend { User }
import ./customers { Customer }
import ./inspection { Worklist }
import ./roles
import ./state { State }

pub type Home = lab(List<Customer>) | inspector(Worklist)

export query contents(user: User, db: State) -> Home {
  if roles.is_lab(user.role) {
    :lab(customers.list(user, db))
  } else {
    :inspector(inspection.worklist(user, db))
  }
}
