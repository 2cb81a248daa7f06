// What the first screen shows, which depends on who has signed in.
import server/backend { User }
import ./inspection { Worklist }
import ./reports { Summary }
import ./roles
import ./state { State }

pub type Home = lab(List<Summary>) | inspector(Worklist)

export query contents(user: User, db: State) -> Home {
  claim if succeeds and roles.is_lab(user.role) {
    result is :lab(listed) and reports.covers_every_customer(listed, db)
  }

  claim if succeeds and not roles.is_lab(user.role) {
    result is :inspector(worklist) and worklist.belongs_to(db, user)
  }

  if roles.is_lab(user.role) {
    :lab(reports.summaries(user, db))
  } else {
    :inspector(inspection.worklist(user, db))
  }
}
