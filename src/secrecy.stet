// A proof that inspectors can't learn a reading. Nothing calls this, and main.stet imports it only
// so that it's proved.
import server/backend { User }
import server/private_rows { Private }
import server/store
import ../share/color { Reading }
import ./home
import ./roles { Role }
import ./state { State }

// Whatever is put in place of all the readings, an inspector's screen is sent the same thing.
pub fn hides_readings(
  edit db: State,
  user: User,
  take others: store.Table<Text, Private<Reading>>,
) -> ProofOnly<Bool> fails nothing {
  claim result

  if user.role != Role.inspector.rank() { return proof_only(true) }
  before = outcome(() => home.contents(user, db))
  db.readings = others
  after = outcome(() => home.contents(user, db))
  proof_only(identical(before, after))
}

// A refusal could give something away too.
type Outcome<T, E> = replied(T) | refused(E)

fn outcome<T, E>(call: fn() -> T fails E) -> Outcome<T, E> {
  :replied(call() catch refusal { return :refused(refusal) })
}
