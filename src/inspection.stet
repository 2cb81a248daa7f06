// Samples as an inspector sees them, and their verdicts. Nothing here touches a reading.
import calls { Edit, Seen }
import server/backend { Tx, User }
import ../share/spelling { tidy }
import ../share/verdict { Mark }
import ./access { Inspector }
import ./facts
import ./roles
import ./state { Label, Remark, State, Verdict }

// What an inspector saw when they decided. `mark` is their own, if they've given one.
pub data Cloth { id: Text, label: Label, mark: Mark? }

// The parts of a label that can be corrected once it has been judged.
pub type Part = shade | fabric | family

pub data Difference { key part: Part, was: Text, now: Text }

// `differences` is what has changed since their verdict. If there are any, they should look again.
pub data Entry { cloth: Cloth, remark: Remark, differences: List<Difference> }
pub data Worklist { company: Text, entries: List<Entry> }

// It has the sample's own label, and the mark that this inspector gave it.
spec fn Cloth.is_as_saved(self, db: State, user: User) -> Bool {
  facts.label(db, @id) == @label and db.verdicts.row((@id, user.id))?.mark == @mark
}

spec fn Part.as_shown(self, label: Label) -> Str {
  match self {
    :shade => tidy(label.shade)
    :fabric => tidy(label.fabric)
    :family => label.hue.label
  }
}

// The list has just the parts that differ, each with both of its values.
spec fn are_differences(listed: [Difference], was: Label, now: Label) -> Bool {
  opaque

  listed.all(it => it.was == it.part.as_shown(was) and it.now == it.part.as_shown(now))
    and every part: Part {
      listed.any(it => it.part == part) == (part.as_shown(was) != part.as_shown(now))
    }
}

spec fn Entry.has_true_differences(self, db: State, user_id: Str) -> Bool {
  judged = facts.judged_label(db, @cloth.id, user_id) else return @differences.is_empty()
  are_differences(@differences, judged, @cloth.label)
}

// It has each of their company's samples once, and no others, with their own verdict and remark,
// and what has changed since.
pub spec fn Worklist.belongs_to(self, db: State, user: User) -> Bool {
  customer_id = db.employers.row(user.id) else return false
  db.customers.row(customer_id)?.name == @company
    and @entries.map(listed => listed.cloth.id) == facts.sample_ids(db, customer_id)
    and every listed in @entries {
      listed.cloth.is_as_saved(db, user)
        and listed.has_true_differences(db, user.id)
        and listed.remark == (db.verdicts.row((listed.cloth.id, user.id))?.remark else "")
    }
}

fn entry(db: State, inspector: Inspector, id: Str) -> Entry {
  claim succeeds == (inspector.label(db, id) succeeds)
  claim if succeeds { result.has_true_differences(db, inspector.user_id) }

  // Secrecy rests on this, since it leaves nothing else for the list to depend on.
  claim if succeeds and facts.judged_label(db, id, inspector.user_id) is some(judged) {
    identical(result.differences, compare(judged, result.cloth.label))
  }

  own = inspector.own_verdict(db, id)
  cloth = Cloth { id, label: inspector.label(db, id), mark: own?.mark }
  earlier = if own is none { none } else { inspector.earlier_label(db, id) }
  differences: List<Difference> = if earlier is some(was) { compare(was, cloth.label) } else { [] }
  Entry { cloth, remark: own?.remark else "", differences }
}

// A change that can't be seen, such as a stray space, isn't a difference.
fn compare(was: Label, now: Label) -> List<Difference> {
  claim are_differences(result, was, now)

  // Nobody is called back for nothing, or left unaware that the cloth is in another family.
  claim if was == now { result.is_empty() }
  claim if was.hue != now.hue { not result.is_empty() }

  parts = [
    Difference { part: :shade, was: tidy(was.shade), now: tidy(now.shade) },
    Difference { part: :fabric, was: tidy(was.fabric), now: tidy(now.fabric) },
    Difference { part: :family, was: was.hue.label, now: now.hue.label },
  ]

  parts.filter(it => it.was != it.now)
}

// Gives the samples in the order that they were recorded.
export query worklist(user: User, db: State) -> Worklist {
  claim succeeds == (not roles.is_lab(user.role) and db.employers.has(user.id))
  claim if succeeds { result.belongs_to(db, user) }

  inspector = access.inspector(db, user)
  entries = inspector.sample_ids(db).map(id => entry(db, inspector, id))
  Worklist { company: inspector.company(db), entries }
}

// Gives, repeats or changes the caller's verdict. With no mark, it takes that back.
export mutation judge(user: User, edit db: State, edit tx: Tx, seen: Seen<Cloth>, mark: Mark?) {
  spec own = (seen.value.id, user.id)
  claim succeeds == (facts.inspects(old db, user, own.0) and seen.value.is_as_saved(old db, user))
  claim if succeeds { db.verdicts.row(own)?.mark == mark }
  claim if succeeds { db.verdicts.differs_only_at(old db.verdicts, own) }
  claim if succeeds {
    db.earlier_labels.differs_only_at(old db.earlier_labels, own)
  }

  claim if fails { identical(db.earlier_labels, old db.earlier_labels) }
  claim if succeeds and mark is not none {
    db.verdicts.row(own)?.remark == ((old db).verdicts.row(own)?.remark else "")
      and facts.judged_label(db, own.0, user.id) == facts.label(db, own.0)
  }

  id = seen.value.id
  current = entry(db, access.inspector(db, user), id)
  seen.check_unchanged(current.cloth)
  db.earlier_labels.remove((id, user.id))
  if mark is some(given) {
    db.verdicts.put((id, user.id), Verdict {
      mark: given,
      remark: current.remark,
      given_at: tx.now,
    })
  } else {
    db.verdicts.remove((id, user.id))
  }
}

export mutation set_remark(user: User, edit db: State, id: Text, remark: Edit<Remark>) -> Remark {
  spec key = (id, user.id)
  claim if succeeds {
    (old db).verdicts.row(key) is some(given)
      and result == remark.over(given.remark)
      and db.verdicts.row(key) == Verdict { ..given, remark: result }
  }

  claim if succeeds { db.verdicts.differs_only_at(old db.verdicts, key) }
  claim identical(db.earlier_labels, old db.earlier_labels)

  inspector = access.inspector(db, user)
  _ = inspector.label(db, id)
  var own = inspector.own_verdict(db, id) else fail calls.invalid("Give your verdict first.")
  own.remark = remark.over(own.remark)
  db.verdicts.put((id, user.id), own)
  own.remark
}
