// Data as it was saved by the release before tolerances, lots and the cap on invitations. Its
// samples and verdicts were saved in the same way until Look again.
import test_tabs
import server/members
import server/password_reset
import server/private_rows { Private }
import server/saved_state
import server/scenarios
import server/store
import ../share/color { DeltaE, Reading }
import ./helpers/accounts { signed_in }
import ./helpers/bench { Bench, dyed }
import ./helpers/screens { cards, counts, open_pile }
import ./main { scene_settings, serve }
import ./roles { Role }
import ./state { Customer, Label, Sample, UserName, Verdict, lab_owner }

// That release's tables, without today's rules.
type OldState {
  names: store.Table<Text, UserName> = store.Table(),
  customers: store.Table<Text, Customer> = store.Table(),
  employers: store.Table<Text, Text> = store.Table(),
  senders: store.Table<Text, Text> = store.Table(),
  samples: store.Table<Text, Private<Sample>> = store.Table(),
  readings: store.Table<Text, Private<Reading>> = store.Table(),
  verdicts: store.Table<(Text, Text), Verdict> = store.Table(),
}

OldState is store.Tables

OldState is saved_state.Stored {
  keeps_members = true
  keeps_jobs = true

  fn rules(_before: OldState, _after: OldState, edit _tx: saved_state.Tx) {}
}

const database = saved_state.Database<OldState>.new()

// Bo is a manager, and has invited 0@example.com to 1000@example.com.
fn add_invitations(edit db: OldState, edit tx: saved_state.Tx, password: members.PasswordHash) {
  permission = members.allowed_by_app()
  bo = members.add_account(edit tx, "bo@example.com", password, database)
  members.set_role(edit tx, bo.id, Role.manager.rank(), permission, database)
  db.names.put(bo.id, "bo")
  for n in 0..=1_000 {
    invitee = password_reset.invite(edit tx, "{n}@example.com", permission, database)
    members.set_role(edit tx, invitee.id, Role.manager.rank(), permission, database)
    db.names.put(invitee.id, "x")
    db.senders.put(invitee.id, bo.id)
  }
}

fn add_samples(edit db: OldState, edit tx: saved_state.Tx) {
  db.customers.put("north", Customer { name: "North Mills" })
  for (code, hue, reading, judged) in dyed {
    (id, label) = (tx.new_id(), Label { code, shade: "Navy", fabric: "", hue })
    db.samples.put(id, Private("north", Sample { label, recorded_by: "", recorded_at: tx.now }))
    db.readings.put(id, Private(lab_owner, reading))
    if judged is some(mark) {
      db.verdicts.put((id, "ines"), Verdict { mark, remark: "", given_at: tx.now })
    }
  }
}

// S1 to S4 are Navy Twill. Pat and Quin have passed S1 and S2, and Pat has failed S3.
fn add_panel(edit db: OldState, edit tx: saved_state.Tx, password: members.PasswordHash) {
  db.customers.put("north", Customer { name: "North" })
  for number in 1..=4 {
    (id, label) =
      (Text("s{number}"), Label { code: "S{number}", shade: "Navy", fabric: "Twill", hue: :blue })
    db.samples.put(id, Private("north", Sample { label, recorded_by: "", recorded_at: tx.now }))
    db.readings.put(id, Private(lab_owner, Reading(DeltaE.units(40 * number))))
  }

  for name in ["pat", "quin"] {
    id = copy members.add_account(edit tx, "{name}@example.com", password, database).id
    db.names.put(id, "{name}")
    db.employers.put(id, "north")
    for sample_id in ["s1", "s2"] {
      db.verdicts.put((sample_id, id), Verdict { mark: :passed, remark: "", given_at: tx.now })
    }

    if name == "pat" {
      db.verdicts.put(("s3", id), Verdict { mark: :failed, remark: "Too red", given_at: tx.now })
    }
  }
}

type Rows = mill | panel

fn save_old_data(rows: Rows) {
  with saved_state.Store = database.open(state.store_options) {
    password = members.hash_password("a-password", database)
    members.add_admin_from_env_with(
      "ADMIN_EMAIL",
      "ADMIN_PASSWORD",
      database,
      Role.manager.rank(),
      (draft, admin) => {
        draft.state.names.put(admin.id, "Lab manager")
        if rows is :panel { return add_panel(edit draft.state, edit draft.tx, password) }
        add_invitations(edit draft.state, edit draft.tx, password)
        add_samples(edit draft.state, edit draft.tx)
      },
    )
  }
}

fn serve_on(rows: Rows) -> u8 {
  save_old_data(rows) catch _ { panic("the old rows weren't saved") }
  serve()
}

fn serve_old_data() -> u8 { serve_on(:mill) }
fn serve_old_panel() -> u8 { serve_on(:panel) }

pub fn play_on_old_data(scene: fn()) {
  scenarios.run(serve_old_data, settings: scene_settings(), scene)
}

test "old data opens with each family's cutoff, no tolerances and no lots" with scenarios {
  set_time_limit(2m)
  play_on_old_data(() => {
    north = Bench { tess: signed_in("admin"), customer_id: "north" }
    expect north.cutoffs() == [0.7, 0.6, 1.5, none]
    expect north.report().in_force is none
      and north.history().is_empty()
      and north.checks().is_empty()
    north.set_tolerance(north.tess, :red, 1.5)
    expect north.check_lot("L1", :red, 1.5) == "Ship at 1.50"
  })
}

test "old verdicts start under Judged, and a correction moves them" with scenarios, test_tabs {
  scenarios.run(serve_old_panel, settings: scene_settings(), () => {
    north = Bench { tess: signed_in("admin"), customer_id: "north" }
    (pat, quin) = (signed_in("pat"), signed_in("quin"))
    expect counts(pat) == "1, 0, 3" and counts(quin) == "2, 0, 2"
    north.correct("s1", it => { it.shade = "Ink" })
    for inspector in [pat, quin] {
      expect cards(open_pile(inspector, "Look again (1)")) == "S1 | Shade: was Navy, now Ink | Pass"
    }
  })
}
