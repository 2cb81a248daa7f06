// Starts today's server on data as it was saved by the release before tolerances, lots and the cap
// on invitations. Its samples and verdicts were saved in the same way until Look again.
import server/members
import server/password_reset
import server/private_rows { Private }
import server/saved_state
import server/scenarios
import server/store
import ../../share/color { DeltaE, Reading }
import ../main { scene_settings, serve }
import ../roles { Role }
import ../state { Label, Sample, SavedCustomer, UserName, Verdict, lab_owner }
import ./bench { dyed }

// That release's tables, without today's rules.
type OldState {
  names: store.Table<Text, UserName> = store.Table(),
  customers: store.Table<Text, SavedCustomer> = store.Table(),
  employers: store.Table<Text, Text> = store.Table(),
  senders: store.Table<Text, Text> = store.Table(),
  samples: store.Table<Text, Private<Sample>> = store.Table(),
  readings: store.Table<Text, Private<Reading>> = store.Table(),
  verdicts: store.Table<(Text, Text), Verdict> = store.Table(),
}

OldState is store.Tables

OldState is saved_state.Stored {
  keeps_members = true
  keeps_jobs = true

  fn rules(_before: OldState, _after: OldState, edit _tx: saved_state.Tx) {}
}

const database = saved_state.Database<OldState>.new()

// Returns Bo's id.
fn add_bo(edit db: OldState, edit tx: saved_state.Tx, password: members.PasswordHash) -> Text {
  id = copy members.add_account(edit tx, "bo@example.com", password, database).id
  members.set_role(edit tx, id, Role.manager.rank(), members.allowed_by_app(), database)
  db.names.put(id, "bo")
  id
}

// Invites a manager, and returns their id. It records no sender.
fn add_invitee(edit db: OldState, edit tx: saved_state.Tx, email: Str) -> Text {
  permission = members.allowed_by_app()
  id = copy password_reset.invite(edit tx, email, permission, database).id
  members.set_role(edit tx, id, Role.manager.rank(), permission, database)
  db.names.put(id, "x")
  id
}

fn add_samples(edit db: OldState, edit tx: saved_state.Tx) {
  db.customers.put("north", SavedCustomer { name: "North Mills" })
  for (code, hue, reading, judged) in dyed {
    (id, label) = (tx.new_id(), Label { code, shade: "Navy", fabric: "", hue })
    db.samples.put(id, Private("north", Sample { label, recorded_by: "", recorded_at: tx.now }))
    db.readings.put(id, Private(lab_owner, reading))
    if judged is some(mark) {
      db.verdicts.put((id, "ines"), Verdict { mark, remark: "", given_at: tx.now })
    }
  }
}

// S1 to S4 are Navy Twill. Pat and Quin have passed S1 and S2, and Pat has failed S3.
fn add_panel(edit db: OldState, edit tx: saved_state.Tx, password: members.PasswordHash) {
  db.customers.put("north", SavedCustomer { name: "North" })
  for number in 1..=4 {
    (id, label) =
      (Text("s{number}"), Label { code: "S{number}", shade: "Navy", fabric: "Twill", hue: :blue })
    db.samples.put(id, Private("north", Sample { label, recorded_by: "", recorded_at: tx.now }))
    db.readings.put(id, Private(lab_owner, Reading(DeltaE.units(40 * number))))
  }

  for name in ["pat", "quin"] {
    id = copy members.add_account(edit tx, "{name}@example.com", password, database).id
    db.names.put(id, "{name}")
    db.employers.put(id, "north")
    for sample_id in ["s1", "s2"] {
      db.verdicts.put((sample_id, id), Verdict { mark: :passed, remark: "", given_at: tx.now })
    }

    if name == "pat" {
      db.verdicts.put(("s3", id), Verdict { mark: :failed, remark: "Too red", given_at: tx.now })
    }
  }
}

pub type OldData =
  // North has the `dyed` samples. Bo is a manager, and has invited 0@ to 1000@example.com.
  | mill
  // See `add_panel`.
  | panel
  // Bo is a manager, and invited X before senders were recorded.
  | no_senders

fn OldData.add_rows(
  self,
  edit db: OldState,
  edit tx: saved_state.Tx,
  password: members.PasswordHash,
) {
  match self {
    :mill => {
      bo_id = add_bo(edit db, edit tx, password)
      for n in 0..=1_000 {
        invitee_id = add_invitee(edit db, edit tx, "{n}@example.com")
        db.senders.put(invitee_id, bo_id)
      }

      add_samples(edit db, edit tx)
    }
    :panel => add_panel(edit db, edit tx, password)
    :no_senders => {
      _ = add_bo(edit db, edit tx, password)
      _ = add_invitee(edit db, edit tx, "x@example.com")
    }
  }
}

fn save_old_data(rows: OldData) {
  with saved_state.Store = database.open(state.store_options) {
    password = members.hash_password("a-password", database)
    members.add_admin_from_env_with(
      "ADMIN_EMAIL",
      "ADMIN_PASSWORD",
      database,
      Role.manager.rank(),
      (draft, admin) => {
        draft.state.names.put(admin.id, "Lab manager")
        rows.add_rows(edit draft.state, edit draft.tx, password)
      },
    )
  }
}

fn serve_old_data(rows: OldData) -> u8 {
  save_old_data(rows) catch _ { panic("the old rows weren't saved") }
  serve()
}

// With `autostart: false`, the scene calls `start` itself.
pub fn play_on_old_data(rows: OldData, autostart: Bool = true, scene: fn()) {
  scenarios.run(() => serve_old_data(rows), autostart: autostart, settings: scene_settings(), scene)
}
