// The tolerance in force for the family on show, and the form in which a manager changes it.
import widgets/dialog
import ../../share/color { Reading, family_label }
import ../../src/reports { Report }
import ../../src/tolerances { InForce }
import ./decision { held_until_refused }
import ./findings { caution }
import ./layout { Field }

fn describe(in_force: InForce?) -> Text {
  found = in_force else return "None"
  if found.is_borrowed { "ΔE {found.limit}, borrowed from all colors" } else { "ΔE {found.limit}" }
}

fn describe_retiring(report: Report) -> Text {
  hue = report.family
    else return "Retiring it leaves families without their own with no tolerance, so their lots would be refused."

  limit = report.left_by_retiring
    else return "Retiring it leaves no tolerance, so {hue.name} lots would be refused."
  "Retiring it leaves {describe(InForce { limit, is_borrowed: true })}."
}

pub view ToleranceBar(report: Report, trial: Reading?) {
  var is_changing = false

  <div id="in-force">
    <small class="muted">"Tolerance in force"</small>
    <strong>{describe(report.in_force)}</strong>
  </div>
  if report.may_change_tolerance {
    <button class="end" on.click={@is_changing = true}>
      if report.own_tolerance.limit is none { "Adopt a tolerance" } else { "Replace or retire" }
    </button>
  }
  if @is_changing {
    <ToleranceDialog
      report={report}
      trial={trial}
      key={report.family}
      on.close={@is_changing = false}
    />
  }
}

// The cutoff on show, with where it came from and why it may not be reliable.
data Offer { cutoff: Reading?, source: Text, warning: Text? }

fn Offer.new(report: Report, trial: Reading?) -> Offer {
  warning = caution(report.samples)
  best = report.cutoff
    else return Offer { cutoff: none, source: "There's no cutoff to go by yet.", warning }
  if trial is some(tried) and tried != best {
    return Offer { cutoff: tried, source: "You tried {tried}. The best cutoff is {best}.", warning }
  }

  Offer { cutoff: best, source: "The best cutoff is {best}.", warning }
}

view ToleranceDialog(report: Report, trial: Reading?, on.close) {
  // These are vars, so that nobody else's change moves a number or a button under their hand.
  var offer = Offer(report, trial)
  var can_retire = report.own_tolerance.limit is not none
  live decision = held_until_refused(report.own_tolerance)

  fn adopt(limit: Reading) {
    await @decision.send(seen => await Server.tolerances.adopt(seen, limit))
  }

  <dialog.AlertDialog aria-label="Tolerance" on.close={on.close()}>
    <form
      on.submit={
        // allow(unchecked-edit): the call is refused if the tolerance that it replaces has changed.
        await adopt(form)
        on.close()
      }
    >
      <h2>"{family_label(report.family)} for {report.customer.name}"</h2>
      <p role="status">"In force now: " <strong>{describe(report.in_force)}</strong></p>
      <Field
        label="New tolerance (ΔE)"
        name="limit"
        value={@offer.cutoff?.text() else ""}
        inputmode="decimal"
        required
        autocomplete="off"
        autofocus
        data-never-store=""
      />
      <small class="muted">"{@offer.source} A lot ships at or under its tolerance."</small>
      if @offer.warning is some(words) { <p class="alert warning">{words}</p> }
      if @can_retire {
        <p id="retiring" role="status">{describe_retiring(report)}</p>
      }
      <footer>
        <button type="button" on.click={on.close()}>"Cancel"</button>
        if @can_retire {
          <button
            type="button"
            class="danger"
            aria-describedby="retiring"
            on.click={
              await @decision.send(seen => await Server.tolerances.retire(seen))
              on.close()
            }
          >
            "Retire"
          </button>
        }
        <button class="primary">"Adopt"</button>
      </footer>
    </form>
  </dialog.AlertDialog>
}
