// The form with which the lab invites an inspector or a colleague.
import widgets/dialog
import widgets/toasts
import ../../src/customers { Customer }
import ../../src/people
import ../../src/roles { Role }
import ./layout { Field }

pub view InviteDialog(companies: List<Customer>, may_invite_staff: Bool, on.close) {
  var role = Role.inspector

  <dialog.AlertDialog aria-label="Invitation" on.close={on.close()}>
    <form
      on.submit={
        // allow(unchecked-edit): the company is only a suggestion, and replaces nothing.
        await Server.people.invite(@role, form)
        toasts.show("The invitation is on its way.", kind: :success)
        on.close()
      }
    >
      <h2>"Invitation"</h2>
      <Field label="Their name" name="name" required autocomplete="off" autofocus/>
      <Field label="Their email" name="email" type="email" required autocomplete="off"/>
      if may_invite_staff {
        <label>
          "Their role"
          <select value={edit @role}>
            <option value="inspector">"Inspector, for a customer"</option>
            <option value="technician">"Technician, who sees every reading"</option>
            <option value="manager">"Manager, who can also disable you"</option>
          </select>
        </label>
      }
      <fieldset name="customer_id" class="optional-field">
        if @role is :inspector {
          <label>
            "Their company"
            <select
              name="customer_id"
              value={if companies is [only] { only.id } else { "" }}
              required
            >
              <option value="">
                if companies.is_empty() { "Add a customer first" } else { "Choose…" }
              </option>
              for company in companies { <option value={company.id}>{company.name}</option> }
            </select>
          </label>
        }
      </fieldset>
      <footer>
        <button type="button" on.click={on.close()}>"Cancel"</button>
        <button class="primary">"Invite"</button>
      </footer>
    </form>
  </dialog.AlertDialog>
}
