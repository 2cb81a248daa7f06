// The less common things to do with a customer.
import editing { Draft }
import icons { Icon }
import widgets/dialog
import widgets/menus
import ../../src/customers { Customer }
import ../../src/reports { Report }
import ./invite_dialog { InviteDialog }
import ./layout { Field }
import ./spreadsheet

pub view CustomerMenu(report: Report) {
  var is_inviting = false
  var is_renaming = false

  // The spreadsheet covers all colors, whichever family is on show.
  fn download() {
    if report.family is none { return spreadsheet.download(report) }
    spreadsheet.download(await Server.reports.for_customer(report.customer.id))
  }

  <menus.Menu aria-label="More" class="icon">
    view label() { <Icon name={icons.ellipsis}/> }
    <menus.MenuItem on.click={@is_inviting = true}>"Invite an inspector"</menus.MenuItem>
    <menus.MenuItem on.click={@is_renaming = true}>"Rename"</menus.MenuItem>
    <menus.MenuItem on.click={await download()}>"Download as CSV"</menus.MenuItem>
  </menus.Menu>
  if @is_inviting {
    <InviteDialog
      companies={[report.customer]}
      may_invite_staff={false}
      on.close={@is_inviting = false}
    />
  }
  if @is_renaming {
    <RenameDialog customer={report.customer} on.close={@is_renaming = false}/>
  }
}

view RenameDialog(customer: Customer, on.close) {
  var draft = Draft.of(customer.name)

  <dialog.AlertDialog aria-label="Rename this customer" on.close={on.close()}>
    <form
      edits={edit @draft}
      key={customer.id}
      on.submit={
        await Server.customers.rename(customer.id, form)
        on.close()
      }
    >
      <h2>"Rename {customer.name}"</h2>
      <Field label="Company name" value={edit @draft} required autocomplete="off" autofocus/>
      <footer>
        <button type="button" on.click={on.close()}>"Cancel"</button>
        <button class="primary">"Save"</button>
      </footer>
    </form>
  </dialog.AlertDialog>
}
