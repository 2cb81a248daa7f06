// The lab's first screen, with a card for each customer.
import icons { Icon }
import widgets/dialog
import ../../src/customers
import ./layout { Empty, Field }

pub view CustomerList(listed: List<customers.Customer>) {
  var is_adding = false

  <title>"Customers"</title>
  <header>
    <hgroup>
      <h1>"Customers"</h1>
      <p>"How far from the target each customer's eye lets a color go."</p>
    </hgroup>
    <button class="primary" on.click={@is_adding = true}>
      <Icon name={icons.plus}/>"Add a customer"
    </button>
  </header>
  if @is_adding { <NewCustomerDialog on.close={@is_adding = false}/> }

  if listed.is_empty() {
    <Empty title="No customers yet">
      "Add one, record its samples, and invite its inspectors to judge them."
    </Empty>
  }
  <ul class="cards">
    for customer in listed {
      <li class="card customer"><h2><a href="/customers/{customer.id}">{customer.name}</a></h2></li>
    }
  </ul>
}

view NewCustomerDialog(on.close) {
  <dialog.Dialog aria-label="New customer" on.close={on.close()}>
    <form
      on.submit={
        _ = await Server.customers.add(form)
        on.close()
      }
    >
      <h2>"New customer"</h2>
      <Field label="Company name" name="name" required autocomplete="off" autofocus/>
      <footer>
        <button type="button" on.click={on.close()}>"Cancel"</button>
        <button class="primary">"Add"</button>
      </footer>
    </form>
  </dialog.Dialog>
}
