// The lab's first screen, with a card for each customer.
import icons { Icon }
import widgets/dialog
import ../../share/color { Reading }
import ../../src/customers
import ../../src/reports { Summary }
import ./layout { Empty, Field }
import ./scale { Scale }

pub view CustomerList(listed: List<Summary>) {
  // The cards share a scale, so that their bars can be compared.
  live axis = Scale.past(listed.filter_map(summary => summary.cutoff).max() else 1.99)
  var is_adding = false

  <title>"Customers"</title>
  <header>
    <hgroup>
      <h1>"Customers"</h1>
      <p>"How far from the target each customer's eye lets a color go."</p>
    </hgroup>
    <button class="primary" on.click={@is_adding = true}>
      <Icon name={icons.plus}/>"Add a customer"
    </button>
  </header>
  if @is_adding { <NewCustomerDialog on.close={@is_adding = false}/> }

  if listed.is_empty() {
    <Empty title="No customers yet">
      "Add one, record its samples, and invite its inspectors to judge them."
    </Empty>
  }
  <ul class="cards">
    for summary in listed key summary.customer.id { <CustomerCard summary={summary} axis={@axis}/> }
  </ul>
}

view CustomerCard(summary: Summary, axis: Scale) {
  <li class="card stack customer">
    <h2><a href="/customers/{summary.customer.id}">{summary.customer.name}</a></h2>
    if summary.cutoff is some(line) {
      <div class="row">
        <strong>"ΔE {line}"</strong>
        if summary.wrong > 0 {
          <span class="badge warning end">"{summary.wrong} on the wrong side"</span>
        }
      </div>
      <Ruler line={line} axis={axis}/>
      <p class="muted">
        "Agrees with {summary.decided - summary.wrong} of {summary.decided} majority verdicts"
      </p>
    } else {
      <strong class="muted">"No cutoff yet"</strong>
      <p class="muted">
        if summary.recorded == 0 {
          "No samples recorded"
        } else {
          "{summary.recorded.with_noun("sample", "samples")} waiting for a majority"
        }
      </p>
    }
  </li>
}

view Ruler(line: Reading, axis: Scale) {
  <div aria-hidden="true">
    <div class="bar"><span style.width="{axis.position(line)}%"></span></div>
    <div class="ticks muted">
      for tick in axis.ticks() key tick.units { <span>"{tick}"</span> }
    </div>
  </div>
}

view NewCustomerDialog(on.close) {
  <dialog.AlertDialog aria-label="New customer" on.close={on.close()}>
    <form
      on.submit={
        _ = await Server.customers.add(form)
        on.close()
      }
    >
      <h2>"New customer"</h2>
      <Field label="Company name" name="name" required autocomplete="off" autofocus/>
      <footer>
        <button type="button" on.click={on.close()}>"Cancel"</button>
        <button class="primary">"Add"</button>
      </footer>
    </form>
  </dialog.AlertDialog>
}
