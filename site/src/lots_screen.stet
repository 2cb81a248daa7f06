// A customer's checked lots, and the form that checks another.
import editing { Draft }
import icons { Icon }
import locale
import extra/data_table { Query }
import widgets/dialog
import ../../src/customers { Customer }
import ../../src/lots { Check, Lot }
import ./customer_nav { CustomerNav }
import ./layout { Shell }
import ./run_form { CodeAndReadingFields, HueField, return_to_code }
import ./sample_parts { Swatch }

view LotsScreen(
  id: Text,
  edit search: Text = "",
  edit page: Int = 1,
  edit page_size: Int = 25,
) at "/customers/{id}/lots" in Shell {
  live list =
    await Server.lots.list(id, Query { search: @search, page: @page, page_size: @page_size })
  live query = Query { search: @search, page: @page, page_size: @page_size }
  live columns = [
    data_table.column("lot.code", "Code", sortable: false),
    data_table.column("answer", "Answer", sortable: false, cell_class: "card-top"),
    data_table.column("lot.hue", "Color family", sortable: false),
    data_table.column("lot.reading", "Reading", sortable: false, numeric: true),
    data_table.column("limit", "Tolerance", sortable: false, numeric: true),
    data_table.column("checked_by", "By", sortable: false),
    data_table.column("checked_at", "When", sortable: false),
  ]
  live table = data_table.table(
    @list.found.rows,
    row => row.id,
    @columns,
    @query,
    server_total: @list.found.total,
    is_loading: @list.found.query != @query,
    on.query: (@search, @page, @page_size) = (value.search, value.page, value.page_size),
  )
  var is_checking = false

  <title>"Lots for {@list.customer.name}"</title>
  <main class="flow">
    <header>
      <h1>{@list.customer.name}</h1>
      <button class="primary" on.click={@is_checking = true}>
        <Icon name={icons.plus}/>"Check a lot"
      </button>
    </header>
    if @is_checking {
      <CheckDialog customer={@list.customer} on.close={@is_checking = false}/>
    }
    <CustomerNav id={id} current={:lots}/>
    <div id="checks" class="stack">
      <data_table.Search table={@table} label="Find by code"/>
      <data_table.Table table={@table} label="Checked lots" empty="No lot has been checked yet.">
        view cell(row, field) {
          match field {
            "lot.code" => <strong>{row.lot.code}</strong>
            "answer" => <AnswerBadges check={row}/>
            "lot.hue" => <span class="row"><Swatch hue={row.lot.hue}/>{row.lot.hue.label}</span>
            "checked_at" => "{locale.date_time(row.checked_at)}"
            else => "{@table.cell_text(row, field)}"
          }
        }
      </data_table.Table>
      <data_table.Footer table={@table}/>
    </div>
  </main>
}

// An answer that has been superseded loses its color, so that nobody ships by it.
view AnswerBadges(check: Check) {
  if check.is_superseded {
    <span class="muted">{check.answer.label}</span> " " <span class="badge">"Superseded"</span>
  } else {
    <strong class="badge {check.answer.name}">{check.answer.label}</strong>
  }
}

// How far the newest lot has got. A key, a paste or a choice begins the next, even during a save.
// A refused one stays at `sent`.
type Stage = begun | sent | answered

// This stays open for a run of lots. An answer shrinks to a line as soon as the next lot is begun,
// so that it can't be taken for that one's.
view CheckDialog(customer: Customer, on.close) {
  var draft = Draft<Lot>.blank()
  var last_check: Check? = none
  var stage = Stage.begun

  fn check_lot(lot: Lot) {
    return_to_code()
    @stage = :sent
    @last_check = await Server.lots.check(customer.id, lot)
    if @stage is not :begun { @stage = :answered }
  }

  <dialog.AlertDialog aria-label="Lot" on.close={on.close()}>
    <form
      edits={edit @draft}
      key={customer.id}
      on.keydown={
        // A busy form leaves a key or a paste out, and then there's no input event.
        if event.key.char_count() == 1 and not (event.ctrl or event.meta) { @stage = :begun }
      }
      on.paste={@stage = :begun}
      on.input={@stage = :begun}
      on.submit={
        await check_lot(form)
        form.reset()
      }
    >
      <h2>"Check a lot for {customer.name}"</h2>
      <div role="status">
        if @last_check is some(check) {
          <LastAnswer customer_id={customer.id} reply={check} is_large={@stage is :answered}/>
        }
      </div>
      <div class="field-grid">
        <CodeAndReadingFields
          code_label="Lot code"
          code={edit @draft.code}
          reading={edit @draft.reading}
        />
      </div>
      <HueField chosen={edit @draft.hue}/>
      <footer>
        <button type="button" on.click={on.close()}>"Close"</button>
        <button class="primary">"Check"</button>
      </footer>
    </form>
  </dialog.AlertDialog>
}

// This asks for the check itself, since a search or a page may keep it out of the list.
view LastAnswer(customer_id: Text, reply: Check, is_large: Bool) {
  live latest = Server.lots.one(customer_id, reply.id)
  live check = @latest else reply

  if is_large {
    <AnswerPanel check={@check}/>
  } else {
    <p id="last-check">"Last check: {@check.lot.code}, " <AnswerBadges check={@check}/></p>
  }
}

view AnswerPanel(check: Check) {
  <div class="answer {if check.is_superseded { "superseded" } else { check.answer.name }}">
    <strong>{check.answer.label}</strong>
    if check.is_superseded { " " <span class="badge">"Superseded"</span> }
    <p>
      "{check.lot.code} ({check.lot.hue.label}) reads ΔE {check.lot.reading}. "
      "The tolerance is {check.limit}."
    </p>
  </div>
}
