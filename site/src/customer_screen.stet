// All that the lab knows about one customer.
import icons { Icon }
import ../../share/color { Hue, Reading }
import ../../src/reports { Report }
import ./customer_menu { CustomerMenu }
import ./customer_nav { CustomerNav }
import ./explorer { Explorer }
import ./findings { Figures }
import ./layout { Empty, Shell }
import ./sample_forms { RecordDialog }
import ./sample_table { SampleTable }
import ./tolerance_form { ToleranceBar }

view CustomerScreen(id: Text, edit family: Hue? = none) at "/customers/{id}" in Shell {
  live report = await Server.reports.for_customer(id, family: @family)
  var is_recording = false
  var trial: Reading? = none

  task clear_trial {
    restart on @family

    @trial = none
  }

  <title>{@report.customer.name}</title>
  <main class="flow">
    <header>
      <h1>{@report.customer.name}</h1>
      <button class="primary" on.click={@is_recording = true}>
        <Icon name={icons.plus}/>"Record samples"
      </button>
      <CustomerMenu report={@report}/>
    </header>
    <CustomerNav id={id} current={:cutoffs}/>
    if @is_recording {
      <RecordDialog customer={@report.customer} on.close={@is_recording = false}/>
    }
    <div class="row scope">
      <label>
        "Color family"
        <select value={edit @family}>
          <option value="">"All colors"</option>
          for hue in Hue.all { <option value={hue.name}>{hue.label}</option> }
        </select>
      </label>
      <ToleranceBar report={@report} trial={@trial}/>
    </div>
    <Findings report={@report} trial={edit @trial}/>
  </main>
}

view Findings(report: Report, edit trial: Reading?) {
  live heading = "{report.family?.label else "All"} samples"

  if report.samples.is_empty() {
    <Empty
      title={if report.family is none { "No samples yet" } else { "No samples in this family" }}
    >
      "Record some that are close to the target and some that are far from it."
    </Empty>
  } else {
    <Figures samples={report.samples} cutoff={report.cutoff}/>
    if report.cutoff is some(best) {
      <Explorer samples={report.samples} best={best} trial={edit @trial}/>
    }
    <section id="samples">
      <h2>{@heading}</h2>
      <SampleTable samples={report.samples} cutoff={report.cutoff} label={@heading}/>
    </section>
  }
}
