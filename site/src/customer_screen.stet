// All that the lab knows about one customer.
import icons { Icon }
import ../../src/reports
import ./customer_menu { CustomerMenu }
import ./explorer { Explorer }
import ./findings { Figures }
import ./layout { Empty, Shell }
import ./sample_forms { RecordDialog }
import ./sample_table { SampleTable }

view CustomerScreen(id: Text) at "/customers/{id}" in Shell {
  live report = await Server.reports.for_customer(id)
  var is_recording = false

  <title>{@report.customer.name}</title>
  <main class="flow">
    <header>
      <h1>{@report.customer.name}</h1>
      <button class="primary" on.click={@is_recording = true}>
        <Icon name={icons.plus}/>"Record samples"
      </button>
      <CustomerMenu report={@report}/>
    </header>
    if @is_recording {
      <RecordDialog customer={@report.customer} on.close={@is_recording = false}/>
    }
    if @report.samples.is_empty() {
      <Empty title="No samples yet">
        "Record some that are close to the target and some that are far from it."
      </Empty>
    } else {
      <Figures samples={@report.samples} cutoff={@report.cutoff}/>
      if @report.cutoff is some(best) {
        <Explorer samples={@report.samples} best={best}/>
      }
      <section id="samples">
        <h2>"All samples"</h2>
        <SampleTable samples={@report.samples} cutoff={@report.cutoff}/>
      </section>
    }
  </main>
}
