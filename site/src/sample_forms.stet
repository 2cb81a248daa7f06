// The forms in which a technician types a sample's details.
import calls { Edit }
import editing { Draft }
import form_state
import widgets/dialog
import ../../share/sample { Details, LabSample }
import ../../src/customers { Customer }
import ../../src/samples
import ./layout { Field }
import ./run_form { CodeAndReadingFields, HueField, return_to_code }

// This stays open for a run of samples, each of which starts with the last one's shade, fabric and
// family. run_form.stet says why it isn't reset.
pub view RecordDialog(customer: Customer, on.close) {
  var last: Details? = none
  var draft = Draft<Details>.blank()

  fn record(details: Details) {
    return_to_code()
    _ = await Server.samples.record(customer.id, details)
    @last = details
    editing.enter(edit @draft.code, "")
    editing.enter(edit @draft.reading, "")
  }

  <dialog.AlertDialog aria-label="New sample" on.close={on.close()}>
    <form
      class="partly-cleared"
      edits={edit @draft}
      key={customer.id}
      on.submit={await record(form)}
    >
      <h2>"New sample for {customer.name}"</h2>
      <SampleFields details={edit @draft}/>
      <p role="status" class="success">
        if @last is some(saved) { "Recorded {saved.code} at ΔE {saved.reading}." }
      </p>
      <footer>
        <button type="button" on.click={on.close()}>"Close"</button>
        <button class="primary">"Record"</button>
      </footer>
    </form>
  </dialog.AlertDialog>
}

pub view CorrectDialog(sample: LabSample, on.save: Details, on.close) {
  var draft = Draft.of(sample.details)

  fn correct(change: Edit<Details>) {
    await Server.samples.correct(sample.id, change)
    on.save(form_state.typed(change))
  }

  <dialog.AlertDialog aria-label="Correct this sample" on.close={on.close()}>
    <form
      edits={edit @draft}
      key={sample.id}
      on.submit={
        await correct(form)
        on.close()
      }
    >
      <h2>"Correct {sample.details.code}"</h2>
      <SampleFields details={edit @draft}/>
      <footer>
        <button type="button" on.click={on.close()}>"Cancel"</button>
        <button class="primary">"Save"</button>
      </footer>
    </form>
  </dialog.AlertDialog>
}

view SampleFields(edit details: Draft<Details>) {
  <div class="field-grid">
    <CodeAndReadingFields
      code_label="Code on the cloth"
      code={edit @details.code}
      reading={edit @details.reading}
    />
    <Field label="Target shade" value={edit @details.shade} required/>
    <Field label="Fabric (optional)" value={edit @details.fabric}/>
  </div>
  <HueField chosen={edit @details.hue}/>
  <small class="muted">"Inspectors see all of this but the reading."</small>
}
