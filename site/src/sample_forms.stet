// The forms in which a technician types a sample's details.
import calls { Edit }
import editing { Draft }
import form_state
import widgets/dialog
import ../../share/color { Hue }
import ../../share/sample { Details, LabSample }
import ../../src/customers { Customer }
import ../../src/samples
import ./layout { Field }

// This stays open for a run of samples. A save clears only the code and the reading, so the next
// has the last one's shade, fabric and family.
pub view RecordDialog(customer: Customer, on.close) {
  var last: Details? = none
  var draft = Draft<Details>.blank()

  fn record(details: Details) {
    // This comes before the wait, so that keys which are pressed during it reach their own fields.
    Window.focus("code")
    _ = await Server.samples.record(customer.id, details)
    @last = details
    editing.enter(edit @draft.code, "")
    editing.enter(edit @draft.reading, "")
  }

  <dialog.AlertDialog aria-label="New sample" on.close={on.close()}>
    <form class="run" edits={edit @draft} key={customer.id} on.submit={await record(form)}>
      <h2>"New sample for {customer.name}"</h2>
      <SampleFields details={edit @draft}/>
      <p role="status" class="success">
        if @last is some(saved) { "Recorded {saved.code} at ΔE {saved.reading}." }
      </p>
      <footer>
        <button type="button" on.click={on.close()}>"Close"</button>
        <button class="primary">"Record"</button>
      </footer>
    </form>
  </dialog.AlertDialog>
}

pub view CorrectDialog(sample: LabSample, on.save: Details, on.close) {
  var draft = Draft.of(sample.details)

  fn correct(change: Edit<Details>) {
    await Server.samples.correct(sample.id, change)
    on.save(form_state.typed(change))
  }

  <dialog.AlertDialog aria-label="Correct this sample" on.close={on.close()}>
    <form
      edits={edit @draft}
      key={sample.id}
      on.submit={
        await correct(form)
        on.close()
      }
    >
      <h2>"Correct {sample.details.code}"</h2>
      <SampleFields details={edit @draft}/>
      <footer>
        <button type="button" on.click={on.close()}>"Cancel"</button>
        <button class="primary">"Save"</button>
      </footer>
    </form>
  </dialog.AlertDialog>
}

view SampleFields(edit details: Draft<Details>) {
  <div class="field-grid">
    <Field
      label="Code on the cloth"
      id="code"
      value={edit @details.code}
      required
      autocomplete="off"
      autofocus
    />
    <Field
      label="Reading (ΔE)"
      value={edit @details.reading}
      inputmode="decimal"
      required
      autocomplete="off"
      data-never-store=""
    />
    <Field label="Target shade" value={edit @details.shade} required/>
    <Field label="Fabric (optional)" value={edit @details.fabric}/>
  </div>
  <HueField chosen={edit @details.hue}/>
  <small class="muted">"Inspectors see all of this but the reading."</small>
}

pub view HueField(edit chosen: Draft<Hue>) {
  <fieldset class="hues">
    <legend>"Color family: {@chosen.value()?.label else "choose one"}"</legend>
    for hue in Hue.all {
      <label>
        <input
          type="radio"
          value={hue.name}
          checked={edit @chosen}
          style.background-color={hue.swatch}
        />
        {hue.label}
      </label>
    }
  </fieldset>
}
