// One sample, with the inspector's verdict and their remark on it.
import drafts
import editing { Draft }
import icons { Icon }
import ../../share/verdict { Mark }
import ../../src/inspection { Difference, Entry, Part }
import ./decision { held_until_refused }
import ./sample_parts { Swatch }

pub view ClothCard(entry: Entry, on.press) {
  live label = entry.cloth.label
  live decision = held_until_refused(entry.cloth)
  var is_remarking = false
  var answered: List<Difference> = []  // the notice that was showing at a press

  // The page sends these in order, and drops the second half of a double click.
  action judge(mark: Mark?) {
    overlap if running

    on.press()
    if not entry.differences.is_empty() { @answered = entry.differences }
    await @decision.send_change(
      cloth => { cloth.mark = mark },
      seen => await Server.inspection.judge(seen, mark),
    )
  }

  <li class="card stack cloth" tabindex="-1">
    <div class="heading">
      <Swatch hue={@label.hue}/>
      <hgroup>
        <h2>{@label.code}</h2>
        <p>
          {@label.shade}
          if not @label.fabric.is_blank() { " · {@label.fabric}" }
        </p>
      </hgroup>
    </div>
    if not entry.differences.is_empty() {
      <div class="alert warning notice"><Changes differences={entry.differences}/></div>
    } else if not @answered.is_empty() {
      <div class="alert answered" aria-hidden="true"><Changes differences={@answered}/></div>
    }
    <div class="marks" aria-busy={judge.running}>
      for mark in Mark.all {
        <button
          class="mark-{mark.name}"
          aria-label="{mark.label} {@label.code}"
          aria-pressed={entry.cloth.mark == mark}
          on.click={judge(mark)}
        >
          <Icon name={if mark is :passed { icons.check } else { icons.x }}/>{mark.label}
        </button>
      }
    </div>
    if entry.cloth.mark is none {
      <p class="after muted">"Waiting for your verdict"</p>
    } else if @is_remarking {
      <RemarkForm entry={entry} on.close={@is_remarking = false}/>
    } else {
      if not entry.remark.is_blank() { <p class="remark">"“{entry.remark}”"</p> }
      <div class="after row">
        <button class="link" aria-label="Remark on {@label.code}" on.click={@is_remarking = true}>
          "Remark"
        </button>
        <button class="link end" aria-label="Take back {@label.code}" on.click={judge(none)}>
          "Take back"
        </button>
      </div>
    }
  </li>
}

table part_label(part: Part) -> Str {
  :shade  => "Shade"
  :fabric => "Fabric"
  :family => "Color family"
}

fn or_none(value: Str) -> Text {
  if value.is_empty() { "none" } else { value }
}

view Changes(differences: List<Difference>) {
  <div>
    <strong>"Corrected since your verdict"</strong>
    for it in differences {
      <p>"{part_label(it.part)}: was {or_none(it.was)}, now {or_none(it.now)}"</p>
    }
  </div>
}

view RemarkForm(entry: Entry, on.close) {
  var draft = Draft.of(entry.remark)

  <form
    edits={edit @draft}
    key={entry.cloth.id}
    on.submit={
      await Server.inspection.set_remark(entry.cloth.id, form)
      on.close()
    }
  >
    <div>
      <input
        aria-label="What you saw on {entry.cloth.label.code}"
        placeholder="Too red, too dull…"
        value={edit @draft}
        autofocus
      />
    </div>
    <drafts.Autosave name="remark {entry.cloth.id}"/>
    <footer>
      <button
        type="button"
        on.click={
          form.reset()
          on.close()
        }
      >
        "Cancel"
      </button>
      <button class="primary">"Save"</button>
    </footer>
  </form>
}
