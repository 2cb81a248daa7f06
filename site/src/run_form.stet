// What the forms for samples and for lots share. Each stays open for a run, and someone may begin
// the next entry while the last one saves.
//
// They clear themselves in different ways. A lot keeps nothing for the next, so its form is reset.
// A sample keeps its shade, fabric and family, and an early key would stop a reset from putting
// those back. So its form empties only the code and the reading.
import editing { Draft }
import ../../share/color { Hue, Reading }
import ../../share/sample { Code }
import ./layout { Field }

// Call this before a save's wait, so that keys which are pressed during it reach their own fields.
pub fn return_to_code() { Window.focus("code") }

pub view CodeAndReadingFields(
  code_label: Str,
  edit code: Draft<Code>,
  edit reading: Draft<Reading>,
) {
  <Field label={code_label} id="code" value={edit @code} required autocomplete="off" autofocus/>
  <Field
    label="Reading (ΔE)"
    value={edit @reading}
    inputmode="decimal"
    required
    autocomplete="off"
    data-never-store=""
  />
}

pub view HueField(edit chosen: Draft<Hue>) {
  <fieldset class="hues">
    <legend>"Color family: {@chosen.value()?.label else "choose one"}"</legend>
    for hue in Hue.all {
      <label>
        <input
          type="radio"
          value={hue.name}
          checked={edit @chosen}
          style.background-color={hue.swatch}
        />
        {hue.label}
      </label>
    }
  </fieldset>
}
