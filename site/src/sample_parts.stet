// Small views that show a sample in the same way on every screen.
import ../../share/color { Hue }
import ../../share/verdict { Tally }

pub fn tally_text(tally: Tally) -> Text {
  "{tally.passed.with_noun("pass", "passes")}, {tally.failed.with_noun("fail", "fails")}"
}

pub view Swatch(hue: Hue) {
  <span class="swatch" role="img" aria-label={hue.label} style.background-color={hue.swatch}></span>
}

pub view SampleLink(id: Str, code: Str, hue: Hue) {
  <a class="sample-name" href="/samples/{id}"><Swatch hue={hue}/>{code}</a>
}

pub view Outcome(tally: Tally) {
  <span
    class="badge outcome"
    class.passed={tally.majority() == :passed}
    class.failed={tally.majority() == :failed}
  >
    {tally.outcome()}
  </span>
}
