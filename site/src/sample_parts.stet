// Small views that show a sample in the same way on every screen.
import ../../share/color { Hue }

pub view Swatch(hue: Hue) {
  <span class="swatch" role="img" aria-label={hue.label} style.background-color={hue.swatch}></span>
}
