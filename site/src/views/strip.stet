// One period of a light, drawn to scale from left to right.
import ../rules/color { Color }
import ../rules/light { Light }
import ../rules/rhythm { Rhythm }

pub fn percent_of_period(ms: Int, rhythm: Rhythm) -> F64 {
  (100.0 * F64(ms) / F64(rhythm.period)).round_to(2)
}

// `color` is for a light that doesn't alternate.
pub view Strip(light: Light, color: Color) {
  <span class="strip" class.from-list={light.rhythm.source == :listed} aria-hidden="true">
    for index, interval in light.rhythm.intervals key index {
      <span
        class="interval is-{interval.lamp.name}"
        style.width="{percent_of_period(interval.ms, light.rhythm)}%"
        style.color={
          if light.is_alternating { light.colors[interval.turn].paint } else { color.paint }
        }
      ></span>
    }
  </span>
}
