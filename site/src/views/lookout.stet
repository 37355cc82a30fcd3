// What the trainee sees from the ship, and the controls that place her.
import widgets/toasts
import ../rules/helm { read_bearing, read_figure, tenths_of }
import ../rules/numbers { miles_text, scaled_text }
import ../rules/verdict { verdict }
import ../state
import ../voyage
import ./night { Night }

fn stand_off(tenths: Int) {
  voyage.set_distance(tenths)
  if tenths > voyage.radius {
    toasts.show(
      "The chart ends at {miles_text(voyage.radius)}, so the ship stops there.",
      kind: :warning,
      duration: 10s,
    )
  }
}

pub view Lookout() {
  live said = verdict(state.light, state.sectors, voyage.ship)
  live tint = if voyage.sight is :seen(colors) { colors[0].paint } else { "#a9b8cf" }

  <section class="panel lookout" aria-label="From the ship">
    <Night/>
    <div class="verdict">
      <h2 id="verdict" aria-live="polite" style.color={@tint}>{@said.headline}</h2>
      <p id="direction">{@said.direction}</p>
      <p id="distance">{@said.distance}</p>
      if state.sectors.need_mending() {
        <button id="left-out" class="link" on.click={Window.scroll_to("sectors")}>
          "This leaves out {state.sectors.to_mend.size.with_noun("sector that needs", "sectors that need")} mending."
        </button>
      }
      if not state.made_up.is_empty() {
        <button id="made-up" class="link" on.click={Window.scroll_to("sectors")}>
          "{state.made_up.size.with_noun("sector is", "sectors are")} made up, and not from your chart."
        </button>
      }
    </div>
    <div class="helm">
      <Dial
        label="Bearing to the light"
        unit="°"
        tenths={voyage.ship.bearing_to_light}
        low={0.0}
        high={359.0}
        step={1.0}
        forms="045, 347.5 or 347°30′"
        read={read_bearing}
        on.set={voyage.set_bearing(value)}
      />
      <Dial
        label="Distance off"
        unit="M"
        tenths={voyage.ship.distance}
        low={0.1}
        high={F64(voyage.radius) / 10.0}
        step={0.1}
        forms="2.5 or 2,5"
        read={read_figure}
        on.set={stand_off(value)}
      />
      <Dial
        label="Height of eye"
        unit="m"
        tenths={voyage.ship.eye / 10}
        low={1.0}
        high={50.0}
        step={0.5}
        forms="4.5 or 4,5"
        read={read_figure}
        on.set={voyage.set_eye(value * 10)}
      />
    </div>
  </section>
}

// A slider, with a field for an exact figure. Its value goes in and comes out as whole tenths.
// `forms` has examples of what `read` takes.
view Dial(
  label: Str,
  unit: Str,
  tenths: Int,
  low: F64,
  high: F64,
  step: F64,
  forms: Str,
  read: fn(Str) -> Int?,
  on.set: Int,
) {
  fn enter(text: Str) {
    if read(text) is some(figure) {
      on.set(figure)
    } else {
      toasts.show("{label}: write it as in {forms}.", kind: :warning, duration: 10s)
    }
  }

  <div class="dial">
    <label>
      <span>{label}</span>
      <input
        inputmode="decimal"
        autocomplete="off"
        aria-label={label}
        value={scaled_text(tenths, 1)}
        on.change={enter(value)}
      />
      <span class="unit">{unit}</span>
    </label>
    <input
      type="range"
      aria-label="{label}, slider"
      min={low}
      max={high}
      step={step}
      value={F64(tenths) / 10.0}
      on.input={on.set(tenths_of(value))}
    />
  </div>
}
