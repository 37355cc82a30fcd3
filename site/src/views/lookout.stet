// What the trainee sees from the ship, and the controls that place her.
import widgets/toasts
import ../rules/examples { made_up }
import ../rules/helm { read_bearing, read_figure, tenths_of }
import ../rules/numbers { miles_text, scaled_text }
import ../rules/station { ShownLight }
import ../rules/verdict { verdict }
import ../state
import ../voyage
import ./light_name { LightName }
import ./night { Night }

fn stand_off(tenths: Int) {
  voyage.set_distance(tenths)
  if tenths > voyage.radius {
    toasts.show(
      "The chart ends at {miles_text(voyage.radius)}, so the ship stops there.",
      kind: :warning,
      duration: 10s,
    )
  }
}

pub view Lookout() {
  <section class="panel lookout" aria-label="From the ship">
    <Night/>
    for shown in state.lights { <Answer shown={shown}/> }
    <div class="helm">
      <Dial
        label="Bearing to the light"
        unit="°"
        tenths={voyage.ship.bearing_to_light}
        low={0.0}
        high={359.0}
        step={1.0}
        forms="045, 347.5 or 347°30′"
        read={read_bearing}
        on.set={voyage.set_bearing(value)}
      />
      <Dial
        label="Distance off"
        unit="M"
        tenths={voyage.ship.distance}
        low={0.1}
        high={F64(voyage.radius) / 10.0}
        step={0.1}
        forms="2.5 or 2,5"
        read={read_figure}
        on.set={stand_off(value)}
      />
      <Dial
        label="Height of eye"
        unit="m"
        tenths={voyage.ship.eye / 10}
        low={1.0}
        high={50.0}
        step={0.5}
        forms="4.5 or 4,5"
        read={read_figure}
        on.set={voyage.set_eye(value * 10)}
      />
    </div>
  </section>
}

view Answer(shown: ShownLight) {
  live said = verdict(shown.light(), shown.sectors(), voyage.ship)
  live tint = if shown.sight(voyage.ship) is :seen(colors) { colors[0].paint } else { "#a9b8cf" }
  live to_mend = shown.sectors().to_mend.size
  live invented = made_up(shown.rows).size

  fn go_to_sectors() {
    Window.scroll_to(if state.has_several { "sectors-{shown.number}" } else { "sectors" })
  }

  <div class="verdict light-{shown.number}" class.one-of-several={state.has_several}>
    <div aria-live="polite" aria-atomic="true">
      <LightName shown={shown}/>
      <h2 class="headline" style.color={@tint}>{@said.headline}</h2>
    </div>
    <p class="direction">{@said.direction}</p>
    <p class="distance">{@said.distance}</p>
    if @to_mend > 0 {
      <button class="link left-out" on.click={go_to_sectors()}>
        "This leaves out {@to_mend.with_noun("sector that needs", "sectors that need")} mending."
      </button>
    }
    if @invented > 0 {
      <button class="link made-up" on.click={go_to_sectors()}>
        "{@invented.with_noun("sector is", "sectors are")} made up, and not from your chart."
      </button>
    }
  </div>
}

// A slider, with a field for an exact figure. Its value goes in and comes out as whole tenths.
// `forms` has examples of what `read` takes.
view Dial(
  label: Str,
  unit: Str,
  tenths: Int,
  low: F64,
  high: F64,
  step: F64,
  forms: Str,
  read: fn(Str) -> Int?,
  on.set: Int,
) {
  fn enter(text: Str) {
    if read(text) is some(figure) {
      on.set(figure)
    } else {
      toasts.show("{label}: write it as in {forms}.", kind: :warning, duration: 10s)
    }
  }

  <div class="dial">
    <label>
      <span>{label}</span>
      <input
        inputmode="decimal"
        autocomplete="off"
        aria-label={label}
        value={scaled_text(tenths, 1)}
        on.change={enter(value)}
      />
      <span class="unit">{unit}</span>
    </label>
    <input
      type="range"
      aria-label="{label}, slider"
      min={low}
      max={high}
      step={step}
      value={F64(tenths) / 10.0}
      on.input={on.set(tenths_of(value))}
    />
  </div>
}
