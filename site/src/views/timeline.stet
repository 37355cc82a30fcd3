// One period of each light, laid out from left to right.
import icons { Icon }
import ../playback
import ../rules/station { ShownLight }
import ../rules/timing { sequence_text, source_text, totals_text }
import ../state
import ../voyage
import ./lengths_field { LengthsField }
import ./light_name { LightName }
import ./strip { Strip, percent_of_period }

pub view Timeline() {
  <section class="panel timeline" aria-label="Rhythm">
    <header>
      <h2>"Rhythm"</h2>
      if state.lights is [only] { <SourceLabel shown={only}/> }
      if not state.lights.all(shown => shown.light().is_steady()) {
        <button class="ghost small end" on.click={playback.toggle()}>
          if playback.is_playing {
            <Icon name={icons.pause}/>"Pause"
          } else {
            <Icon name={icons.play}/>"Play"
          }
        </button>
      }
    </header>
    <p id="why-paused" role="status">
      if playback.is_too_fast and not playback.is_playing {
        if state.has_several {
          "They start paused, since together they can flash more than three times a second. "
        } else {
          "It starts paused, since it flashes more than three times a second. "
        }
        "That can harm someone who's sensitive to flashing."
      }
    </p>
    for shown in state.lights { <Period shown={shown}/> }
  </section>
}

view SourceLabel(shown: ShownLight) {
  rhythm = shown.light().rhythm
  label = source_text(rhythm) else return

  <span
    class={if rhythm.source == :listed { "badge success listed" } else { "badge warning assumed" }}
  >
    {label}
  </span>
}

view Period(shown: ShownLight) {
  light = shown.light()

  // A sector light is shown in the color that shines toward the ship, or else in its first.
  color = shown.sectors().at(voyage.ship.bearing_to_light)?.color else light.colors[0]

  <div class="light-{shown.number}" class.one-of-several={state.has_several}>
    if state.has_several {
      <header><LightName shown={shown}/><SourceLabel shown={shown}/></header>
    }
    <div class="period">
      <Strip light={light} color={color}/>
      if not light.is_steady() { <Playhead shown={shown}/> }
    </div>
    if light.is_steady() {
      <p class="sequence">"A fixed light is lit all the time, so it has no period."</p>
    } else {
      <p>
        <span class="sequence figures">{sequence_text(light.rhythm)}</span>
        <small class="totals">{totals_text(light.rhythm)}</small>
      </p>
    }
    if light.takes_lengths() { <LengthsField shown={shown}/> }
  </div>
}

// This is a view of its own because it's the only thing that changes at every frame.
view Playhead(shown: ShownLight) {
  percent = percent_of_period(playback.moment_of(shown), shown.light().rhythm)

  <span class="playhead" style.left="{percent}%"></span>
}
