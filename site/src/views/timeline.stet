// One period of the light, laid out from left to right.
import icons { Icon }
import ../playback
import ../rules/color { Color }
import ../rules/rhythm { Interval }
import ../rules/timing { assumption_text, sequence_text, totals_text }
import ../state
import ../voyage

live rhythm = state.light.rhythm

fn percent(ms: Int) -> F64 { (100.0 * F64(ms) / F64(@rhythm.period)).round_to(2) }

// A sector light is shown in the color that shines toward the ship, or else in its first.
fn color_of(interval: Interval) -> Color {
  if state.light.is_alternating { return state.light.colors[interval.turn] }
  @sector_color else state.light.colors[0]
}

live sector_color = state.sectors.at(voyage.ship.bearing_to_light)?.color

pub view Timeline() {
  <section class="panel timeline" aria-label="Rhythm">
    <header>
      <h2>"Rhythm"</h2>
      if assumption_text(@rhythm) is some(assumption) {
        <span class="badge warning" id="assumed">{assumption}</span>
      }
      if not state.light.is_steady() {
        <button class="ghost small end" on.click={playback.toggle()}>
          if playback.is_playing {
            <Icon name={icons.pause}/>"Pause"
          } else {
            <Icon name={icons.play}/>"Play"
          }
        </button>
      }
    </header>
    <div class="strip" aria-hidden="true">
      for index, interval in @rhythm.intervals key index {
        <span
          class="interval is-{interval.lamp.name}"
          style.width="{percent(interval.ms)}%"
          style.color={color_of(interval).paint}
        ></span>
      }
      if not state.light.is_steady() { <Playhead/> }
    </div>
    if state.light.is_steady() {
      <p id="sequence">"A fixed light is lit all the time, so it has no period."</p>
    } else {
      <p>
        <span id="sequence" class="figures">{sequence_text(@rhythm)}</span>
        <small id="totals">{totals_text(@rhythm)}</small>
      </p>
    }
  </section>
}

// This is a view of its own because it's the only thing that changes at every frame.
view Playhead() {
  <span class="playhead" style.left="{percent(playback.moment)}%"></span>
}
