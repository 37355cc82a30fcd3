// One period of the light, laid out from left to right.
import icons { Icon }
import ../playback
import ../rules/timing { assumption_text, sequence_text, totals_text }
import ../state
import ../voyage
import ./strip { Strip, percent_of_period }

live rhythm = state.light.rhythm

// A sector light is shown in the color that shines toward the ship, or else in its first.
live color = state.sectors.at(voyage.ship.bearing_to_light)?.color else state.light.colors[0]

pub view Timeline() {
  <section class="panel timeline" aria-label="Rhythm">
    <header>
      <h2>"Rhythm"</h2>
      if assumption_text(@rhythm) is some(assumption) {
        <span class="badge warning" id="assumed">{assumption}</span>
      }
      if not state.light.is_steady() {
        <button class="ghost small end" on.click={playback.toggle()}>
          if playback.is_playing {
            <Icon name={icons.pause}/>"Pause"
          } else {
            <Icon name={icons.play}/>"Play"
          }
        </button>
      }
    </header>
    <p id="why-paused" role="status">
      if playback.is_too_fast and not playback.is_playing {
        "It starts paused, since it flashes more than three times a second. "
        "That can harm someone who's sensitive to flashing."
      }
    </p>
    <div class="period">
      <Strip light={state.light} color={@color}/>
      if not state.light.is_steady() { <Playhead/> }
    </div>
    if state.light.is_steady() {
      <p id="sequence">"A fixed light is lit all the time, so it has no period."</p>
    } else {
      <p>
        <span id="sequence" class="figures">{sequence_text(@rhythm)}</span>
        <small id="totals">{totals_text(@rhythm)}</small>
      </p>
    }
  </section>
}

// This is a view of its own because it's the only thing that changes at every frame.
view Playhead() {
  <span class="playhead" style.left="{percent_of_period(playback.moment, @rhythm)}%"></span>
}
