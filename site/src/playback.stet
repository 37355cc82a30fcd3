// The clock that blinks the lights.
import ./rules/pausing { Blinking, flashes_too_fast, held_interval }
import ./rules/rhythm { Interval }
import ./rules/station { ShownLight }
import ./state
import ./voyage

// Someone who has asked their device for less motion starts the blinking themselves.
var is_paused = Window.matches_media("(prefers-reduced-motion: reduce)")

// The rhythms that she pressed Play for. If they're too fast, they blink only while they're these.
var asked_for: List<Blinking> = []

// The lights share one clock, and each keeps its own period by it.
var elapsed = 0

live rhythms = state.lights.map(shown => shown.light().rhythm)

live blinking = state.lights.map(shown => Blinking(shown.light().rhythm, shown.light().colors))

pub live is_too_fast = flashes_too_fast(@blinking)
pub live is_playing = not @is_paused and (not @is_too_fast or @asked_for == @blinking)

// How far a light is through its period, in milliseconds. This changes at every frame, so a view
// keeps what it needs of it in a live value.
pub fn moment_of(shown: ShownLight) -> Int {
  rhythm = shown.light().rhythm
  if @is_playing { return @elapsed % rhythm.period }
  rhythm.start_of(held_interval(shown.light(), shown.sight(voyage.ship)))
}

pub fn interval_of(shown: ShownLight) -> Interval {
  rhythm = shown.light().rhythm
  rhythm.intervals[rhythm.index_at(moment_of(shown))]
}

// A new rhythm starts from its beginning. But with several lights the clock ignores typed lengths,
// since starting over for one light's would break into the others' rhythms.
live clocked = if state.has_several { state.entry.map(it => it.light.rhythm) } else { @rhythms }

task keep_time {
  run while @is_playing
  restart on @clocked

  @elapsed = 0

  // The time is measured from the start, so a slow frame can't stretch the period.
  start = await Window.next_frame()
  loop {
    now = await Window.next_frame()
    @elapsed = (now - start).to_int_clamped(0)
  }
}

// A fast rhythm that she has left has to be asked for again if it comes back.
task forget_request {
  restart on @blinking

  @asked_for = []
}

pub fn toggle() {
  @is_paused = @is_playing
  @asked_for = @blinking
}
