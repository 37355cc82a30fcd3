// The clock that blinks the light.
import ./rules/pausing { flashes_too_fast, held_interval }
import ./rules/rhythm { Rhythm }
import ./state
import ./voyage

// Someone who has asked their device for less motion starts the blinking themselves.
var is_paused = Window.matches_media("(prefers-reduced-motion: reduce)")

// The rhythm that she pressed Play for. One that's too fast blinks only while it's this one.
var asked_for: Rhythm? = none

var elapsed = 0

live rhythm = state.light.rhythm
pub live is_too_fast = flashes_too_fast(@rhythm)
pub live is_playing = not @is_paused and (not @is_too_fast or @asked_for == @rhythm)

live held_moment = @rhythm.start_of(held_interval(state.light, voyage.sight))

// How far the light is through its period, in milliseconds.
pub live moment = if @is_playing { @elapsed % @rhythm.period } else { @held_moment }
pub live interval = @rhythm.intervals[@rhythm.index_at(@moment)]

// The color whose turn it is, which only changes if the light alternates.
pub live turn = @interval.turn
pub live turn_color = state.light.colors[@turn]

task keep_time {
  run while @is_playing
  restart on @rhythm

  @elapsed = 0

  // The time is measured from the start, so a slow frame can't stretch the period.
  start = await Window.next_frame()
  loop {
    now = await Window.next_frame()
    @elapsed = (now - start).to_int_clamped(0)
  }
}

// A fast rhythm that she has left has to be asked for again if it comes back.
task forget_request {
  restart on @rhythm

  @asked_for = none
}

pub fn toggle() {
  @is_paused = @is_playing
  @asked_for = @rhythm
}
