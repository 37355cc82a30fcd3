// The clock that blinks the light.
import ./state

// Someone who has asked their device for less motion starts the blinking themselves.
pub var is_playing = not Window.matches_media("(prefers-reduced-motion: reduce)")

var elapsed = 0

live rhythm = state.light.rhythm

// While it's paused, the clock is held at the first light, so that there's something to look at.
live first_light = @rhythm.start_of(@rhythm.intervals.find_where(it => it.lamp == :bright) else 0)

// How far the light is through its period, in milliseconds.
pub live moment = if @is_playing { @elapsed % @rhythm.period } else { @first_light }
pub live interval = @rhythm.intervals[@rhythm.index_at(@moment)]

// The color whose turn it is, which only changes if the light alternates.
pub live turn = @interval.turn
pub live turn_color = state.light.colors[@turn]

task keep_time {
  run while @is_playing
  restart on @rhythm

  @elapsed = 0

  // The time is measured from the start, so a slow frame can't stretch the period.
  start = await Window.next_frame()
  loop {
    now = await Window.next_frame()
    @elapsed = (now - start).to_int_clamped(0)
  }
}

pub fn toggle() { @is_playing = not @is_playing }
