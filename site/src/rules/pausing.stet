// Which lights start paused, and what a paused light shows.
import ./color { Color }
import ./definition { in_turn }
import ./light { Light }
import ./rhythm { Rhythm }
import ./sight { Sight }

// A rhythm, and the moments of its period at which a flash starts.
pub type Blinking { rhythm: Rhythm, flash_starts: List<Int> }

// A flash starts when the lamp brightens, or goes straight from one color to another. That holds
// wherever the ship is, so moving her never starts or stops the lights.
pub fn Blinking.new(rhythm: Rhythm, colors: [Color]) -> Blinking {
  var flash_starts = List<Int>()
  for index, interval in rhythm.intervals {
    before = rhythm.intervals[(index - 1).floor_mod(rhythm.intervals.size)]
    is_change = before.lamp != :bright or colors[before.turn] != colors[interval.turn]
    if interval.lamp == :bright and is_change { flash_starts.push(rhythm.start_of(index)) }
  }

  Blinking { rhythm, flash_starts }
}

// Whether four flashes could start in less than a second, which can harm someone who's sensitive to
// flashing. Lights drift in and out of step, so each is counted at its busiest.
pub fn flashes_too_fast(lights: [Blinking]) -> Bool { lights.sum(most_in_a_second) >= 4 }

// The most flashes that start in less than a second. They may be in one period, or run on over
// several.
fn most_in_a_second(light: Blinking) -> Int {
  starts = light.flash_starts
  var most = 0
  for index, start in starts {
    var next = index
    while starts[next % starts.size] + next / starts.size * light.rhythm.period < start + 1000 {
      next += 1
    }

    most = max(most, next - index)
  }

  most
}

// The interval to hold, so that there's something to look at. It's the first light of the period
// whose color she sees, or else the first of all.
pub fn held_interval(light: Light, sight: Sight) -> Int {
  claim 0 <= result < light.rhythm.intervals.size
  claim light.rhythm.intervals[result].lamp == :bright

  // She's never told that she sees an alternating light while it's held in a color that she can't.
  claim if light.is_alternating and any color in light.colors { sight.shows(color) } {
    sight.shows(light.colors[light.rhythm.intervals[result].turn])
  }

  intervals = light.rhythm.intervals
  prove every turn in 0..light.colors.size {
    if light.is_alternating {
      any it in intervals { it.turn == turn and it.lamp == :bright }
    }
  } by {
    is_lit_in_its_turn(light, turn)
  }

  first_seen = intervals.find_where(
    it => it.lamp == :bright and sight is :seen(colors) and colors.has(light.colors[it.turn])
  )
  first_seen
    else (intervals.find_where(it => it.lamp == :bright) else panic("every light is lit at times"))
}

// Every character opens with a light, or with an eclipse and then a light.
proof fn is_lit_in_its_turn(light: Light, turn: Int) {
  require light.is_alternating and 0 <= turn < light.colors.size
  claim any it in light.rhythm.intervals { it.turn == turn and it.lamp == :bright }

  spec cycle = in_turn(light.rhythm.intervals, turn)
  prove cycle[if light.character is :occulting(_) { 1 } else { 0 }].lamp == :bright
}
