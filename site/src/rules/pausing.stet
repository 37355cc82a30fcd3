// Which lights start paused.
import ./rhythm { Rhythm }

// Whether four flashes ever start in less than a second, which can harm someone who's sensitive to
// flashing. They may be in one period, or run on over several.
pub fn flashes_too_fast(rhythm: Rhythm) -> Bool {
  starts = flash_starts(rhythm)
  for index, start in starts {
    fourth = index + 3
    fourth_start = starts[fourth % starts.size] + fourth / starts.size * rhythm.period
    if fourth_start - start < 1000 { return true }
  }

  false
}

// A flash starts when the lamp brightens, and not when it stays lit and changes color.
fn flash_starts(rhythm: Rhythm) -> List<Int> {
  var starts = List<Int>()
  for index, interval in rhythm.intervals {
    before = rhythm.intervals[(index - 1).floor_mod(rhythm.intervals.size)]
    if interval.lamp == :bright and before.lamp != :bright { starts.push(rhythm.start_of(index)) }
  }

  starts
}
