// Writes a rhythm out in figures.
import ./numbers { scaled_text, seconds_text }
import ./rhythm { Rhythm, time_in }

// Gives "0.5 + (4.5) = 5 s". The dark intervals are in brackets, as in a list of lights.
pub fn sequence_text(rhythm: Rhythm) -> Text {
  "{lengths_text(rhythm)} = {seconds_text(rhythm.period)}"
}

pub fn lengths_text(rhythm: Rhythm) -> Text {
  terms = rhythm.intervals.map(interval => {
    seconds = scaled_text(interval.ms, 3)
    match interval.lamp {
      :bright => seconds
      :dim => "{seconds} dim"
      :dark => "({seconds})"
    }
  })

  terms.join(" + ")
}

pub fn totals_text(rhythm: Rhythm) -> Text {
  dark = time_in(rhythm.intervals, :dark)
  if dark == 0 { return "It's never dark." }
  lit = time_in(rhythm.intervals, :bright) + time_in(rhythm.intervals, :dim)
  "That's {seconds_text(lit)} of light and {seconds_text(dark)} of dark, which is in brackets."
}

pub fn source_text(rhythm: Rhythm) -> Text? {
  claim (result is not none) == (rhythm.source != :charted or rhythm.is_period_assumed)
  claim (result == "Lengths from your list") == (rhythm.source == :listed)
  claim if result is some(label) and rhythm.source != :listed {
    label.ends_with("lengths assumed") and label.starts_with("Period") == rhythm.is_period_assumed
  }

  if rhythm.source == :listed { return "Lengths from your list" }
  if rhythm.is_period_assumed { return "Period and flash lengths assumed" }
  if rhythm.source == :assumed { "Flash lengths assumed" } else { none }
}

expect sequence_text(Rhythm(:fixed_and_flashing([1]), 5000)) == "0.5 + 4.5 dim = 5\u{a0}s"
expect totals_text(Rhythm(:fixed_and_flashing([1]), 5000)) == "It's never dark."
