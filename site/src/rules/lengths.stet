// Gives a light the lengths that were typed for it, or says why they can't be used.
import ./flaw { Flaw, fits }
import ./light { Light }
import ./numbers { seconds_text }
import ./read_lengths { read_lengths }
import ./scanner { Unreadable }

// `light` is the one to show.
pub data LengthsOutcome { light: Light, refusal: Text? = none }

pub fn apply_lengths(light: Light, typed: Str) -> LengthsOutcome {
  claim result.light.is_charted_like(light)

  // Her lengths are never passed over without a reason, and never partly used.
  spec is_offered = light.takes_lengths() and not typed.is_blank()
  claim if is_offered and result.refusal is none {
    result.light.rhythm.source == :listed and result.light.rhythm.intervals == read_lengths(typed)
  } else {
    identical(result.light, light)
  }

  // She's given a reason just when they can't be read, or don't fit the light.
  claim (result.refusal is none)
    == (not is_offered
      or (read_lengths(typed) returns lengths
        and fits(lengths, light.character, light.rhythm.period)))

  if typed.is_blank() or not light.takes_lengths() { return LengthsOutcome { light } }
  applied = light.with_lengths(read_lengths(typed)) catch problem {
    refusal = match problem {
      Unreadable(unreadable) => unreadable.message
      Flaw(flaw) => flaw_message(flaw, light)
    }

    return LengthsOutcome { light, refusal }
  }

  LengthsOutcome { light: applied }
}

fn flaw_message(flaw: Flaw, light: Light) -> Text {
  is_occulting = light.character is :occulting(_)
  gap = if is_occulting { "light" } else { "dark" }
  match flaw {
    :wrong_count(given, wanted) => "There are too {if given < wanted { "few" } else { "many" }} lengths. This light has {wanted}, and you've typed {given}."
    :wrong_lamp(index, :dark) => "Length {index + 1} has to be a dark one, in brackets."
    :wrong_lamp(index, _) =>
      "Length {index + 1} is dark, but has to be a light one, with no brackets."
    :zero_length => "A length can't be zero."
    :wrong_total(ms) =>
      "They add up to {seconds_text(ms)}, but the period is {seconds_text(light.rhythm.period)}."
    :flash_too_long => "A flash (Fl) lasts less than two seconds. Is this a long flash (LFl)?"
    :long_flash_too_short => "A long flash (LFl) lasts two seconds or more."
    :marks_outlast_gaps if is_occulting => "An occulting light is lit for longer than it's dark."
    :marks_outlast_gaps => "A flashing light is dark for longer than it's lit."
    :pause_too_short =>
      "The {gap} after each group has to be longer than every {gap} within a group."
  }
}
