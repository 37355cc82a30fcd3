// Puts each part of a description into plain words.
import ./character { Burst, Character, Groups, Pace }
import ./description { Description, Part }
import ./light { Light, Range }
import ./morse
import ./numbers { meters_text, miles_text, scaled_text, seconds_text }
import ./signal { FogSignal, Signal }
import ./words { capitalized, in_words, joined_by_and }

// `written` is none for something that the chart leaves out.
pub data Explanation { written: Text?, title: Text, detail: Text }

pub fn explain(description: Description) -> List<Explanation> {
  parts = description.parts
  explained = parts.map(part => explain_part(part, description))

  // "No period" is about the light, so it mustn't come after a horn's.
  own = parts.find_where(part => part.topic is :signal(_)) else parts.size
  explained[..own] + omissions(description) + explained[own..]
}

fn explain_part(part: Part, description: Description) -> Explanation {
  light = description.light
  (title, detail) = match part.topic {
    :count => (
      capitalized("{in_words(description.lamps.count)} lamps"),
      Text("They keep time together, and count as one light."),
    )
    :arrangement(arrangement) => (Text(arrangement.title), Text(arrangement.meaning))
    :character => explain_rhythm(light)
    :colors => explain_colors(light)
    :period => explain_period(light.rhythm.period)
    :meters | :feet => explain_height(light, part.topic == :feet)
    :range => explain_ranges(light)
    :remark(remark) => (Text(remark.title), Text(remark.meaning))
    :signal(signal) => explain_signal(signal)
  }

  Explanation { written: part.written, title, detail }
}

fn omissions(description: Description) -> List<Explanation> {
  light = description.light
  var missing = List<Explanation>()
  if not description.parts.any(part => part.topic == :colors) {
    missing.push(omitted("White", "A light with no color letter is white."))
  }

  if description.lamps.count > 1 and description.lamps.arrangement is none {
    missing.push(omitted("No arrangement", "So the lamps are drawn on a slant, which is made up."))
  }

  if light.rhythm.is_period_assumed {
    missing.push(
      omitted("No period", "{seconds_text(light.rhythm.period)} is assumed, to show the rhythm.")
    )
  }

  if light.height is none {
    missing.push(omitted("No height", "So its horizon can't be worked out."))
  }

  if light.ranges is none {
    missing.push(omitted("No range", "So there's no telling where it fades."))
  }

  missing
}

fn omitted(title: Str, detail: Str) -> Explanation { Explanation { written: none, title, detail } }

fn explain_rhythm(light: Light) -> (Text, Text) {
  if not light.is_alternating { return explain_character(light.character) }
  if light.character == :fixed { return ("Alternating", "It stays lit, and changes color.") }
  title = explain_character(light.character).0
  ("{title}, alternating", "It takes the next color each time it lights up.")
}

fn explain_character(character: Character) -> (Text, Text) {
  match character {
    :fixed => ("Fixed", "It shines steadily, and never flashes.")
    :isophase => ("Isophase", "Light and dark last equally long.")
    :flashing(groups) => (
      counted(groups, "flash", "flashes"),
      "{kind(groups, "flashing")}: it's dark for longer than it's lit.",
    )
    :long_flashing(groups) =>
      (counted(groups, "long flash", "long flashes"), "A long flash lasts two seconds or more.")
    :occulting(groups) => (
      counted(groups, "eclipse", "eclipses"),
      "{kind(groups, "occulting")}: it's lit, so count the darks.",
    )
    :fixed_and_flashing(groups) => (
      counted(groups, "brighter flash", "brighter flashes"),
      "Fixed and flashing: it stays dimly lit between.",
    )
    :quick(pace, burst) => explain_quick(pace, burst)
    :morse(letters) => ("Morse code {letters}", "It flashes {spelled(letters)}.")
  }
}

fn explain_quick(pace: Pace, burst: Burst) -> (Text, Text) {
  rate = "{pace.slowest} to {pace.fastest}\u{a0}flashes a minute"
  match burst {
    :continuous => ("{capitalized(pace.words)} flashing", "{rate}, without a pause.")
    :interrupted => ("Interrupted {pace.words}", "{rate}, then a pause. Their number is assumed.")
    :grouped(groups) =>
      (counted(groups, "{pace.words} flash", "{pace.words} flashes"), "At {rate}, then a pause.")
    :then_long_flash(count) => (
      "{capitalized(in_words(count))} {pace.words}, one long",
      "At {rate}, then one of two seconds or more.",
    )
  }
}

// Gives "Three flashes" or "Two, then one flash".
fn counted(groups: Groups, one: Str, several: Str) -> Text {
  noun = if groups.last() == 1 { one } else { several }
  capitalized("{groups.map(count => in_words(count)).join(", then ")} {noun}")
}

fn kind(groups: Groups, verb: Str) -> Text {
  if groups.size > 1 {
    "Composite group {verb}"
  } else if groups == [1] {
    capitalized(verb)
  } else {
    "Group {verb}"
  }
}

fn spelled(letters: Str) -> Text {
  codes = letters.bytes.map(symbol => morse.code_of(symbol))
  codes
    .map(code => code.bytes.map(sign => if sign == '-' { "long" } else { "short" }).join("-"))
    .join(", then ")
}

fn explain_colors(light: Light) -> (Text, Text) {
  title = capitalized(joined_by_and(light.colors.map(color => Text(color.name))))
  if light.is_alternating { return (title, "You see each in turn, from the same place.") }
  if light.colors.size == 1 { return (title, "It has just this color.") }
  (title, "Each has its own sector, so you see one at a time.")
}

fn explain_period(period: Int) -> (Text, Text) {
  title = if period == 1000 {
    "Every second"
  } else {
    "Every {scaled_text(period, 3)}\u{a0}seconds"
  }

  (title, "The period is one whole cycle, light and dark together.")
}

fn explain_height(light: Light, is_in_feet: Bool) -> (Text, Text) {
  height = light.height else panic("a description with a height has a light with one")
  detail = "The height of the lamp above high water, not of the tower."
  (
    if is_in_feet {
      "{meters_text(height)} up, given in feet"
    } else {
      "{meters_text(height)} above the sea"
    },
    detail,
  )
}

fn explain_ranges(light: Light) -> (Text, Text) {
  ranges = light.palette().filter_map(color => light.range_of(color).map(range => (color, range)))
  least = ranges.map(((_, range)) => range.least).min() else panic("a light has a color")
  most = ranges.map(((_, range)) => range.most).max() else least
  title = "Carries {range_text(Range { least, most })}"
  if least == most or ranges.size == 1 {
    return (title, "Nautical miles in clear weather, ignoring the horizon.")
  }

  each = ranges.map(((color, range)) => "{color.name} {range_text(range)}").join(", ")
  (title, "Nautical miles in clear weather: {each}.")
}

fn explain_signal(signal: Signal) -> (Text, Text) {
  match signal {
    :fog(fog) => (fog.sounder.title, "It isn't a light. It sounds{sounded(fog)} in fog.")
    :racon(letter, band) => {
      code = letter.map(symbol => " with {in_morse(symbol)}") else ""
      bands = band.map(given => " on the {given.words}") else ""
      ("Radar beacon", "It isn't a light. It answers your radar{code}{bands}.")
    }
    :ais => ("AIS beacon", "It isn't a light. It sends its name and position to your AIS display.")
  }
}

fn sounded(fog: FogSignal) -> Text {
  what: Text = match fog.sounding {
    some(:counted(1)) => " one {fog.sounder.sound}"
    some(:counted(count)) => " {in_words(count)} {fog.sounder.sound}s"
    some(:morse(letter)) => " {in_morse(letter)}"
    none => ""
  }

  what + (fog.period.map(ms => " {explain_period(ms).0.lower_ascii()}") else "")
}

fn in_morse(letter: Str) -> Text { "Morse {letter} ({spelled(letter)})" }

pub fn range_text(range: Range) -> Text {
  if range.least == range.most {
    miles_text(range.most)
  } else {
    "{scaled_text(range.least, 1)} to {miles_text(range.most)}"
  }
}
