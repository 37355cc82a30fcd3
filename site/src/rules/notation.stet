// Reads a whole description, such as "Fl(3) WRG 15s 21m 15-11M".
import ./character { Character }
import ./color { Color }
import ./lamps { Arrangement, LampCount, Lamps, most_lamps }
import ./light { Colors, Light, Mismatch, Ranges, distinct }
import ./numbers { seconds_text }
import ./reach { Height }
import ./read_character { read_character }
import ./read_measure { read_measure }
import ./read_signal { read_signal }
import ./read_signal_name { is_signal_next }
import ./rhythm { Misfit, Period, longest_period }
import ./scanner { Scanner, Unreadable, digits, quoted_number }
import ./signal { Signal }

pub table Remark | written: Str | title: Str        | meaning: Str {
  aero           | "Aero"       | "Aeronautical"    | "It's meant for aircraft, and may change without notice to ships."
  directional    | "Dir"        | "Direction light" | "It shows over a narrow arc, to mark a line to follow."
  leading        | "Ldg"        | "Leading light"   | "Keep it in line with another light, and you're on the track that they mark."
  synchronized   | "(sync)"     | "Synchronized"    | "It keeps time with other lights nearby."
  occasional     | "(occas)"    | "Occasional"      | "It's lit only when it's needed."
  private        | "(priv)"     | "Private"         | "It isn't kept by the lighthouse authority."
  unwatched      | "(U)"        | "Unwatched"       | "Nobody is on hand if it goes out."
}

pub type Topic =
  | count
  | character
  | arrangement(Arrangement)
  | colors
  | period
  | meters
  | feet
  | range
  | remark(Remark)
  | signal(Signal)

// One piece of a description, as it was written.
pub data Part { topic: Topic, written: Text }

// `written` is the light's own text, without the signals that follow it.
pub data Description { written: Text, light: Light, lamps: Lamps, parts: List<Part> }

// What has been read so far.
type Draft {
  written: Text = "",
  count: LampCount = 1,
  arrangement: Arrangement? = none,
  character: Character = :fixed,
  is_alternating: Bool = false,
  colors: List<Color> = [],
  period: Period? = none,
  height: Height? = none,
  ranges: Ranges? = none,
  parts: List<Part> = [],
}

pub fn read_description(text: Str) -> Description fails Unreadable {
  if quoted_number(text) is some(name) {
    fail Unreadable {
      message: "“{name}” is a mark's name, and no part of its light. Leave it out.",
    }
  }

  var scanner = Scanner(text), draft = Draft {}
  loop {
    scanner.skip_separators()
    if scanner.peek() is none { return draft.finish() }
    start = scanner.at
    topic = draft.read_part(edit scanner) else fail draft.unknown(scanner.word_at(start))
    draft.parts.push(Part { topic, written: scanner.since(start) })
    if not draft.has_signal() { draft.written = scanner.since(0) }
  }
}

const how_to_start = "A description starts with its rhythm: F, Fl, LFl, Oc, Iso, Q, VQ, Mo or Al."

const no_light = "There's no light here for the signal to follow. A fog signal, a racon or AIS goes after a light, as in Fl 5s Horn(1)30s."

const late_colors = "Colors come straight after the rhythm, as in Fl R 5s. If these are a buoy's paint, leave them out."

fn Draft.unknown(self, word: Str) -> Unreadable {
  hint = if @has_signal() {
    "A light's own parts go before its signals, which are written as in Horn(2)60s, Horn Mo(U)30s or Racon(T)(3cm)."
  } else if @has_character() {
    "After the rhythm come the colors, period, height and range."
  } else {
    how_to_start
  }

  Unreadable { message: "“{word}” isn't understood here. {hint}" }
}

// What was just read may be only the first letters of some other word, as the S of "St" is. Then
// that word is the mistake, and not the problem that was found with those letters.
fn Draft.blame(self, problem: Unreadable, scanner: Scanner) -> Unreadable {
  var ahead = copy scanner
  while ahead.is_inside_word(ahead.at) {
    if is_signal_next(ahead) or Remark.all.any(remark => ahead.accept(remark.written)) { break }
    if read_color(edit ahead) is none { return @unknown(scanner.word_at(scanner.at)) }
  }

  problem
}

fn Draft.has_character(self) -> Bool { @parts.any(part => part.topic == :character) }

fn Draft.has_figures(self) -> Bool {
  @parts.any(part => part.topic is :period | :meters | :feet | :range)
}

fn Draft.has_signal(self) -> Bool { @parts.any(part => part.topic is :signal(_)) }

fn Draft.read_part(edit self, edit scanner: Scanner) -> Topic? {
  for remark in Remark.all {
    // After a signal, these two could be its Morse letter, or say when it sounds.
    if @has_signal() and remark is :unwatched | :occasional { continue }
    if scanner.accept(remark.written) { return :remark(remark) }
  }

  if read_signal(edit scanner) is some(signal) {
    if not @has_character() { fail @blame(Unreadable { message: no_light }, scanner) }
    return :signal(signal)
  }

  for arrangement in Arrangement.all {
    if scanner.accept(arrangement.written) { return @arrange(arrangement) }
  }

  if @has_figures() and not read_colors(edit scanner).is_empty() {
    fail @blame(Unreadable { message: late_colors }, scanner)
  }

  // The light's own figures end where its signals begin.
  if @has_signal() { return none }
  if scanner.peek() is some('0'..='9') {
    if not @has_character() { return @read_count(edit scanner) }
    return @read_figures(edit scanner) catch problem { fail @blame(problem, scanner) }
  }

  if not @has_character() { return @read_rhythm(edit scanner) }
  if not @colors.is_empty() { return none }
  @colors = read_colors(edit scanner)
  if @colors.is_empty() { none } else { :colors }
}

fn Draft.read_count(edit self, edit scanner: Scanner) -> Topic? {
  if @count > 1 { return none }
  number = scanner.take_run(digits).parse_digits(10) else 0

  // Figures that lead to no rhythm or remark, as in "15s Fl", weren't meant as a count.
  var ahead = copy scanner, rest = Draft { count: most_lamps }
  ahead.skip_separators()
  if rest.read_part(edit ahead) is none { return none }
  if not (2 <= number <= most_lamps) {
    fail Unreadable { message: "A count of lamps is from 2 to {most_lamps}, as in 2F.R(vert)." }
  }

  @count = number
  :count
}

fn Draft.arrange(edit self, arrangement: Arrangement) -> Topic {
  if not @has_character() {
    fail Unreadable { message: "{arrangement.written} goes after the rhythm, as in 2F.R(vert)." }
  }

  if @arrangement is not none {
    fail Unreadable { message: "There are two arrangements here." }
  }

  @arrangement = arrangement
  :arrangement(arrangement)
}

fn Draft.read_rhythm(edit self, edit scanner: Scanner) -> Topic? {
  @is_alternating = scanner.accept("Alt.") or scanner.accept("Al.")
  character = read_character(edit scanner)
  if character is none and not @is_alternating { return none }
  @character = character else :fixed
  :character
}

fn read_colors(edit scanner: Scanner) -> List<Color> {
  var colors = List<Color>()
  while read_color(edit scanner) is some(color) { colors.push(color) }
  colors
}

fn read_color(edit scanner: Scanner) -> Color? {
  if is_signal_next(scanner) { return none }
  for color in Color.all {
    if scanner.accept(".{color.letters}") { return color }
  }

  none
}

fn Draft.read_figures(edit self, edit scanner: Scanner) -> Topic {
  measure = read_measure(edit scanner)
  match measure {
    :period(period) => {
      if @period is not none { fail Unreadable { message: "There are two periods here." } }
      @period = period
      :period
    }
    :meters(height) | :feet(height) => {
      if @height is not none { fail given_twice("heights") }
      @height = height
      if measure is :feet(_) { :feet } else { :meters }
    }
    :range(ranges) => {
      if @ranges is not none { fail given_twice("ranges") }
      @ranges = ranges
      :range
    }
  }
}

fn given_twice(things: Str) -> Unreadable {
  Unreadable {
    message: "There are two {things} here. A small m is meters of height, and a capital M is miles of range.",
  }
}

fn Draft.finish(self) -> Description {
  if not @has_character() { fail Unreadable { message: how_to_start } }
  colors = @checked_colors()
  if colors.size > 1 and @parts.first_where(may_be_two_ranges) is some(part) {
    fail Unreadable {
      message: "The comma in “{part.written}” could mean two things. Write one range as in 7.5M, or two as in 15/9M.",
    }
  }

  light = Light(@character, colors, @is_alternating, @period, @height, @ranges) catch problem {
    message: Text = match problem {
      Misfit(misfit) => misfit_message(misfit)
      Mismatch(mismatch) => mismatch_message(mismatch)
    }

    fail Unreadable { message }
  }

  Description { written: @written, light, lamps: @checked_lamps(colors), parts: @parts }
}

fn Draft.checked_lamps(self, colors: Colors) -> Lamps {
  if @count == 1 and @arrangement is some(arrangement) {
    fail Unreadable {
      message: "{arrangement.written} needs a count of lamps before the rhythm, as in 2F.R{arrangement.written}.",
    }
  }

  if @count > 1 and colors.size > 1 {
    fail Unreadable {
      message: "A count of lamps takes just one color, since the chart wouldn't say which lamp has which.",
    }
  }

  Lamps { count: @count, arrangement: @arrangement }
}

// "15,9M" could be 15.9 miles, or 15 for one color and 9 for another.
fn may_be_two_ranges(part: Part) -> Bool {
  written = part.written
  part.topic == :range and written.has(',') and not written.has('/') and not written.has('-')
}

fn Draft.checked_colors(self) -> Colors {
  if @is_alternating {
    if distinct(@colors).size < 2 {
      fail Unreadable { message: "An alternating light needs two colors or more, as in Al.WR." }
    }

    if not can_alternate(@character) {
      fail Unreadable {
        message: "The chart doesn't say which of these flashes has which color. Look this one up in the list of lights.",
      }
    }
  }

  if @colors.is_empty() { return [:white] }
  Colors.of(if @is_alternating { @colors } else { distinct(@colors) })
    else fail Unreadable { message: "A light can alternate between up to eight colors." }
}

fn can_alternate(character: Character) -> Bool {
  match character {
    :fixed | :isophase | :quick(_, :continuous) => true
    :flashing(groups) | :long_flashing(groups) | :occulting(groups) => groups == [1]
    :fixed_and_flashing(_) | :quick(_, _) | :morse(_) => false
  }
}

fn mismatch_message(mismatch: Mismatch) -> Text {
  colors = mismatch.color_count.with_noun("color", "colors")
  "There are {mismatch.range_count} ranges here for {colors}. Give one for each color, or just the longest and the shortest, as in 15-11M."
}

table misfit_message(misfit: Misfit) -> Text {
  :too_many_flashes      => "So many flashes don't fit in {seconds_text(longest_period)}, which is the longest period. Check the count."
  :period_too_short      => "That rhythm doesn't fit in so short a period. Check the count and the seconds."
  :period_too_long       => "That period is too slow for a light that never pauses. Is a count missing, as in Q(3) 10s?"
  :period_on_fixed_light => "A fixed light (F) is steady, so it has no period. Did you mean Fl, for flashing?"
}
