// Reads a whole description, such as "Fl(3) WRG 15s 21m 15-11M".
import ./character { Character }
import ./color { Color }
import ./description { Description, Part, Remark, Stage, Topic }
import ./lamps { Arrangement, LampCount, Lamps, most_lamps }
import ./light { Colors, Light, Mismatch, Ranges, distinct }
import ./mistake { refusal }
import ./reach { Height }
import ./read_character { read_character }
import ./read_measure { read_measure }
import ./read_signal { read_signal }
import ./read_signal_name { is_signal_next }
import ./rhythm { Misfit, Period }
import ./scanner { Scanner, Unreadable, digits, quoted_number }

// What has been read so far.
type Draft {
  written: Text = "",
  count: LampCount = 1,
  arrangement: Arrangement? = none,
  character: Character = :fixed,
  is_alternating: Bool = false,
  colors: List<Color> = [],
  period: Period? = none,
  height: Height? = none,
  ranges: Ranges? = none,
  parts: List<Part> = [],
}

pub fn read_description(text: Str) -> Description fails Unreadable {
  if quoted_number(text) is some(name) { fail refusal(:marks_name(name)) }
  var scanner = Scanner(text), draft = Draft {}
  loop {
    scanner.skip_separators()
    if scanner.peek() is none { return draft.finish() }
    start = scanner.at
    topic = draft.read_part(edit scanner) else fail draft.unknown(scanner.word_at(start))
    draft.parts.push(Part { topic, written: scanner.since(start) })
    if not draft.has_signal() { draft.written = scanner.since(0) }
  }
}

fn Draft.unknown(self, word: Str) -> Unreadable { refusal(:unknown_word(word, @stage())) }

fn Draft.stage(self) -> Stage {
  if @has_signal() { return :after_signal }
  if @has_character() { :after_rhythm } else { :before_rhythm }
}

// What was just read may be only the first letters of some other word, as the S of "St" is. Then
// that word is the mistake, and not the problem that was found with those letters.
fn Draft.blame(self, problem: Unreadable, scanner: Scanner) -> Unreadable {
  var ahead = copy scanner
  while ahead.is_inside_word(ahead.at) {
    if is_signal_next(ahead) or Remark.all.any(remark => ahead.accept(remark.written)) { break }
    if read_color(edit ahead) is none { return @unknown(scanner.word_at(scanner.at)) }
  }

  problem
}

fn Draft.has_character(self) -> Bool { @parts.any(part => part.topic == :character) }

fn Draft.has_figures(self) -> Bool {
  @parts.any(part => part.topic is :period | :meters | :feet | :range)
}

fn Draft.has_signal(self) -> Bool { @parts.any(part => part.topic is :signal(_)) }

fn Draft.read_part(edit self, edit scanner: Scanner) -> Topic? {
  for remark in Remark.all {
    // After a signal, these two could be its Morse letter, or say when it sounds.
    if @has_signal() and remark is :unwatched | :occasional { continue }
    if scanner.accept(remark.written) { return :remark(remark) }
  }

  if read_signal(edit scanner) is some(signal) {
    if not @has_character() { fail @blame(refusal(:signal_without_light), scanner) }
    return :signal(signal)
  }

  for arrangement in Arrangement.all {
    if scanner.accept(arrangement.written) { return @arrange(arrangement) }
  }

  if @has_figures() and not read_colors(edit scanner).is_empty() {
    fail @blame(refusal(:late_colors), scanner)
  }

  // The light's own figures end where its signals begin.
  if @has_signal() { return none }
  if scanner.peek() is some('0'..='9') {
    if not @has_character() { return @read_count(edit scanner) }
    return @read_figures(edit scanner) catch problem { fail @blame(problem, scanner) }
  }

  if not @has_character() { return @read_rhythm(edit scanner) }
  if not @colors.is_empty() { return none }
  @colors = read_colors(edit scanner)
  if @colors.is_empty() { none } else { :colors }
}

fn Draft.read_count(edit self, edit scanner: Scanner) -> Topic? {
  if @count > 1 { return none }
  number = scanner.take_run(digits).parse_digits(10) else 0

  // Figures that lead to no rhythm or remark, as in "15s Fl", weren't meant as a count.
  var ahead = copy scanner, rest = Draft { count: most_lamps }
  ahead.skip_separators()
  if rest.read_part(edit ahead) is none { return none }
  if not (2 <= number <= most_lamps) { fail refusal(:count_out_of_range) }

  @count = number
  :count
}

fn Draft.arrange(edit self, arrangement: Arrangement) -> Topic {
  if not @has_character() { fail refusal(:early_arrangement(arrangement)) }

  if @arrangement is not none { fail refusal(:two_arrangements) }

  @arrangement = arrangement
  :arrangement(arrangement)
}

fn Draft.read_rhythm(edit self, edit scanner: Scanner) -> Topic? {
  @is_alternating = scanner.accept("Alt.") or scanner.accept("Al.")
  character = read_character(edit scanner)
  if character is none and not @is_alternating { return none }
  @character = character else :fixed
  :character
}

fn read_colors(edit scanner: Scanner) -> List<Color> {
  var colors = List<Color>()
  while read_color(edit scanner) is some(color) { colors.push(color) }
  colors
}

fn read_color(edit scanner: Scanner) -> Color? {
  if is_signal_next(scanner) { return none }
  for color in Color.all {
    if scanner.accept(".{color.letters}") { return color }
  }

  none
}

fn Draft.read_figures(edit self, edit scanner: Scanner) -> Topic {
  measure = read_measure(edit scanner)
  match measure {
    :period(period) => {
      if @period is not none { fail refusal(:two_periods) }
      @period = period
      :period
    }
    :meters(height) | :feet(height) => {
      if @height is not none { fail refusal(:two_heights) }
      @height = height
      if measure is :feet(_) { :feet } else { :meters }
    }
    :range(ranges) => {
      if @ranges is not none { fail refusal(:two_ranges) }
      @ranges = ranges
      :range
    }
  }
}

fn Draft.finish(self) -> Description {
  if not @has_character() { fail refusal(:no_rhythm) }
  colors = @checked_colors()
  if colors.size > 1 and @parts.first_where(may_be_two_ranges) is some(part) {
    fail refusal(:unclear_comma(part.written))
  }

  light = Light(@character, colors, @is_alternating, @period, @height, @ranges) catch problem {
    fail refusal(match problem {
      Misfit(misfit) => :misfit(misfit)
      Mismatch(mismatch) => :mismatch(mismatch)
    })
  }

  Description { written: @written, light, lamps: @checked_lamps(colors), parts: @parts }
}

fn Draft.checked_lamps(self, colors: Colors) -> Lamps {
  if @count == 1 and @arrangement is some(arrangement) {
    fail refusal(:arrangement_without_count(arrangement))
  }

  if @count > 1 and colors.size > 1 { fail refusal(:count_with_colors) }

  Lamps { count: @count, arrangement: @arrangement }
}

// "15,9M" could be 15.9 miles, or 15 for one color and 9 for another.
fn may_be_two_ranges(part: Part) -> Bool {
  written = part.written
  part.topic == :range and written.has(',') and not written.has('/') and not written.has('-')
}

fn Draft.checked_colors(self) -> Colors {
  if @is_alternating {
    if distinct(@colors).size < 2 { fail refusal(:one_alternating_color) }

    if not can_alternate(@character) { fail refusal(:alternating_groups) }
  }

  if @colors.is_empty() { return [:white] }
  Colors.of(if @is_alternating { @colors } else { distinct(@colors) })
    else fail refusal(:too_many_colors)
}

fn can_alternate(character: Character) -> Bool {
  match character {
    :fixed | :isophase | :quick(_, :continuous) => true
    :flashing(groups) | :long_flashing(groups) | :occulting(groups) => groups == [1]
    :fixed_and_flashing(_) | :quick(_, _) | :morse(_) => false
  }
}
