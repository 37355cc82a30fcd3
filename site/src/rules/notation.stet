// Reads a whole description, such as "Fl(3) WRG 15s 21m 15-11M". draft.stet checks that its parts
// go together, and mistake.stet has the reasons.
//
// She's told of one mistake. A number in quotes comes first, then the first part from the left
// that's wrong, and then whatever `Draft.finish` finds. The order in which the kinds of part are
// tried doesn't matter, since no two of them can be read from the same place.
import ./character { Character }
import ./color { Color }
import ./description { Description, Remark, Stage, Topic }
import ./draft { Draft }
import ./lamps { Arrangement, LampCount, most_lamps }
import ./mistake { refusal }
import ./read_character { read_character }
import ./read_measure { read_measure }
import ./read_signal { read_signal }
import ./read_signal_name { is_signal_next }
import ./scanner { Scanner, Unreadable, digits, quoted_number }

pub fn read_description(text: Str) -> Description fails Unreadable {
  if quoted_number(text) is some(name) { fail refusal(:marks_name(name)) }

  var scanner = Scanner(text), draft = Draft()
  loop {
    scanner.skip_separators()
    if scanner.peek() is none { return draft.finish() }
    (start, stage) = (scanner.at, draft.stage)
    read = if stage == :before_rhythm {
      read_before_rhythm(edit draft, edit scanner)
    } else {
      read_after_rhythm(edit draft, edit scanner) catch problem {
        fail unknown_word_under(scanner, stage) else problem
      }
    }

    topic = read else fail refusal(:unknown_word(scanner.word_at(start), stage))
    draft.note_written(topic, scanner, start)
  }
}

// This and `read_after_rhythm` each read one part, and give none if it isn't understood.
fn read_before_rhythm(edit draft: Draft, edit scanner: Scanner) -> Topic? {
  if scanner.is_digit_next() {
    if draft.has_count() { return none }
    return draft.add_count(try read_count(edit scanner))
  }

  match try read_opening(edit scanner) {
    :remark(remark) => draft.add_remark(remark)
    :rhythm(character, is_alternating) => draft.add_rhythm(character, is_alternating)
  }
}

fn read_after_rhythm(edit draft: Draft, edit scanner: Scanner) -> Topic? {
  if scanner.is_digit_next() {
    // The light's own figures end where its signals begin.
    if draft.stage == :after_signal { return none }
    return draft.add_measure(read_measure(edit scanner))
  }

  if read_remark(edit scanner) is some(remark) { return draft.add_remark(remark) }
  if read_signal(edit scanner) is some(signal) { return draft.add_signal(signal) }
  if read_arrangement(edit scanner) is some(it) { return draft.add_arrangement(it) }
  colors = read_colors(edit scanner)
  if colors.is_empty() { none } else { draft.add_colors(colors) }
}

// What a description may open with, or have straight after a count of lamps.
type Opening = remark(Remark) | rhythm(Character, is_alternating: Bool)

fn read_opening(edit scanner: Scanner) -> Opening? {
  if read_remark(edit scanner) is some(remark) { return :remark(remark) }
  if read_signal(edit scanner) is not none {
    fail unknown_word_under(scanner, :before_rhythm) else refusal(:signal_without_light)
  }

  if read_arrangement(edit scanner) is some(it) { fail refusal(:early_arrangement(it)) }
  is_alternating = scanner.accept("Alt.") or scanner.accept("Al.")
  if read_character(edit scanner) is some(character) { return :rhythm(character, is_alternating) }
  if is_alternating { :rhythm(:fixed, true) } else { none }
}

fn read_count(edit scanner: Scanner) -> LampCount? {
  number = scanner.take_run(digits).parse_digits(10) else 0

  // Figures that lead to no rhythm or remark, as in "15s Fl", weren't meant as a count. So what
  // follows is tried before the number is judged, and a mistake there is the one she's told of.
  var ahead = copy scanner
  ahead.skip_separators()
  if read_opening(edit ahead) is none { return none }
  if not (2 <= number <= most_lamps) { fail refusal(:count_out_of_range) }
  number
}

fn read_remark(edit scanner: Scanner) -> Remark? {
  for remark in Remark.all {
    if scanner.accept(remark.written) { return remark }
  }

  none
}

fn read_arrangement(edit scanner: Scanner) -> Arrangement? {
  for arrangement in Arrangement.all {
    if scanner.accept(arrangement.written) { return arrangement }
  }

  none
}

fn read_colors(edit scanner: Scanner) -> List<Color> {
  var colors = List<Color>()
  while read_color(edit scanner) is some(color) { colors.push(color) }
  colors
}

fn read_color(edit scanner: Scanner) -> Color? {
  if is_signal_next(scanner) { return none }
  for color in Color.all {
    if scanner.accept(".{color.letters}") { return color }
  }

  none
}

// A part that was refused may be just the first letters of some other word. In "Fl 5s Reed", the R
// isn't a color that came too late, so she's told that "Reed" isn't understood. This gives that
// refusal if the scanner has stopped inside such a word.
fn unknown_word_under(scanner: Scanner, stage: Stage) -> Unreadable? {
  if is_rest_of_word_known(scanner) { return none }
  refusal(:unknown_word(scanner.word_at(scanner.at), stage))
}

// Charts run their abbreviations together, as in "6sHorn". So letters may go on after a part, if
// they're colors up to the end of the word, or up to a signal or a remark.
fn is_rest_of_word_known(scanner: Scanner) -> Bool {
  var rest = copy scanner
  while rest.is_inside_word(rest.at) {
    if is_signal_next(rest) or read_remark(edit rest) is not none { return true }
    if read_color(edit rest) is none { return false }
  }

  true
}
