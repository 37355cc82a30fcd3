// Reads the character at the start of a description, such as "Fl(3)" or "Q(6)+LFl".
import ./character { Burst, Character, Count, Groups, Letters, Pace, most_flashes, most_groups }
import ./scanner { Scanner, Unreadable }

const in_brackets = ascii_set_where(c => c is 'a'..='z' | 'A'..='Z' | '0'..='9' | '+' | ' ')

// Returns none, and reads nothing, if no character comes next.
pub fn read_character(edit scanner: Scanner) -> Character? {
  // Each abbreviation is tried before any shorter one that it starts with.
  if scanner.accept("F.Fl") { return :fixed_and_flashing(read_groups_or_one(edit scanner)) }
  if scanner.accept("L.Fl") { return :long_flashing(read_groups_or_one(edit scanner)) }
  if scanner.accept("Fl") { return :flashing(read_groups_or_one(edit scanner)) }
  if scanner.accept("F") { return :fixed }
  if scanner.accept("Iso") { return :isophase }
  if scanner.accept("Mo") { return :morse(read_letters(edit scanner)) }
  if scanner.accept("Occ") or scanner.accept("Oc") {
    return :occulting(read_groups_or_one(edit scanner))
  }

  for pace in Pace.all {
    if scanner.accept("I.{pace.letters}") { return :quick(pace, :interrupted) }
    if scanner.accept(pace.letters) { return :quick(pace, read_burst(edit scanner)) }
  }

  none
}

fn read_burst(edit scanner: Scanner) -> Burst {
  groups = read_groups(edit scanner) else return :continuous
  if groups is [count] and scanner.accept(".+.L.Fl") { return :then_long_flash(count) }
  :grouped(groups)
}

fn read_groups_or_one(edit scanner: Scanner) -> Groups { read_groups(edit scanner) else [1] }

fn read_groups(edit scanner: Scanner) -> Groups? {
  // A bracket that holds a word is a remark, such as "(occas)", and is left for later.
  var ahead = copy scanner
  if not ahead.accept(".(.") { return none }
  if ahead.peek() is some('a'..='z' | 'A'..='Z') { return none }

  scanner = ahead
  var counts = List<Count>()
  for number in read_to_bracket(edit scanner).split('+') {
    counts.push(Count.of(number.trim().parse_digits(10) else 0) else fail Unreadable {
      message: "The brackets need a count from 1 to {most_flashes}, as in Fl(3) or Fl(2+1).",
    })
  }

  Groups.of(counts) else fail Unreadable {
    message: "A light can have up to {most_groups} groups, as in Fl(2+1), which has two.",
  }
}

fn read_letters(edit scanner: Scanner) -> Letters {
  if scanner.accept(".(") {
    inside = read_to_bracket(edit scanner).upper_ascii()
    if Letters.of(inside) is some(letters) { return letters }
  }

  fail Unreadable { message: "A Morse light needs up to four letters in brackets, as in Mo(A)." }
}

fn read_to_bracket(edit scanner: Scanner) -> Text {
  inside = scanner.take_run(in_brackets)
  if not scanner.accept(")") {
    fail Unreadable { message: "A bracket isn't closed. Write it as in Fl(3) or Mo(A)." }
  }

  inside
}
