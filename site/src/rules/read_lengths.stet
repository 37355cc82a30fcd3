// Reads lengths that are written as in a list of lights, such as "0.3+(2.2)+0.3+(7.2)".
import unicode
import ./numbers { read_scaled }
import ./rhythm { Interval }
import ./scanner { Unreadable }

pub fn read_lengths(text: Str) -> List<Interval> fails Unreadable {
  claim if succeeds {
    every interval in result { interval.turn == 0 }
  }

  var intervals = List<Interval>()
  for piece in text.split('+') {
    term = unicode.trim(piece)
    intervals.push(read_term(term) else fail Unreadable { message: why_unreadable(term) })
  }

  intervals
}

fn read_term(term: Str) -> Interval? {
  if term.strip_prefix("(") is some(rest) {
    Interval { lamp: :dark, ms: try read_ms(unicode.trim(try rest.strip_suffix(")"))) }
  } else {
    Interval { lamp: :bright, ms: try read_ms(term) }
  }
}

const points = ascii_set(".,")

fn read_ms(seconds: Str) -> Int? {
  // `read_scaled` would let a third decimal pass if it's a zero.
  if seconds.find_in(points) is some(point) and seconds.size - point > 3 { return none }
  10 * try read_scaled(seconds, 2)
}

fn why_unreadable(term: Str) -> Text {
  if term.is_empty() { return "A length is missing beside a +." }

  // A long paste is cut short, but only at a space.
  start = term.first_chars(16)
  quote = "{start}{term[start.size..].cut(' ').0}"
  "“{quote.trim()}” can't be read. Write seconds with up to two decimals, as in 0.25+(4.75)."
}
