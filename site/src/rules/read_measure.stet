// Reads a number with its unit: a period, a height or a range.
import ./light { Ranges, span_of }
import ./numbers { read_scaled }
import ./reach { Distance, Height, mile }
import ./read_signal_name { is_signal_next }
import ./rhythm { Period }
import ./scanner { Scanner, Unreadable, in_figures }

pub type Measure = period(Period) | meters(Height) | feet(Height) | range(Ranges)

const between_ranges = ascii_set("-/")
const longest_range = 99 * mile

pub fn read_measure(edit scanner: Scanner) -> Measure {
  start = scanner.at
  figures = take_figures(edit scanner)

  // Case matters here alone, since m is meters and M is miles.
  is_capital = scanner.peek() == 'M'
  if scanner.accept("sec") or scanner.accept("s") { return :period(read_period(figures)) }
  if scanner.accept("ft") { return :feet(read_height(figures, 3048)) }
  if scanner.accept("NM") { return :range(read_ranges(figures, scanner.since(start))) }
  if scanner.accept("m") {
    return if is_capital {
      :range(read_ranges(figures, scanner.since(start)))
    } else {
      :meters(read_height(figures, 10_000))
    }
  }

  fail needs_unit(figures)
}

// Reads a fog signal's period, which a light's limits don't apply to. Returns none, and reads
// nothing, if no period comes next.
pub fn read_any_period(edit scanner: Scanner) -> Int? {
  var ahead = copy scanner
  ahead.skip_separators()
  if not ahead.is_digit_next() { return none }
  figures = take_figures(edit ahead)
  if not (ahead.accept("sec") or ahead.accept("s")) { return none }
  ms = read_number(figures, 2) * 10
  if ms == 0 {
    fail Unreadable { message: "A fog signal's period can't be zero." }
  }

  scanner = ahead
  ms
}

fn take_figures(edit scanner: Scanner) -> Text {
  if scanner.follows_bare_point() {
    fail Unreadable { message: "Put a zero before a decimal point, as in 0.5s." }
  }

  figures = scanner.take_run(in_figures).trim()
  if is_signal_next(scanner) { fail needs_unit(figures) }
  figures
}

fn needs_unit(figures: Str) -> Unreadable {
  Unreadable {
    message: "“{figures.cut(' ').0}” needs a unit: s for the period, m or ft for the height, or M for the range.",
  }
}

fn read_number(figures: Str, places: Int) -> Int {
  if figures.has(' ') { fail needs_unit(figures) }

  // Dropping the zeros would make 1.2 of "1,200ft", and 15.1 of "15.10M".
  if figures.replace(",", ".").cut_last('.').1 is some(fraction) and fraction.size > places {
    mark = if figures.has(',') { "comma" } else { "point" }
    fail Unreadable {
      message: "The {mark} in “{figures}” has too many figures after it. Write numbers as in 1200ft, 2.5s or 15/10M.",
    }
  }

  read_scaled(figures, places) else fail Unreadable { message: "“{figures}” should be one number." }
}

fn read_period(figures: Str) -> Period {
  Period.of(read_number(figures, 2) * 10)
    else fail Unreadable { message: "The period has to be from 0.1 to 120 seconds." }
}

// `unit` is the length of a meter or a foot, in tenths of a millimeter.
fn read_height(figures: Str, unit: Int) -> Height {
  if figures.find_in(between_ranges) is not none {
    fail Unreadable {
      message: "A small m is meters of height. Ranges take a capital M, as in 15-11M.",
    }
  }

  Height.of(read_number(figures, 1) * unit / 1000)
    else fail Unreadable { message: "The height can't be more than 5,000 meters." }
}

// `written` is the figures with their unit.
fn read_ranges(figures: Str, written: Str) -> Ranges {
  numbers = figures.split_in(between_ranges)
  if numbers.any(number => number.is_blank()) {
    fail Unreadable {
      message: "“{written}” lacks a figure. Write ranges as in 15M, 15-11M or 15/12/11M.",
    }
  }

  distances = numbers.map(number => read_range(number.trim()))
  if figures.has('-') and distances.size > 2 {
    fail Unreadable {
      message: "A dash goes between just the longest range and the shortest, as in 15-11M. For one for each color, write 15/12/11M.",
    }
  }

  if figures.has('-') or distances.size == 1 {
    :span(span_of(distances))
  } else {
    :per_color(distances)
  }
}

fn read_range(figures: Str) -> Distance {
  tenths = read_number(figures, 1)
  if not (0 < tenths <= longest_range) {
    fail Unreadable { message: "A range has to be from 0.1 to 99 miles." }
  }

  tenths
}
