// Reads a signal with all that belongs to it, such as "Horn Mo(U)30s" or "Racon(T)(3cm)".
import ./read_measure { read_any_period }
import ./read_signal_name { read_signal_name }
import ./scanner { Scanner, Unreadable, digits, letters }
import ./signal { Band, FogSignal, Letter, Signal, Sounding }

// Returns none, and reads nothing, if no signal comes next.
pub fn read_signal(edit scanner: Scanner) -> Signal? {
  match try read_signal_name(edit scanner) {
    :fog(named) => {
      sounding = read_sounding(edit scanner)
      :fog(FogSignal { ..named, sounding, period: read_any_period(edit scanner) })
    }
    :racon(_, _) => {
      var letter = read_letter(edit scanner, ".(")
      if letter is none { letter = read_letter(edit scanner, ".Mo.(") }
      :racon(letter, read_band(edit scanner))
    }
    :ais => :ais
  }
}

fn read_sounding(edit scanner: Scanner) -> Sounding? {
  if read_letter(edit scanner, ".Mo.(") is some(letter) { return :morse(letter) }
  figures = try read_bracket(edit scanner, ".(", digits)
  count = figures.parse_digits(10) else 0
  if count < 1 {
    fail Unreadable { message: "A fog signal's count is 1 or more, as in Horn(2)60s." }
  }

  :counted(count)
}

fn read_letter(edit scanner: Scanner, opening: Str) -> Letter? {
  var ahead = copy scanner
  inside = try read_bracket(edit ahead, opening, letters)
  letter = try Letter.of(inside.upper_ascii())
  scanner = ahead
  letter
}

// Reads nothing unless the bracket is there, and has only these symbols in it.
fn read_bracket(edit scanner: Scanner, opening: Str, symbols: AsciiSet) -> Text? {
  var ahead = copy scanner
  if not ahead.accept(opening) { return none }
  inside = ahead.take_run(symbols)
  if inside.is_empty() or not ahead.accept(")") { return none }
  scanner = ahead
  inside
}

fn read_band(edit scanner: Scanner) -> Band? {
  for band in Band.all {
    if scanner.accept(".{band.written}") { return band }
  }

  none
}
