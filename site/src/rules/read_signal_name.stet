// Reads just the name of a signal, such as "Horn" or "Racon". Some start with a color's letter or a
// unit's, as Racon, Gong and Siren do, so the readers of colors and units look for one first.
import ./scanner { Scanner }
import ./signal { FogSignal, Signal, Sounder }

pub fn is_signal_next(scanner: Scanner) -> Bool {
  var ahead = copy scanner
  ahead.skip_separators()
  read_signal_name(edit ahead) is not none
}

// Gives the signal with none of its details. Returns none, and reads nothing, if no name is next.
pub fn read_signal_name(edit scanner: Scanner) -> Signal? {
  for sounder in Sounder.all {
    if scanner.accept(sounder.written) {
      return :fog(FogSignal { sounder, sounding: none, period: none })
    }
  }

  if scanner.accept("Racon") { return :racon(none, none) }
  if scanner.accept("AIS") { :ais } else { none }
}
