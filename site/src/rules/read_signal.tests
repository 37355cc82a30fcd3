import ./explain { explain }
import ./helpers { complaint }
import ./notation { read_description }
import ./signal { Sounder }

fn last_explained(text: Str) -> Text {
  last = explain(read_description("Fl {text}")).last() else panic("a light has parts")
  "{last.written else ""} = {last.title}: {last.detail.trim_prefix("It isn't a light. ")}".replace(
    "\u{a0}",
    " ",
  )
}

test last_explained {
  "Horn"              => "Horn = Fog horn: It sounds in fog."
  "Horn(2)60s"        => "Horn(2)60s = Fog horn: It sounds two blasts every 60 seconds in fog."
  "Horn Mo(U)30s"     => "Horn Mo(U)30s = Fog horn: It sounds Morse U (short-short-long) every 30 seconds in fog."
  "siren (1) 180 sec" => "siren (1) 180 sec = Fog siren: It sounds one blast every 180 seconds in fog."
  "Dia.7,5s"          => "Dia.7,5s = Diaphone: It sounds every 7.5 seconds in fog."
  "Whis(12)"          => "Whis(12) = Fog whistle: It sounds 12 blasts in fog."
  "Bell(3)"           => "Bell(3) = Fog bell: It sounds three strokes in fog."
  "Gong(1)1s"         => "Gong(1)1s = Fog gong: It sounds one stroke every second in fog."
  "Racon"             => "Racon = Radar beacon: It answers your radar."
  "Racon(U)"          => "Racon(U) = Radar beacon: It answers your radar with Morse U (short-short-long)."
  "Racon Mo(k)"       => "Racon Mo(k) = Radar beacon: It answers your radar with Morse K (long-short-long)."
  "Racon (10 cm)"     => "Racon (10 cm) = Radar beacon: It answers your radar on the 10 cm band."
  "Racon(3cm)"        => "Racon(3cm) = Radar beacon: It answers your radar on the 3 cm band."
  "Racon(T)(3&10cm)"  => "Racon(T)(3&10cm) = Radar beacon: It answers your radar with Morse T (long) on the 3 cm and 10 cm bands."
  "AIS"               => "AIS = AIS beacon: It sends its name and position to your AIS display."
}

test "a quick green light isn't given its horn's period or its racon's letter" {
  description = read_description("Q.G Horn Mo(U)30s Racon(R)")
  light = description.light
  expect light.character == :quick(:quick, :continuous) and light.colors == [:green]
  expect light.rhythm.period == 1000 and light.rhythm.is_period_assumed
  expect explain(description).map(part => part.title)
    == ["Quick flashing", "Green", "No period", "No height", "No range", "Fog horn", "Radar beacon"]
}

test "what could be either the light's or a signal's is refused" {
  (text, expected) = each(
    ("Horn(1)30s", "There's no light here"),
    ("Racon(T) Fl 5s", "There's no light here"),
    ("Ldg AIS", "There's no light here"),
    ("Fl 5s Horn(1)30s 21m", "“21m” isn't understood here. A light's own parts go before"),
    ("Fl Horn(1)30s 5s", "“5s” isn't understood"),
    ("Fl Horn 15M", "“15M” isn't understood"),
    ("Fl Racon(T) 30s", "“30s” isn't understood"),
    ("Fl AIS 5s", "“5s” isn't understood"),
    ("Fl Bell R", "“R” isn't understood"),
    ("Fl Horn(U)", "“(U)” isn't understood"),
    ("Fl Racon(3cm)(U)", "“(U)” isn't understood"),
    ("Fl Horn(occas)", "“(occas)” isn't understood"),
    ("Fl Horn(2) Mo(U)", "“Mo(U)” isn't understood"),
    ("Fl Horn Mo(AB)", "“Mo(AB)” isn't understood"),
    ("Fl Horn(2", "“(2” isn't understood"),
    ("Fl Racon(5cm)", "“(5cm)” isn't understood"),
    ("Fl Racon(3)", "“(3)” isn't understood"),
    ("Fl Horn(0)", "count is 1 or more"),
    ("Fl Horn 0s", "can't be zero"),
    ("Fl Horn .5s", "Put a zero"),
    ("Fl 5 Siren", "“5” needs a unit"),
  )

  expect complaint(read_description, text).contains(expected)
}

// Each ends in something that the first letter or figure of a signal could be added to.
const lights: List<Text> = [
  "F", "Fl", "Q", "Q(6)", "Oc.R", "Iso.WG", "Al.WR", "Mo(U)", "Fl 5s", "F.G.7m", "Fl(2)10s41m17M",
  "Fl(U)",
]

type Capital = u8 where 'A' <= it <= 'Z'
type Figure = Int where 1 <= it <= 200

type Copied =
  | fog(Sounder, Figure?, Figure?)
  | morse(Sounder, Capital, Figure?)
  | racon(Capital?, Band?)
  | ais

type Signals = List<Copied> where it.size <= 4

fn Copied.text(self) -> Text {
  match self {
    :fog(sounder, count, period) =>
      sounder.written + (count.map(n => "({n})") else "") + (period.map(n => "{n}s") else "")
    :morse(sounder, letter, period) =>
      "{sounder.written} Mo({Char(letter)})" + (period.map(n => "{n}s") else "")
    :racon(letter, band) => "Racon"
      + (letter.map(c => "({Char(c)})") else "")
      + (band.map(given => given.written.replace(".", "")) else "")
    :ais => "AIS"
  }
}

test "signals in any order are each a part, and leave the light as it was" (signals: Signals) {
  for own in lights {
    alone = read_description(own)
    for gap in [" ", ".", ""] {
      written = signals.map(signal => signal.text())
      whole = read_description(([own] + written).join(gap))
      expect whole.light == alone.light and whole.parts[..alone.parts.size] == alone.parts
      expect whole.parts[alone.parts.size..].map(part => part.written) == written
    }
  }
}
