// One light's description once it has been read, with each part as it was written.
import ./lamps { Arrangement, Lamps }
import ./light { Light }
import ./signal { Signal }

pub table Remark | written: Str | title: Str        | meaning: Str {
  aero           | "Aero"       | "Aeronautical"    | "It's meant for aircraft, and may change without notice to ships."
  directional    | "Dir"        | "Direction light" | "It shows over a narrow arc, to mark a line to follow."
  leading        | "Ldg"        | "Leading light"   | "Keep it in line with another light, and you're on the track that they mark."
  synchronized   | "(sync)"     | "Synchronized"    | "It keeps time with other lights nearby."
  occasional     | "(occas)"    | "Occasional"      | "It's lit only when it's needed."
  private        | "(priv)"     | "Private"         | "It isn't kept by the lighthouse authority."
  unwatched      | "(U)"        | "Unwatched"       | "Nobody is on hand if it goes out."
}

pub type Topic =
  | count
  | character
  | arrangement(Arrangement)
  | colors
  | period
  | meters
  | feet
  | range
  | remark(Remark)
  | signal(Signal)

// One piece of a description, as it was written.
pub data Part { topic: Topic, written: Text }

// `written` is the light's own text, without the signals that follow it.
pub data Description { written: Text, light: Light, lamps: Lamps, parts: List<Part> }

// The stretches of a description, in order. Each allows its own kinds of part.
pub type Stage = before_rhythm | after_rhythm | after_signal
