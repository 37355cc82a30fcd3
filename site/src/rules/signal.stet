// What a chart lists beside a light that isn't one: a fog signal, a racon or AIS.
import ./character { Letters }

pub table Sounder | written: Str | title: Str    | sound: Str {
  horn            | "Horn"       | "Fog horn"    | "blast"
  siren           | "Siren"      | "Fog siren"   | "blast"
  diaphone        | "Dia"        | "Diaphone"    | "blast"
  whistle         | "Whis"       | "Fog whistle" | "blast"
  bell            | "Bell"       | "Fog bell"    | "stroke"
  gong            | "Gong"       | "Fog gong"    | "stroke"
}

pub type Letter = Letters where it.size == 1

pub type Sounding = counted(Int) | morse(Letter)

// The period is in milliseconds.
pub data FogSignal { sounder: Sounder, sounding: Sounding?, period: Int? }

// A dot stands for any separators, as it does for the scanner.
pub table Band | written: Str  | words: Str {
  three        | "(3.cm)"      | "3\u{a0}cm band"
  ten          | "(10.cm)"     | "10\u{a0}cm band"
  both         | "(3.&.10.cm)" | "3\u{a0}cm and 10\u{a0}cm bands"
}

pub type Signal = fog(FogSignal) | racon(Letter?, Band?) | ais
