// A light may have several lamps, as in 2F.R(vert). They keep time together and count as one light,
// so only the explanation and the view from the deck know of them.

pub const most_lamps = 4

pub type LampCount = Int where 1 <= it <= most_lamps

pub table Arrangement | written: Str | title: Str   | meaning: Str {
  vertical            | "(vert)"     | "Vertical"   | "The lamps are one above another."
  horizontal          | "(hor)"      | "Horizontal" | "The lamps are side by side."
}

// `arrangement` is none if the chart doesn't give it.
pub data Lamps { count: LampCount, arrangement: Arrangement? }

// Lamps whose arrangement isn't given are drawn on a slant, which is neither of the two.
pub fn Lamps.rows(self) -> LampCount {
  if @arrangement == :horizontal { 1 } else { @count }
}

pub fn Lamps.columns(self) -> LampCount {
  if @arrangement == :vertical { 1 } else { @count }
}
