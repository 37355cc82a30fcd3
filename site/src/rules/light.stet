// Everything that a chart's description says about a light.
import ./character { Character }
import ./color { Color }
import ./reach { Distance, Height, Reach, horizon_range }
import ./rhythm { Rhythm }

pub type Colors = List<Color> where 1 <= it.size <= 8

// A range that the chart gives exactly has the same number twice.
pub data Range { least: Distance, most: Distance } where least <= most

// A chart either lists a range for each color, as in 15/11M, or gives just the longest and the
// shortest, as in 15-11M. A single range is a span from that number to itself.
pub type Ranges = listed(List<Distance>) | span(Range)

pub data Light {
  character: Character,
  is_alternating: Bool = false,
  // Only an alternating light may name a color twice, as in Al.WRWG.
  colors: Colors,
  rhythm: Rhythm,
  height: Height? = none,
  ranges: Ranges? = none,
}

pub fn distinct(colors: [Color]) -> List<Color> {
  var found = List<Color>()
  for color in colors {
    if not found.has(color) { found.push(color) }
  }

  found
}

pub fn Light.is_steady(self) -> Bool { @character == :fixed and not @is_alternating }

pub fn Light.palette(self) -> List<Color> { distinct(@colors) }

pub fn Light.range_of(self, color: Color) -> Range? {
  palette = @palette()
  match try @ranges {
    :listed(distances) => exactly(try distances.get(try palette.find(color)))
    :span(span) => share_of_span(span, color, palette)
  }
}

// The color that carries best has the longest range, and the one that carries worst has the
// shortest. For any other, the chart says only that it's somewhere between.
fn share_of_span(span: Range, color: Color, palette: [Color]) -> Range {
  is_best = palette.all(other => Int(color) <= Int(other))
  is_worst = palette.all(other => Int(color) >= Int(other))
  if is_best == is_worst {
    span
  } else {
    exactly(if is_best { span.most } else { span.least })
  }
}

fn exactly(distance: Distance) -> Range { Range { least: distance, most: distance } }

pub fn Light.horizon(self, eye: Height) -> Distance? { horizon_range(try @height, eye) }

// Where a color's range is uncertain, only the least of it can be counted on.
pub fn Light.reach(self, color: Color, eye: Height) -> Reach {
  Reach { stated: @range_of(color)?.least, horizon: @horizon(eye) }
}
