// Everything that a chart's description says about a light.
import ./character { Character }
import ./color { Color }
import ./definition { can_be_listed, plays }
import ./flaw { fits }
import ./reach { Distance, Height, Reach, horizon_range }
import ./rhythm { Interval, Period, Rhythm }

pub type Colors = List<Color> where 1 <= it.size <= 8

// A range that the chart gives exactly has the same number twice.
pub data Range { least: Distance, most: Distance } where least <= most

pub type Distances = List<Distance> where it.size >= 1

// A chart either gives a range for each color, as in 15/11M, or just the longest and the
// shortest, as in 15-11M. A single range is a span from that number to itself.
pub type Ranges = per_color(Distances) | span(Range)

pub fn span_of(distances: Distances) -> Range {
  claim distances.has(result.least) and distances.has(result.most)
  claim every distance in distances { result.least <= distance <= result.most }

  in_order = distances.sorted()
  Range { least: in_order[0], most: in_order[in_order.size - 1] }
}

pub type Light {
  pub readonly character: Character,
  pub readonly is_alternating: Bool,
  pub readonly colors: Colors,
  pub readonly rhythm: Rhythm,
  pub readonly height: Height?,
  pub readonly ranges: Ranges?,
}
  // What blinks is the character that's explained, with a turn for each color if it alternates.
  // Lengths from the list of lights are held to a looser definition than the page's own.
  claim if @rhythm.source == :listed {
    can_be_listed(@rhythm.intervals, @character)
      and not @is_alternating
      and every interval in @rhythm.intervals { interval.turn == 0 }
  } else {
    plays(@rhythm.intervals, @character, if @is_alternating { @colors.size } else { 1 })
  }
  // Only an alternating light may name a color twice, as in Al.WRWG.
  claim @is_alternating or has_no_repeats(@colors)
  // No color is left without a range, which would let it be seen from any distance.
  claim if @ranges is some(:per_color(distances)) { distances.size == distinct(@colors).size }

spec fn has_no_repeats(colors: [Color]) -> Bool {
  every later in 0..colors.size {
    every earlier in 0..later { colors[earlier] != colors[later] }
  }
}

// A list of three ranges or more can only be shared out if it has one for each color.
pub data Mismatch { range_count: Int, color_count: Int }

pub fn Light.new(
  character: Character,
  named: Colors,
  is_alternating: Bool,
  period: Period?,
  height: Height?,
  printed: Ranges?,
) -> Light {
  claim if succeeds {
    result.character == character
      and result.is_alternating == is_alternating
      and result.colors == (if is_alternating { named } else { distinct(named) })
      and result.height == height
      and (if period is some(stated) { result.rhythm.period == stated })
  }

  // Lengths count as given only for a steady light, or an isophase one whose period is stated.
  claim if succeeds and result.rhythm.source != :assumed {
    result.rhythm.source == :charted
      and (not is_alternating or named.size == 1)
      and (character == :fixed or (character == :isophase and period is not none))
  }

  claim if succeeds and (character != :fixed or (is_alternating and named.size > 1)) {
    result.rhythm.is_period_assumed == (period is none)
  }

  // Two ranges that aren't for two colors tell us only the longest and the shortest.
  claim if succeeds {
    if printed is some(:per_color(distances)) and distances.size != distinct(named).size {
      result.ranges == :span(span_of(distances))
    } else {
      result.ranges == printed
    }
  }

  // No range is lost on the way, and `no_range_is_ignored` shows that each then goes to a color.
  claim if succeeds and printed is some(:per_color(distances)) {
    every distance in distances { is_printed(result, distance) }
  }

  colors: Colors = if is_alternating { named } else { distinct(named) }
  rhythm = Rhythm(character, period, turns: if is_alternating { colors.size } else { 1 })
  ranges = printed.map(given => matched(given, distinct(colors).size))
  Light { character, is_alternating, colors, rhythm, height, ranges }
}

fn matched(ranges: Ranges, color_count: Int) -> Ranges {
  :per_color(distances) = ranges else return ranges
  if distances.size == color_count { return ranges }
  if distances.size > 2 { fail Mismatch { range_count: distances.size, color_count } }
  :span(span_of(distances))
}

// Each color once, in the order that they're first named.
pub fn distinct(colors: [Color]) -> List<Color> {
  claim every color: Color { result.has(color) == colors.has(color) }
  claim has_no_repeats(result) and result.size <= colors.size
  claim if has_no_repeats(colors) { result == colors }
  claim every later in 0..result.size {
    every earlier in 0..later {
      (colors.find(result[earlier]) else 0) < (colors.find(result[later]) else 0)
    }
  }

  var found = List<Color>()
  for color in colors {
    if not found.has(color) { found.push(color) }
  }

  found
}

pub fn Light.is_steady(self) -> Bool { @character == :fixed and not @is_alternating }

// Whether it can be given its lengths from the list of lights.
pub fn Light.takes_lengths(self) -> Bool {
  @character is :flashing(_) | :long_flashing(_) | :occulting(_)
    and not @rhythm.is_period_assumed
    and not @is_alternating
}

pub fn Light.with_lengths(self, lengths: [Interval]) -> Light {
  require @takes_lengths()
  proved require every interval in lengths { interval.turn == 0 }
  claim succeeds == fits(lengths, @character, @rhythm.period)
  claim if succeeds {
    result.rhythm.intervals == lengths and result.rhythm.source == :listed
  }

  claim if succeeds { result.is_charted_like(self) }

  Light { ..self, rhythm: Rhythm.listed(@character, @rhythm.period, lengths) }
}

// A chart would describe the two lights alike.
pub spec fn Light.is_charted_like(self, other: Light) -> Bool {
  identical(@character, other.character)
    and @is_alternating == other.is_alternating
    and identical(@colors, other.colors)
    and @rhythm.period == other.rhythm.period
    and @rhythm.is_period_assumed == other.rhythm.is_period_assumed
    and @height == other.height
    and identical(@ranges, other.ranges)
}

// Without both a height and a range, there's no telling that it's in sight from anywhere.
pub fn Light.has_known_reach(self) -> Bool { @height is not none and @ranges is not none }

pub fn Light.palette(self) -> List<Color> { distinct(@colors) }

pub fn Light.range_of(self, color: Color) -> Range? {
  // Each of the light's colors has a range, unless the chart gives none at all.
  claim if @colors.has(color) { (result is none) == (@ranges is none) }

  // Ranges that are given per color follow the order of the colors.
  claim if @ranges is some(:per_color(distances)) {
    every index, named in distinct(@colors) {
      if named == color {
        result is some(range) and range.least == distances[index] and range.most == distances[index]
      }
    }
  }

  // Of a span, only white is counted on for more than the shortest range. Only the color that
  // carries worst is ruled out before the longest, and only if the light has white.
  claim if @ranges is some(:span(span)) and @colors.has(color) {
    outshines = any other in @colors { carries_farther(color, other) }
    is_last = color != :white and @colors.has(:white) and not outshines
    result is some(range)
      and range.least == (if color == :white and outshines { span.most } else { span.least })
      and range.most == (if is_last { span.least } else { span.most })
  }

  palette = @palette()
  match try @ranges {
    :per_color(distances) => exactly(try distances.get(try palette.find(color)))
    :span(span) => share_of_span(span, color, palette)
  }
}

// This is spelled out so that reordering the table of colors can't go unnoticed.
spec fn carries_farther(color: Color, other: Color) -> Bool {
  match color {
    :white => other != :white
    :yellow => other is :amber | :orange | :red | :green | :blue | :violet
    :amber => other is :orange | :red | :green | :blue | :violet
    :orange => other is :red | :green | :blue | :violet
    :red => other is :green | :blue | :violet
    :green => other is :blue | :violet
    :blue => other == :violet
    :violet => false
  }
}

// However the ranges are shared out, no color is given one that the chart doesn't print.
pub proof fn no_range_is_made_up(light: Light, color: Color) {
  claim if light.range_of(color) is some(range) {
    is_printed(light, range.least) and is_printed(light, range.most)
  }
}

// Every range that the chart prints is given to some color.
pub proof fn no_range_is_ignored(light: Light, distance: Distance) {
  require is_printed(light, distance)
  claim any color in light.colors {
    light.range_of(color) is some(range) and (range.least == distance or range.most == distance)
  }

  if light.ranges is some(:per_color(distances)) and distances.find(distance) is some(index) {
    prove light.range_of(light.palette()[index])?.least == distance
  } else if light.colors.min_by(color => Int(color)) is some(best)
      and light.colors.max_by(color => Int(color)) is some(worst) {
    // The ends of a span go to the colors that carry best and worst.
    prove light.range_of(best)?.most == distance or light.range_of(worst)?.least == distance
  }
}

spec fn is_printed(light: Light, distance: Distance) -> Bool {
  ranges = light.ranges else return false
  match ranges {
    :per_color(distances) => distances.has(distance)
    :span(span) => distance == span.least or distance == span.most
  }
}

// White has the longest range, and beside it the color that carries worst has the shortest. For any
// other, and for every color of a light with no white, the chart says only that it's between.
fn share_of_span(span: Range, color: Color, palette: [Color]) -> Range {
  if palette.size == 1 or not palette.has(:white) { return span }
  if color == :white { return exactly(span.most) }
  if palette.all(other => Int(color) >= Int(other)) { exactly(span.least) } else { span }
}

fn exactly(distance: Distance) -> Range { Range { least: distance, most: distance } }

pub fn Light.horizon(self, eye: Height) -> Distance? { horizon_range(try @height, eye) }

// Where a color's range is uncertain, only the least of it can be counted on.
pub fn Light.reach(self, color: Color, eye: Height) -> Reach {
  Reach { stated: @range_of(color)?.least, horizon: @horizon(eye) }
}
