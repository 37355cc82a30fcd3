// Gathers a description's parts as they're read, and checks that they go together.
import ./character { Character }
import ./color { Color }
import ./description { Description, Part, Remark, Stage, Topic }
import ./lamps { Arrangement, LampCount, Lamps }
import ./light { Colors, Light, Mismatch, Ranges, distinct }
import ./mistake { refusal }
import ./reach { Height }
import ./read_measure { Measure }
import ./rhythm { Misfit, Period }
import ./scanner { Scanner }
import ./signal { Signal }

pub type Draft {
  pub readonly stage: Stage = :before_rhythm,
  written: Text = "",
  count: LampCount = 1,
  arrangement: Arrangement? = none,
  character: Character = :fixed,
  is_alternating: Bool = false,
  colors: List<Color> = [],
  period: Period? = none,
  height: Height? = none,
  ranges: Ranges? = none,
  parts: List<Part> = [],
}

pub fn Draft.new() -> Draft { Draft {} }

pub fn Draft.has_count(self) -> Bool { @count > 1 }

fn Draft.has_figures(self) -> Bool {
  @period is not none or @height is not none or @ranges is not none
}

// Each `add` takes in what a part says, and gives its topic. If the part has no place here, it
// fails with the reason, or gives none if there's no better reason than that it isn't understood.

pub fn Draft.add_count(edit self, count: LampCount) -> Topic {
  @count = count
  :count
}

pub fn Draft.add_rhythm(edit self, character: Character, is_alternating: Bool) -> Topic {
  (@character, @is_alternating, @stage) = (character, is_alternating, :after_rhythm)
  :character
}

pub fn Draft.add_remark(self, remark: Remark) -> Topic? {
  // After a signal, these two could be its Morse letter, or say when it sounds.
  if @stage == :after_signal and remark is :unwatched | :occasional { return none }
  :remark(remark)
}

pub fn Draft.add_arrangement(edit self, arrangement: Arrangement) -> Topic {
  if @arrangement is not none { fail refusal(:two_arrangements) }
  @arrangement = arrangement
  :arrangement(arrangement)
}

pub fn Draft.add_colors(edit self, take colors: List<Color>) -> Topic? {
  // This comes first, since a buoy's paint may follow a signal, or a light with colors of its own.
  if @has_figures() { fail refusal(:late_colors) }
  if @stage == :after_signal or not @colors.is_empty() { return none }
  @colors = colors
  :colors
}

pub fn Draft.add_measure(edit self, measure: Measure) -> Topic {
  match measure {
    :period(period) => {
      if @period is not none { fail refusal(:two_periods) }
      @period = period
      :period
    }
    :meters(height) | :feet(height) => {
      if @height is not none { fail refusal(:two_heights) }
      @height = height
      if measure is :feet(_) { :feet } else { :meters }
    }
    :range(ranges) => {
      if @ranges is not none { fail refusal(:two_ranges) }
      @ranges = ranges
      :range
    }
  }
}

pub fn Draft.add_signal(edit self, signal: Signal) -> Topic {
  @stage = :after_signal
  :signal(signal)
}

// Notes how the latest part was written, which is from `start` to where the scanner is.
pub fn Draft.note_written(edit self, take topic: Topic, scanner: Scanner, start: Size) {
  @parts.push(Part { topic, written: scanner.since(start) })
  if @stage != :after_signal { @written = scanner.since(0) }
}

// These checks need the whole description. She's told of the first that fails, so their order
// matters: the colors, then a comma in the range, the period, the count of ranges and the lamps.
pub fn Draft.finish(self) -> Description {
  if @stage == :before_rhythm { fail refusal(:no_rhythm) }
  colors = @checked_colors()
  if colors.size > 1 and @parts.first_where(may_be_two_ranges) is some(part) {
    fail refusal(:unclear_comma(part.written))
  }

  light = Light(@character, colors, @is_alternating, @period, @height, @ranges) catch problem {
    fail refusal(match problem {
      Misfit(misfit) => :misfit(misfit)
      Mismatch(mismatch) => :mismatch(mismatch)
    })
  }

  Description { written: @written, light, lamps: @checked_lamps(colors), parts: @parts }
}

fn Draft.checked_colors(self) -> Colors {
  if @is_alternating {
    if distinct(@colors).size < 2 { fail refusal(:one_alternating_color) }

    if not can_alternate(@character) { fail refusal(:alternating_groups) }
  }

  if @colors.is_empty() { return [:white] }
  Colors.of(if @is_alternating { @colors } else { distinct(@colors) })
    else fail refusal(:too_many_colors)
}

fn can_alternate(character: Character) -> Bool {
  match character {
    :fixed | :isophase | :quick(_, :continuous) => true
    :flashing(groups) | :long_flashing(groups) | :occulting(groups) => groups == [1]
    :fixed_and_flashing(_) | :quick(_, _) | :morse(_) => false
  }
}

// "15,9M" could be 15.9 miles, or 15 for one color and 9 for another.
fn may_be_two_ranges(part: Part) -> Bool {
  written = part.written
  part.topic == :range and written.has(',') and not written.has('/') and not written.has('-')
}

fn Draft.checked_lamps(self, colors: Colors) -> Lamps {
  if @count == 1 and @arrangement is some(arrangement) {
    fail refusal(:arrangement_without_count(arrangement))
  }

  if @count > 1 and colors.size > 1 { fail refusal(:count_with_colors) }

  Lamps { count: @count, arrangement: @arrangement }
}
