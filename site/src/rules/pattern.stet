// A chart says how many flashes there are, but not how long each lasts. This file holds everything
// that's assumed about that, as proportions that follow the usual practice for each character.
import ./character { Burst, Character, Groups, Pace }
import ./morse

// Only a fixed and flashing light is ever dim.
pub type Lamp = dark | dim | bright

pub type Units = Int where 1 <= it <= 1000
pub data Step { lamp: Lamp, units: Units }

pub data Pattern {
  steps: List<Step>,
  // The rest ends the pattern. It lasts at least its units, and takes up what's left of the period.
  rest: Step,
  // The lengths in milliseconds that one unit may have, with the most natural first.
  unit_choices: List<Int>,
}

pub fn Pattern.units(self) -> Int { @steps.sum(step => step.units) + @rest.units }

const flash_units: List<Int> = [500, 400, 300, 250, 200, 150, 100]
const eclipse_units: List<Int> = [1000, 750, 500, 400, 300, 250]

// A long flash lasts two seconds or more, by definition.
const long_flash_ms = 2000

// No real isophase or alternating light changes faster than this, and one that did would strobe.
const briefest_half = 250

// An interrupted light flashes for about this part of its period.
const interrupted_percent = 60

// `period` is in milliseconds. It only matters to the characters whose parts grow with it.
pub fn pattern_of(character: Character, period: Int) -> Pattern {
  match character {
    :fixed => Pattern { steps: [], rest: lit(1), unit_choices: [briefest_half] }
    :isophase => Pattern {
      steps: [lit(1)],
      rest: dark(1),
      unit_choices: [max(period / 2, briefest_half)],
    }
    :flashing(groups) => in_groups(groups, lit(1), dark(2), flash_units)
    :fixed_and_flashing(groups) =>
      in_groups(groups, lit(1), Step { lamp: :dim, units: 2 }, flash_units)
    :long_flashing(groups) => in_groups(groups, lit(4), dark(3), [long_flash_ms / 4])
    :occulting(groups) => in_groups(groups, dark(1), lit(2), eclipse_units)
    :quick(pace, burst) => quick_pattern(pace, burst, period)
    :morse(letters) => morse_pattern(letters)
  }
}

// A long flash can't be cut short, so only a long enough period keeps its light mostly dark. Other
// characters are kept so by their proportions.
pub fn shortest_period(character: Character) -> Int {
  if character is :long_flashing(groups) { 2 * long_flash_ms * groups.sum() + 1 } else { 0 }
}

fn lit(units: Units) -> Step { Step { lamp: :bright, units } }

fn dark(units: Units) -> Step { Step { lamp: :dark, units } }

// The pause between groups is longer than the gap within one, and the rest is longer again, so that
// someone who's counting can tell where each ends.
fn in_groups(groups: Groups, mark: Step, gap: Step, unit_choices: List<Int>) -> Pattern {
  pause = Step { ..gap, units: gap.units * 5 / 2 }
  var steps = List<Step>()
  for index, count in groups {
    if index > 0 { steps.push(pause) }
    steps.append(repeated(mark, gap, count))
  }

  rest_units = if groups.size > 1 {
    gap.units * 4
  } else if steps.size > 1 {
    pause.units
  } else {
    gap.units + 1
  }

  Pattern { steps, rest: Step { ..gap, units: rest_units }, unit_choices }
}

fn repeated(mark: Step, gap: Step, count: Int) -> List<Step> {
  List.filled_by(2 * count - 1, index => if index % 2 == 0 { mark } else { gap })
}

// Each quick flash takes five units with its gap, so each of these gives a rate that suits the
// pace.
fn quick_units(pace: Pace) -> List<Int> {
  match pace {
    :quick => [200, 180, 160]
    :very_quick => [100, 90, 80]
    :ultra_quick => [70, 50, 40]
  }
}

// The usual time from the start of one quick flash to the start of the next, in milliseconds.
pub fn usual_beat(pace: Pace) -> Int { 5 * quick_units(pace)[0] }

fn quick_pattern(pace: Pace, burst: Burst, period: Int) -> Pattern {
  (flash, gap) = (lit(2), dark(3))
  unit_choices = quick_units(pace)
  match burst {
    :continuous => Pattern { steps: [flash], rest: gap, unit_choices }
    :grouped(groups) => in_groups(groups, flash, gap, unit_choices)
    :interrupted => {
      count = max(3, period * interrupted_percent / 100 / usual_beat(pace))
      Pattern { steps: repeated(flash, gap, count), rest: dark(7), unit_choices }
    }
    :then_long_flash(count) => {
      // A shorter unit would cut the long flash below two seconds.
      unit = unit_choices[0]
      long = long_flash_ms.ceil_div(unit)
      steps = repeated(flash, gap, count) + [gap, lit(long)]
      Pattern { steps, rest: dark(long), unit_choices: [unit] }
    }
  }
}

fn morse_pattern(letters: Str) -> Pattern {
  var steps = List<Step>()
  for symbol in letters.bytes {
    for index, sign in morse.code_of(symbol).bytes {
      if not steps.is_empty() {
        steps.push(dark(if index == 0 { 3 } else { 1 }))
      }

      steps.push(lit(if sign == '-' { 3 } else { 1 }))
    }
  }

  Pattern { steps, rest: dark(5), unit_choices: flash_units }
}
