// A chart says how many flashes there are, but not how long each lasts. This file holds everything
// that's assumed about that, as proportions that follow the usual practice for each character.
import ./character { Burst, Character, Groups, Letters, Pace }
import ./definition {
  ends_group, gap_after, is_grouped, heard, keeps_definition, sign_of, spelled, length_of,
  mark_length, has_marks, time_spent,
}
import ./morse
import ./rhythm { Interval }

part proofs/pattern

// Only a fixed and flashing light is ever dim.
pub type Lamp = dark | dim | bright

pub type Units = Int where 1 <= it <= 1000
pub data Step { lamp: Lamp, units: Units }

pub data Pattern {
  steps: List<Step>,
  // The rest ends the pattern. It lasts at least its units, and takes up what's left of the period.
  rest: Step,
  // The lengths in milliseconds that one unit may have, with the most natural first.
  unit_choices: List<Int>,
}

pub fn Pattern.units(self) -> Int { @steps.sum(step => step.units) + @rest.units }

pub spec fn Pattern.is_played_by(self, cycle: [Interval], unit: Int) -> Bool {
  cycle.size == @steps.size + 1
    and (every at, step in @steps {
      cycle[at].lamp == step.lamp and cycle[at].ms == step.units * unit
    })
    and cycle[@steps.size].lamp == @rest.lamp
    and cycle[@steps.size].ms >= @rest.units * unit
}

const flash_units: List<Int> = [500, 400, 300, 250, 200, 150, 100]
const eclipse_units: List<Int> = [1000, 750, 500, 400, 300, 250]

// A long flash lasts two seconds or more, by definition.
pub const long_flash_ms = 2000

// No real isophase or alternating light changes faster than this, and one that did would strobe.
const briefest_half = 250

// An interrupted light flashes for about this part of its period.
const interrupted_percent = 60

// `period` is in milliseconds. It only matters to the characters whose parts grow with it.
pub fn pattern_of(character: Character, period: Int) -> Pattern {
  match character {
    :fixed => Pattern { steps: [], rest: lit(1), unit_choices: [briefest_half] }
    :isophase => Pattern {
      steps: [lit(1)],
      rest: dark(1),
      unit_choices: [max(period / 2, briefest_half)],
    }
    :flashing(groups) => in_groups(groups, lit(1), dark(2), flash_units)
    :fixed_and_flashing(groups) =>
      in_groups(groups, lit(1), Step { lamp: :dim, units: 2 }, flash_units)
    :long_flashing(groups) => in_groups(groups, lit(4), dark(3), [long_flash_ms / 4])
    :occulting(groups) => in_groups(groups, dark(1), lit(2), eclipse_units)
    :quick(pace, burst) => quick_pattern(pace, burst, period)
    :morse(letters) => morse_pattern(letters)
  }
}

// A long flash can't be cut short, so only a long enough period keeps its light mostly dark. Other
// characters are kept so by their proportions.
pub fn shortest_period(character: Character) -> Int {
  if character is :long_flashing(groups) { 2 * long_flash_ms * groups.sum() + 1 } else { 0 }
}

// The limits on the length of a cycle that a pattern's proportions don't see to.
pub spec fn is_allowed(character: Character, length: Int) -> Bool {
  length >= shortest_period(character)
    and (if character is :quick(pace, :continuous) { length * pace.slowest <= 60_000 })
}

fn lit(units: Units) -> Step { Step { lamp: :bright, units } }

fn dark(units: Units) -> Step { Step { lamp: :dark, units } }

// The pause between groups is longer than the gap within one, and the rest is longer again, so that
// someone who's counting can tell where each ends.
fn in_groups(groups: Groups, mark: Step, gap: Step, unit_choices: List<Int>) -> Pattern {
  require 2 <= gap.units <= 3
  claim is_in_groups(result, groups, mark, gap) and result.unit_choices == unit_choices

  pause = Step { ..gap, units: gap.units * 5 / 2 }
  var steps = List<Step>()
  for index, count in groups {
    invariant steps.size == max(0, 2 * groups[..index].sum() - 1)

    if index > 0 { steps.push(pause) }
    steps.append(repeated(mark, gap, count))
  }

  rest_units = if groups.size > 1 {
    gap.units * 4
  } else if steps.size > 1 {
    pause.units
  } else {
    gap.units + 1
  }

  Pattern { steps, rest: Step { ..gap, units: rest_units }, unit_choices }
}

spec fn is_in_groups(pattern: Pattern, groups: Groups, mark: Step, gap: Step) -> Bool {
  pattern.steps.size == 2 * groups.sum() - 1
    and (every at, step in pattern.steps { step == step_in_groups(groups, mark, gap, at) })
    and pattern.rest.lamp == gap.lamp
    and pattern.rest.units > gap.units
    and (if groups.sum() > 1 { pattern.rest.units >= gap.units * 5 / 2 })
    and (if groups.size > 1 { pattern.rest.units > gap.units * 5 / 2 })
}

spec fn step_in_groups(groups: Groups, mark: Step, gap: Step, at: Int) -> Step {
  if at % 2 == 0 { return mark }
  if gap.units <= 3 and ends_group(groups, (at + 1) / 2) {
    Step { ..gap, units: gap.units * 5 / 2 }
  } else {
    gap
  }
}

fn repeated(mark: Step, gap: Step, count: Int) -> List<Step> {
  List.filled_by(2 * count - 1, index => if index % 2 == 0 { mark } else { gap })
}

// Each quick flash takes five units with its gap, so each of these gives a rate that suits the
// pace.
fn quick_units(pace: Pace) -> List<Int> {
  match pace {
    :quick => [200, 180, 160]
    :very_quick => [100, 90, 80]
    :ultra_quick => [70, 50, 40]
  }
}

// The usual time from the start of one quick flash to the start of the next, in milliseconds.
pub fn usual_beat(pace: Pace) -> Int { 5 * quick_units(pace)[0] }

fn quick_pattern(pace: Pace, burst: Burst, period: Int) -> Pattern {
  (flash, gap) = (lit(2), dark(3))
  unit_choices = quick_units(pace)
  match burst {
    :continuous => Pattern { steps: [flash], rest: gap, unit_choices }
    :grouped(groups) => in_groups(groups, flash, gap, unit_choices)
    :interrupted => {
      count = max(3, period * interrupted_percent / 100 / usual_beat(pace))
      Pattern { steps: repeated(flash, gap, count), rest: dark(7), unit_choices }
    }
    :then_long_flash(count) => {
      // A shorter unit would cut the long flash below two seconds.
      unit = unit_choices[0]
      long = long_flash_ms.ceil_div(unit)
      steps = repeated(flash, gap, count) + [gap, lit(long)]
      Pattern { steps, rest: dark(long), unit_choices: [unit] }
    }
  }
}

fn morse_pattern(letters: Letters) -> Pattern {
  claim is_keyed(result.steps, spelled(letters)) and not result.steps.is_empty()
  claim result.rest == dark(5) and result.unit_choices == flash_units

  var steps = List<Step>()
  for at, symbol in letters.bytes {
    code = morse.code_of(symbol)
    for index, sign in code.bytes {
      // The steps so far spell the letters that are done, and the start of this one.
      invariant is_keyed(
        steps,
        spelled(letters.bytes[..at]) + (if index == 0 { "" } else { " " + code.bytes[..index] }),
      )

      if not steps.is_empty() {
        steps.push(dark(if index == 0 { 3 } else { 1 }))
      }

      steps.push(lit(if sign == '-' { 3 } else { 1 }))
    }
  }

  Pattern { steps, rest: dark(5), unit_choices: flash_units }
}
