// Why each pattern keeps its character's definition, whichever of its units it's played in.
part of pattern

pub proof fn keeps_its_definition(
  character: Character,
  period: Int,
  pattern: Pattern,
  unit: Int,
  cycle: [Interval],
) {
  require 0 <= period <= 120_000 and identical(pattern, pattern_of(character, period))
  require pattern.unit_choices.has(unit) and pattern.is_played_by(cycle, unit)
  require period <= length_of(cycle) <= period + 1 and is_allowed(character, length_of(cycle))
  claim keeps_definition(cycle, character)

  match character {
    :fixed => {}
    :isophase => {}
    :flashing(groups) => {
      groups_can_be_counted(pattern, groups, lit(1), dark(2), unit, cycle)
    }
    :fixed_and_flashing(groups) => {
      groups_can_be_counted(pattern, groups, lit(1), Step { lamp: :dim, units: 2 }, unit, cycle)
    }
    :long_flashing(groups) => {
      groups_can_be_counted(pattern, groups, lit(4), dark(3), unit, cycle)
    }
    :occulting(groups) => {
      groups_can_be_counted(pattern, groups, dark(1), lit(2), unit, cycle)
    }
    :quick(pace, :continuous) => { short_marks_take_less_time(cycle, :bright, :dark) }
    :quick(pace, :grouped(groups)) => {
      groups_can_be_counted(pattern, groups, lit(2), dark(3), unit, cycle)
    }
    :quick(pace, :interrupted) => { short_marks_take_less_time(cycle, :bright, :dark) }
    :quick(pace, :then_long_flash(count)) => { short_marks_take_less_time(cycle, :bright, :dark) }
    :morse(_) => {
      sounds_the_same(pattern.steps, cycle[..cycle.size - 1], unit)
    }
  }
}

proof fn groups_can_be_counted(
  pattern: Pattern,
  groups: Groups,
  mark: Step,
  gap: Step,
  unit: Int,
  cycle: [Interval],
) {
  require mark.lamp != gap.lamp and 2 <= gap.units <= 3 and unit > 0
  require is_in_groups(pattern, groups, mark, gap) and pattern.is_played_by(cycle, unit)
  require mark.units < gap.units or 2 * groups.sum() * (mark.units * unit) < length_of(cycle)
  claim is_grouped(cycle, groups, mark.lamp, gap.lamp) and cycle[0].ms == mark.units * unit
  claim every nth in 1..=groups.sum() { mark_length(cycle, nth) == mark.units * unit }
  claim every nth in 1..=groups.sum() {
    ends_group(groups, nth) or gap_after(cycle, nth) == gap.units * unit
  }

  prove every nth in 1..=groups.sum() { mark_length(cycle, nth) == mark.units * unit }
  prove ends_group(groups, groups.sum())
  prove every nth in 1..groups.sum() {
    gap_after(cycle, nth)
      == (if ends_group(groups, nth) { gap.units * 5 / 2 } else { gap.units }) * unit
  }

  if mark.units < gap.units {
    short_marks_take_less_time(cycle, mark.lamp, gap.lamp)
  } else {
    time_of_equal_marks(cycle, mark.lamp, gap.lamp, mark.units * unit)
  }
}

proof fn short_marks_take_less_time(cycle: [Interval], mark_lamp: Lamp, gap_lamp: Lamp) {
  require mark_lamp != gap_lamp and has_marks(cycle, mark_lamp, gap_lamp)
  require cycle[0].ms < cycle[1].ms
  require every nth in 1..=cycle.size / 2 { mark_length(cycle, nth) <= gap_after(cycle, nth) }
  claim time_spent(cycle, mark_lamp) < time_spent(cycle, gap_lamp)

  if cycle.size > 2 {
    short_marks_take_less_time(cycle[..cycle.size - 2], mark_lamp, gap_lamp)
  }
}

proof fn time_of_equal_marks(cycle: [Interval], mark_lamp: Lamp, gap_lamp: Lamp, ms: Int) {
  require mark_lamp != gap_lamp and has_marks(cycle, mark_lamp, gap_lamp)
  require every nth in 1..=cycle.size / 2 { mark_length(cycle, nth) == ms }
  claim time_spent(cycle, mark_lamp) == cycle.size / 2 * ms
  claim time_spent(cycle, mark_lamp) + time_spent(cycle, gap_lamp) == length_of(cycle)

  if cycle.size > 2 {
    time_of_equal_marks(cycle[..cycle.size - 2], mark_lamp, gap_lamp, ms)
  }
}

// Flashes and gaps take turns, starting and ending with a flash, and make these signs.
spec fn is_keyed(steps: [Step], signs: [u8]) -> Bool {
  if steps.is_empty() { return signs.is_empty() }
  steps.size % 2 == 1
    and (every at, step in steps {
      step.lamp == (if at % 2 == 0 { Lamp.bright } else { Lamp.dark })
    })
    and " " + signs_of(steps) == signs
}

spec fn signs_of(steps: [Step]) -> [u8] {
  steps.flat_map(step => sign_of(step.lamp, step.units, 1))
}

proof fn sounds_the_same(steps: [Step], intervals: [Interval], unit: Int) {
  require unit > 0 and intervals.size == steps.size
  require every at, step in steps {
    intervals[at].lamp == step.lamp and intervals[at].ms == step.units * unit
  }

  claim heard(intervals, unit) == signs_of(steps)

  if steps.last() is some(last) {
    sounds_the_same(steps[..steps.size - 1], intervals[..steps.size - 1], unit)
  }
}
