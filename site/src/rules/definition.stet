// What each character means, as someone with a stopwatch would check it. This is written apart from
// pattern.stet and knows none of its proportions, so any others that fit would do as well.
import ./character { Character, Groups, Pace }
import ./morse { code_of }
import ./pattern { Lamp }
import ./rhythm { Interval, Turns }

// The light goes through its character once in each color, in order, and they share the period
// equally, to the millisecond. A light that doesn't alternate has just one turn.
pub spec fn plays(intervals: [Interval], character: Character, turns: Turns) -> Bool {
  period = length_of(intervals)
  (every interval in intervals { 0 <= interval.turn < turns })
    and (every at in 1..intervals.size { intervals[at - 1].turn <= intervals[at].turn })
    and every turn in 0..turns {
      keeps_definition(in_turn(intervals, turn), character)
        and period / turns <= length_of(in_turn(intervals, turn)) <= (period + turns - 1) / turns
    }
}

pub spec fn in_turn(intervals: [Interval], turn: Int) -> [Interval] {
  intervals.filter(interval => interval.turn == turn)
}

// `cycle` is one period of the light, or one color's share of it if the light alternates.
pub spec fn keeps_definition(cycle: [Interval], character: Character) -> Bool {
  match character {
    :fixed => cycle.size == 1 and cycle[0].lamp == :bright
    // They're equal but for the rounding of a period that doesn't divide evenly.
    :isophase => cycle.size == 2
      and has_marks(cycle, :bright, :dark)
      and (cycle[0].ms - cycle[1].ms).abs() <= 2
    :flashing(groups) => is_grouped(cycle, groups, :bright, :dark) and cycle[0].ms < 2000
    :long_flashing(groups) => is_grouped(cycle, groups, :bright, :dark) and cycle[0].ms >= 2000
    :fixed_and_flashing(groups) => is_grouped(cycle, groups, :bright, :dim) and cycle[0].ms < 2000
    :occulting(groups) => is_grouped(cycle, groups, :dark, :bright)
    :quick(pace, :continuous) =>
      cycle.size == 2 and is_series(cycle, :bright, :dark) and keeps_pace(cycle, 1, pace)
    :quick(pace, :grouped(groups)) => is_grouped(cycle, groups, :bright, :dark)
      and every nth in 1..=cycle.size / 2 {
        ends_group(groups, nth) or keeps_pace(cycle, nth, pace)
      }
    :quick(pace, :interrupted) => cycle.size >= 6
      and is_series(cycle, :bright, :dark)
      and every nth in 1..cycle.size / 2 {
        keeps_pace(cycle, nth, pace) and last_gap(cycle) >= 2 * gap_after(cycle, nth)
      }
    :quick(pace, :then_long_flash(count)) => cycle.size == 2 * count + 2
      and has_marks(cycle, :bright, :dark)
      and time_spent(cycle, :bright) < time_spent(cycle, :dark)
      and (every nth in 1..=count {
        mark_length(cycle, nth) == cycle[0].ms and keeps_pace(cycle, nth, pace)
      })
      and 2000 <= mark_length(cycle, count + 1) <= last_gap(cycle)
    :morse(letters) => has_marks(cycle, :bright, :dark) and any dot: Size {
      " " + heard(cycle[..cycle.size - 1], dot) == spelled(letters) and last_gap(cycle) > 3 * dot
    }
  }
}

// A mark is what a lookout counts: a flash, or an occulting light's eclipse. A gap follows each.
pub spec fn has_marks(cycle: [Interval], mark_lamp: Lamp, gap_lamp: Lamp) -> Bool {
  cycle.size >= 2 and cycle.size % 2 == 0 and every index, interval in cycle {
    interval.lamp == (if index % 2 == 0 { mark_lamp } else { gap_lamp })
  }
}

// The marks are all alike, and take up less of the time than the gaps do.
spec fn is_series(cycle: [Interval], mark_lamp: Lamp, gap_lamp: Lamp) -> Bool {
  has_marks(cycle, mark_lamp, gap_lamp)
    and (every nth in 1..=cycle.size / 2 { mark_length(cycle, nth) == cycle[0].ms })
    and time_spent(cycle, mark_lamp) < time_spent(cycle, gap_lamp)
}

// The marks can be counted off in their groups, and the gap that ends the cycle is the longest.
pub spec fn is_grouped(cycle: [Interval], groups: Groups, mark_lamp: Lamp, gap_lamp: Lamp) -> Bool {
  cycle.size == 2 * groups.sum()
    and is_series(cycle, mark_lamp, gap_lamp)
    and (every nth in 1..groups.sum() { gap_after(cycle, nth) < last_gap(cycle) })
    and every nth in 1..groups.sum() {
      ends_group(groups, nth) or is_spaced_by(cycle, groups, gap_after(cycle, nth))
    }
}

// Every gap within a group has this length, and one that ends a group is at least twice as long.
spec fn is_spaced_by(cycle: [Interval], groups: Groups, gap: Int) -> Bool {
  every nth in 1..=groups.sum() {
    if ends_group(groups, nth) {
      gap_after(cycle, nth) >= 2 * gap
    } else {
      gap_after(cycle, nth) == gap
    }
  }
}

// A list of lights decides its own proportions, so less is asked of its lengths. Only Fl, LFl and
// Oc take them.
pub spec fn can_be_listed(cycle: [Interval], character: Character) -> Bool {
  match character {
    :flashing(groups) => shows_groups(cycle, groups, :bright, :dark)
      and every nth in 1..=groups.sum() { mark_length(cycle, nth) < 2000 }
    :long_flashing(groups) => shows_groups(cycle, groups, :bright, :dark)
      and every nth in 1..=groups.sum() { mark_length(cycle, nth) >= 2000 }
    :occulting(groups) => shows_groups(cycle, groups, :dark, :bright)
    else => false
  }
}

// The marks are as many as the chart says, and take up less of the time than the gaps do.
spec fn shows_groups(cycle: [Interval], groups: Groups, mark_lamp: Lamp, gap_lamp: Lamp) -> Bool {
  cycle.size == 2 * groups.sum()
    and has_marks(cycle, mark_lamp, gap_lamp)
    and time_spent(cycle, mark_lamp) < time_spent(cycle, gap_lamp)
    and pauses_stand_out(cycle, groups)
}

// Each pause after a group is longer than every gap within any group.
pub spec fn pauses_stand_out(cycle: [Interval], groups: Groups) -> Bool {
  every last in 1..=groups.sum() {
    every inner in 1..=groups.sum() {
      if ends_group(groups, last) and not ends_group(groups, inner) {
        gap_after(cycle, last) > gap_after(cycle, inner)
      }
    }
  }
}

// Whether the nth mark, counting from 1, is the last of its group.
pub spec fn ends_group(groups: Groups, nth: Int) -> Bool {
  any done in 1..=groups.size { groups[..done].sum() == nth }
}

// Whether the next flash starts as soon after the nth as the pace asks.
spec fn keeps_pace(cycle: [Interval], nth: Int, pace: Pace) -> Bool {
  beat = mark_length(cycle, nth) + gap_after(cycle, nth)
  pace.slowest * beat <= 60_000 <= pace.fastest * beat
}

// Writes down Morse as it's read. A dash is three dots long, and so is the gap between letters.
pub spec fn heard(intervals: [Interval], dot: Int) -> [u8] {
  intervals.flat_map(interval => sign_of(interval.lamp, interval.ms, dot))
}

pub spec fn sign_of(lamp: Lamp, length: Int, dot: Int) -> [u8] {
  if length == dot {
    return if lamp == :bright { "." } else { "" }
  }

  if length == 3 * dot {
    return if lamp == :bright { "-" } else { " " }
  }

  "?"
}

// The code of each letter, with a space before it.
pub spec fn spelled(letters: [u8]) -> [u8] {
  letters.flat_map(symbol => if symbol is 'A'..='Z' | '0'..='9' {
    " " + code_of(symbol).bytes
  } else {
    "?"
  })
}

pub spec fn mark_length(cycle: [Interval], nth: Int) -> Int { cycle.get(2 * nth - 2)?.ms else 0 }

pub spec fn gap_after(cycle: [Interval], nth: Int) -> Int { cycle.get(2 * nth - 1)?.ms else 0 }

spec fn last_gap(cycle: [Interval]) -> Int { cycle.last()?.ms else 0 }

pub spec fn time_spent(cycle: [Interval], lamp: Lamp) -> Int {
  cycle.sum(interval => if interval.lamp == lamp { interval.ms } else { 0 })
}

pub spec fn length_of(cycle: [Interval]) -> Int { cycle.sum(interval => interval.ms) }
