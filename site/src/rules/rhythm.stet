// Turns a character and a period into intervals of light and dark. All times are whole
// milliseconds, so nothing is lost to rounding.
import ./character { Character }
import ./definition { in_turn, keeps_definition, length_of, plays, time_spent }
import ./flaw { fits, flaw_in }
import ./pattern {
  Lamp, Pattern, is_allowed, keeps_its_definition, pattern_of, shortest_period, usual_beat,
}

pub const longest_period = 120_000

pub type Period = Int where 100 <= it <= longest_period

// An alternating light goes through its pattern once in each color. Any other has just one turn.
pub type Turns = Int where 1 <= it <= 8

pub data Interval { lamp: Lamp, ms: Int, turn: Int = 0 }

// The lengths follow from the chart, or are assumed, or were copied from the list of lights.
pub type Source = charted | assumed | listed

pub type Rhythm {
  pub readonly period: Period,
  pub readonly intervals: List<Interval>,
  pub readonly is_period_assumed: Bool,
  pub readonly source: Source,
}
  // Light and dark add up exactly to the period, and none of them is squeezed out to make it so.
  claim @intervals.sum(interval => interval.ms) == @period
  claim every interval in @intervals { interval.ms > 0 }
  // The label on her lengths never hides an assumed period.
  claim if @source == :listed { not @is_period_assumed }

pub type Misfit = too_many_flashes | period_too_short | period_too_long | period_on_fixed_light

pub fn Rhythm.new(character: Character, stated: Period?, turns: Turns = 1) -> Rhythm {
  claim if succeeds and stated is some(period) { result.period == period }
  claim if succeeds and not is_steady(character, turns) {
    result.is_period_assumed == (stated is none)
  }

  // Only a steady light, or an isophase one with a period, has lengths that follow from the chart.
  claim if succeeds and result.source != :assumed {
    result.source == :charted
      and turns == 1
      and (character == :fixed or (character == :isophase and stated is not none))
  }

  // Every character keeps to its own definition, in each color, at every period that's accepted.
  claim if succeeds { plays(result.intervals, character, turns) }

  // The lengths that aren't labeled are exact. A period that's typed is always even.
  claim if succeeds and character == :isophase and turns == 1 and result.period % 2 == 0 {
    result.intervals.size == 2 and result.intervals[0].ms == result.intervals[1].ms
  }

  if stated is not none and is_steady(character, turns) { fail Misfit.period_on_fixed_light }
  period = stated else usual_period(character, turns)
  check_period(character, period, turns)
  is_guess = stated is none and not is_steady(character, turns)
  is_exact = turns == 1 and character is :fixed | :isophase
  Rhythm {
    period,
    intervals: take_turns(character, period, turns),
    is_period_assumed: is_guess,
    source: if is_guess or not is_exact { :assumed } else { :charted },
  }
}

// Fails with the first flaw in the lengths.
pub fn Rhythm.listed(character: Character, period: Period, lengths: [Interval]) -> Rhythm {
  require character is :flashing(_) | :long_flashing(_) | :occulting(_)
  claim succeeds == fits(lengths, character, period)

  if flaw_in(lengths, character, period) is some(flaw) { fail flaw }
  Rhythm { period, intervals: lengths, is_period_assumed: false, source: :listed }
}

fn is_steady(character: Character, turns: Turns) -> Bool { character == :fixed and turns == 1 }

fn check_period(character: Character, period: Period, turns: Turns) {
  if longest_period < shortest_period(character) * turns { fail Misfit.too_many_flashes }
  if period < shortest_period(character) * turns { fail Misfit.period_too_short }
  if character is :quick(pace, :continuous) and period * pace.slowest > 60_000 * turns {
    fail Misfit.period_too_long
  }
}

// The period to show when the chart gives none, as it often doesn't for a buoy.
fn usual_period(character: Character, turns: Turns) -> Period {
  one_turn = match character {
    :quick(pace, :continuous) => usual_beat(pace)
    :quick(_, :interrupted) => 10_000
    :fixed | :isophase => 4000
    else => {
      pattern = pattern_of(character, 0)
      max(pattern.units() * pattern.unit_choices[0], shortest_period(character)).ceil_div(5000)
        * 5000
    }
  }

  (one_turn * turns).clamp(100, longest_period)
}

fn take_turns(character: Character, period: Period, turns: Turns) -> List<Interval> {
  proved require is_allowed(character, period / turns)
    and is_allowed(character, period.ceil_div(turns))
  claim if succeeds { plays(result, character, turns) }
  claim if succeeds and character == :isophase and turns == 1 {
    result.size == 2 and result[0].ms == period / 2
  }

  claim if succeeds { result.sum(interval => interval.ms) == period }
  claim if succeeds {
    every interval in result { interval.ms > 0 }
  }

  pattern = pattern_of(character, period / turns)
  var intervals = List<Interval>()
  for turn in 0..turns {
    invariant length_of(intervals) == period * turn / turns
    invariant every at in 1..intervals.size { intervals[at - 1].turn <= intervals[at].turn }
    invariant every done in 0..turn {
      period / turns <= length_of(in_turn(intervals, done)) <= period.ceil_div(turns)
    }

    invariant every interval in intervals { 0 <= interval.turn < turn }
    invariant every done in 0..turn { keeps_definition(in_turn(intervals, done), character) }

    share = period * (turn + 1) / turns - period * turn / turns
    cycle = fit(pattern, share, turn)
    prove period / turns <= share <= period.ceil_div(turns)
    prove every unit in pattern.unit_choices {
      if pattern.is_played_by(cycle, unit) { keeps_definition(cycle, character) }
    } by {
      keeps_its_definition(character, period / turns, pattern, unit, cycle)
    }

    spec (before, added) = (intervals, cycle)
    intervals.append(cycle)
    prove identical(in_turn(intervals, turn), added)
    prove every done in 0..turn { identical(in_turn(intervals, done), in_turn(before, done)) }
  }

  intervals
}

fn fit(pattern: Pattern, length: Int, turn: Int) -> List<Interval> {
  claim if succeeds { result.sum(interval => interval.ms) == length }
  claim if succeeds {
    every interval in result { interval.ms > 0 }
  }

  claim if succeeds {
    (any unit in pattern.unit_choices { pattern.is_played_by(result, unit) })
      and every interval in result { interval.turn == turn }
  }

  unit = pattern.unit_choices.first_where(ms => ms > 0 and ms * pattern.units() <= length)
    else fail Misfit.period_too_short
  var intervals = List<Interval>(), left = length
  for index, step in pattern.steps {
    invariant left == length - unit * pattern.steps[..index].sum(done => done.units)

    intervals.push(Interval { lamp: step.lamp, ms: step.units * unit, turn })
    left -= step.units * unit
  }

  intervals.push(Interval { lamp: pattern.rest.lamp, ms: left, turn })
  intervals
}

// When an interval begins, counted from the start of the period.
pub fn Rhythm.start_of(self, index: Int) -> Int { @intervals[..index].sum(interval => interval.ms) }

// Which interval is showing, this long after the light first started.
pub fn Rhythm.index_at(self, elapsed: Int) -> Int {
  claim 0 <= result < @intervals.size
  claim @intervals[..result].sum(interval => interval.ms) <= elapsed.floor_mod(@period)
  claim @intervals[..result + 1].sum(interval => interval.ms) > elapsed.floor_mod(@period)

  moment = elapsed.floor_mod(@period)
  var end = 0
  for index, interval in @intervals {
    end += interval.ms
    if moment < end { return index }
  }

  panic("the intervals add up to the period")
}

// How long the lamp spends in this state.
pub fn time_in(intervals: [Interval], lamp: Lamp) -> Int {
  claim result == time_spent(intervals, lamp)

  intervals.filter(interval => interval.lamp == lamp).sum(interval => interval.ms)
}
