import ./character { Count, Groups, Pace }
import ./helpers { signed }

fn flashes(rhythm: Rhythm) -> List<Int> {
  rhythm.intervals.filter(interval => interval.lamp == :bright).map(interval => interval.ms)
}

expect signed(Rhythm(:flashing([3]), 15_000).intervals) == [500, -1000, 500, -1000, 500, -11_500]
expect signed(Rhythm(:flashing([2, 1]), 6000).intervals) == [300, -600, 300, -1500, 300, -3000]
expect signed(Rhythm(:long_flashing([1]), 10_000).intervals) == [2000, -8000]
expect signed(Rhythm(:long_flashing([2]), 10_000).intervals) == [2000, -1500, 2000, -4500]
expect signed(Rhythm(:occulting([2]), 10_000).intervals) == [-1000, 2000, -1000, 6000]
expect signed(Rhythm(:isophase, 2500).intervals) == [1250, -1250]
expect signed(Rhythm(:quick(:quick, :continuous), none).intervals) == [400, -600]

expect signed(Rhythm(:quick(:very_quick, :grouped([3])), 5000).intervals)
  == [200, -300, 200, -300, 200, -3800]

expect signed(Rhythm(:morse("A"), 8000).intervals) == [500, -500, 1500, -5500]
expect signed(Rhythm(:morse("EE"), 8000).intervals) == [500, -1500, 500, -5500]

expect flashes(Rhythm(:quick(:quick, :then_long_flash(6)), 15_000))
  == [400, 400, 400, 400, 400, 400, 2000]

expect flashes(Rhythm(:quick(:quick, :interrupted), 10_000)).size == 6

expect Rhythm(:fixed_and_flashing([1]), 5000).intervals.map(interval => interval.lamp)
  == [:bright, :dim]

expect Rhythm(:flashing([9]), 2000) fails Misfit.period_too_short
expect Rhythm(:long_flashing([1]), 3000) fails Misfit.period_too_short
expect Rhythm(:isophase, 100) fails Misfit.period_too_short
expect Rhythm(:fixed, 400, turns: 2) fails Misfit.period_too_short
expect Rhythm(:quick(:quick, :continuous), 10_000) fails Misfit.period_too_long
expect Rhythm(:fixed, 5000) fails Misfit.period_on_fixed_light

test "long flashes are refused a period that would leave them lit for half of it" {
  expect Rhythm(:long_flashing([1]), 4000) fails Misfit.period_too_short
  expect signed(Rhythm(:long_flashing([1]), 4010).intervals) == [2000, -2010]
  expect Rhythm(:long_flashing([5]), 20_000) fails Misfit.period_too_short
  expect Rhythm(:long_flashing([1]), 8000, turns: 2) fails Misfit.period_too_short
}

test "the period that's assumed for long flashes leaves them mostly dark" {
  expect Rhythm(:long_flashing([8]), none).period == 35_000
  expect Rhythm(:long_flashing([30]), none) fails Misfit.too_many_flashes
}

// Some of these flashes would come 376 ms apart, which is under 160 a minute.
expect Rhythm(:quick(:ultra_quick, :continuous), 2630, turns: 7) fails Misfit.period_too_long

fn is_accepted(character: Character, period: Period) -> Bool {
  _ = Rhythm(character, period) catch _ { return false }
  true
}

test "each character takes every period from its shortest to its longest, and no other" {
  (character, shortest, longest) = each(
    (Character.flashing([1]), 400, longest_period),
    (Character.flashing([3]), 1200, longest_period),
    (Character.flashing([2, 1]), 1800, longest_period),
    (Character.fixed_and_flashing([1]), 400, longest_period),
    (Character.long_flashing([1]), 4010, longest_period),
    (Character.long_flashing([2]), 9000, longest_period),
    (Character.long_flashing([4]), 16_010, longest_period),
    (Character.occulting([1]), 1000, longest_period),
    (Character.occulting([2]), 2250, longest_period),
    (Character.isophase, 500, longest_period),
    (Character.quick(:quick, :continuous), 800, 1200),
    (Character.quick(:very_quick, :continuous), 400, 750),
    (Character.quick(:ultra_quick, :continuous), 200, 370),
    (Character.quick(:quick, :grouped([3])), 3040, longest_period),
    (Character.quick(:quick, :interrupted), 3040, longest_period),
    (Character.quick(:quick, :then_long_flash(6)), 10_000, longest_period),
    (Character.morse("A"), 1000, longest_period),
  )

  // A period can be typed to a hundredth of a second.
  for period in 100..=longest_period by 10 {
    expect is_accepted(character, period) == (shortest <= period <= longest)
  }
}

test "three colors share a period that doesn't divide by three" {
  rhythm = Rhythm(:fixed, 10_000, turns: 3)
  expect rhythm.intervals.map(interval => (interval.turn, interval.ms))
    == [(0, 3333), (1, 3333), (2, 3334)]
}

test "each interval starts on its millisecond, in every period" {
  rhythm = Rhythm(:flashing([3]), 15_000)
  expect [0, 499, 500, 1500, 3499, 3500, 14_999, 15_000].map(ms => rhythm.index_at(ms))
    == [0, 0, 1, 2, 4, 5, 5, 0]
}

test "a flashing light can be counted, and is mostly dark" (groups: Groups, period: Period) {
  rhythm = Rhythm(:flashing(groups), period) catch _ {
    // Half a second for each flash and a second for each group is always enough.
    expect period < groups.sum(count => 500 * count + 1000)
    return
  }

  // Count as a lookout would, starting a new group after any gap that's over two flashes long.
  flash = rhythm.intervals[0].ms
  var counted = List<Int>(), count = 0
  for interval in rhythm.intervals {
    if interval.lamp == :bright {
      count += 1
    } else if interval.ms > 2 * flash {
      counted.push(count)
      count = 0
    }
  }

  expect counted == groups.map(each => Int(each))
  expect time_in(rhythm.intervals, :bright) < time_in(rhythm.intervals, :dark)
}

test "an occulting light is mostly lit" (count: Count) {
  rhythm = Rhythm(:occulting([count]), none)
  expect rhythm.intervals.count(interval => interval.lamp == :dark) == count
  expect time_in(rhythm.intervals, :bright) > time_in(rhythm.intervals, :dark)
}

test "quick flashes keep to their rate, however tight the period" (pace: Pace, period: Period) {
  rhythm = Rhythm(:quick(pace, :grouped([9])), period) catch _ {
    expect period < 10 * usual_beat(pace)
    return
  }

  expect flashes(rhythm).size == 9
  expect pace.slowest <= 60_000 / rhythm.start_of(2) <= pace.fastest
}
