// Checks lengths from the list of lights against what the chart says of that light.
import ./character { Character, Groups }
import ./definition { can_be_listed, ends_group, length_of, pauses_stand_out }
import ./pattern { Lamp, long_flash_ms }
import ./rhythm { Interval, Period, time_in }

// A mark is a flash, or an occulting light's eclipse, and a gap follows each.
pub type Flaw =
  | wrong_count(given: Int, wanted: Int)
  | wrong_lamp(index: Int, wanted: Lamp)
  | zero_length
  | wrong_total(ms: Int)
  | flash_too_long
  | long_flash_too_short
  | marks_outlast_gaps
  | pause_too_short

pub spec fn fits(cycle: [Interval], character: Character, period: Period) -> Bool {
  (every interval in cycle { interval.ms > 0 })
    and length_of(cycle) == period
    and can_be_listed(cycle, character)
}

pub fn flaw_in(cycle: [Interval], character: Character, period: Period) -> Flaw? {
  require character is :flashing(_) | :long_flashing(_) | :occulting(_)
  claim (result is none) == fits(cycle, character, period)

  :flashing(groups) | :long_flashing(groups) | :occulting(groups) =
    character else panic("no other character takes lengths")
  (mark, gap) = if character is :occulting(_) {
    (Lamp.dark, Lamp.bright)
  } else {
    (Lamp.bright, Lamp.dark)
  }

  if flaw_in_order(cycle, groups, mark, gap) is some(flaw) { return flaw }
  if cycle.any(interval => interval.ms <= 0) { return :zero_length }
  total = cycle.sum(interval => interval.ms)
  if total != period { return :wrong_total(total) }

  has_long = cycle.any(it => it.lamp == :bright and it.ms >= long_flash_ms)
  has_short = cycle.any(it => it.lamp == :bright and it.ms < long_flash_ms)
  if character is :flashing(_) and has_long { return :flash_too_long }
  if character is :long_flashing(_) and has_short { return :long_flash_too_short }
  if time_in(cycle, mark) >= time_in(cycle, gap) { return :marks_outlast_gaps }
  if has_clear_pauses(cycle, groups) { none } else { :pause_too_short }
}

fn flaw_in_order(cycle: [Interval], groups: Groups, mark: Lamp, gap: Lamp) -> Flaw? {
  count = 2 * groups.sum()
  if cycle.size != count { return :wrong_count(cycle.size, count) }
  for index, interval in cycle {
    wanted = if index % 2 == 0 { mark } else { gap }
    if interval.lamp != wanted { return :wrong_lamp(index, wanted) }
  }

  none
}

// The gaps are what tell a lookout where a group ends.
fn has_clear_pauses(cycle: [Interval], groups: Groups) -> Bool {
  require cycle.size == 2 * groups.sum()
  claim result == pauses_stand_out(cycle, groups)

  numbers = List.filled_by(groups.sum(), index => index + 1)
  pauses = numbers.filter(nth => is_last_of_group(groups, nth))
  within = numbers.filter(nth => not is_last_of_group(groups, nth))
  prove every nth in 1..=groups.sum() {
    numbers[nth - 1] == nth
      and (if ends_group(groups, nth) { pauses.has(nth) } else { within.has(nth) })
  }

  pauses.all(last => within.all(inner => cycle[2 * last - 1].ms > cycle[2 * inner - 1].ms))
}

fn is_last_of_group(groups: Groups, nth: Int) -> Bool {
  claim result == ends_group(groups, nth)

  var total = 0
  for count in groups {
    total += count
    if total == nth { return true }
  }

  false
}
