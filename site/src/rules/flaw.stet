// Checks lengths from the list of lights against what the chart says of that light.
import ./character { Character, Groups }
import ./definition { can_be_listed, ends_group, gap_after, is_spaced_by, length_of, time_spent }
import ./pattern { Lamp, long_flash_ms }
import ./rhythm { Interval, Period }

// A mark is a flash, or an occulting light's eclipse, and a gap follows each.
pub type Flaw =
  | wrong_count(given: Int, wanted: Int)
  | wrong_lamp(index: Int, wanted: Lamp)
  | zero_length
  | wrong_total(ms: Int)
  | flash_too_long
  | long_flash_too_short
  | marks_outlast_gaps
  | marks_differ
  | last_gap_not_longest
  | gaps_differ
  | pause_too_short

pub spec fn fits(cycle: [Interval], character: Character, period: Period) -> Bool {
  (every interval in cycle { interval.ms > 0 })
    and length_of(cycle) == period
    and can_be_listed(cycle, character)
}

pub fn flaw_in(cycle: [Interval], character: Character, period: Period) -> Flaw? {
  require character is :flashing(_) | :long_flashing(_) | :occulting(_)
  claim (result is none) == fits(cycle, character, period)

  :flashing(groups) | :long_flashing(groups) | :occulting(groups) =
    character else panic("no other character takes lengths")
  (mark, gap) = if character is :occulting(_) {
    (Lamp.dark, Lamp.bright)
  } else {
    (Lamp.bright, Lamp.dark)
  }

  if flaw_in_order(cycle, groups, mark, gap) is some(flaw) { return flaw }
  if cycle.any(interval => interval.ms <= 0) { return :zero_length }
  total = cycle.sum(interval => interval.ms)
  if total != period { return :wrong_total(total) }

  is_long = cycle[0].ms >= long_flash_ms
  if character is :flashing(_) and is_long { return :flash_too_long }
  if character is :long_flashing(_) and not is_long { return :long_flash_too_short }
  if time_in(cycle, mark) >= time_in(cycle, gap) { return :marks_outlast_gaps }
  if cycle.any(it => it.lamp == mark and it.ms != cycle[0].ms) { return :marks_differ }
  flaw_in_gaps(cycle, groups)
}

fn flaw_in_order(cycle: [Interval], groups: Groups, mark: Lamp, gap: Lamp) -> Flaw? {
  count = 2 * groups.sum()
  if cycle.size != count { return :wrong_count(cycle.size, count) }
  for index, interval in cycle {
    wanted = if index % 2 == 0 { mark } else { gap }
    if interval.lamp != wanted { return :wrong_lamp(index, wanted) }
  }

  none
}

fn time_in(cycle: [Interval], lamp: Lamp) -> Int {
  claim result == time_spent(cycle, lamp)

  cycle.filter(interval => interval.lamp == lamp).sum(interval => interval.ms)
}

// The gaps are what tell a lookout where a group ends, and where the period does.
fn flaw_in_gaps(cycle: [Interval], groups: Groups) -> Flaw? {
  require cycle.size == 2 * groups.sum()
  claim (result is none) == every nth in 1..groups.sum() {
    gap_after(cycle, nth) < gap_after(cycle, groups.sum())
      and (ends_group(groups, nth) or is_spaced_by(cycle, groups, gap_after(cycle, nth)))
  }

  gaps = List.filled_by(groups.sum(), index => cycle[2 * index + 1].ms)
  last = gaps.size - 1
  if gaps[..last].any(gap => gap >= gaps[last]) { return :last_gap_not_longest }

  ends = List.filled_by(groups.size, index => groups[..index + 1].sum())
  is_pause = List.filled_by(gaps.size, index => ends.has(index + 1))
  prove every nth in 1..=gaps.size {
    is_pause[nth - 1] == ends_group(groups, nth) and gaps[nth - 1] == gap_after(cycle, nth)
  }

  within = gaps[try is_pause.find(false)]
  for index, gap in gaps {
    if is_pause[index] and gap < 2 * within { return :pause_too_short }
    if not is_pause[index] and gap != within { return :gaps_differ }
  }

  none
}
