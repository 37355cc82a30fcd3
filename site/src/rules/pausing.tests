import ./character { Character }
import ./notation { read_description }
import ./rhythm { Turns }

fn is_too_fast(text: Str) -> Bool { flashes_too_fast(read_description(text).light.rhythm) }

test is_too_fast {
  "UQ 0.33s"        => true
  "UQ 0.34s"        => false
  "Al.UQ WRG 0.99s" => true
  "Al.UQ WRG 1s"    => false
  "UQ(3) 0.99s"     => true
  "UQ(3) 1s"        => false
  "UQ(4) 10s"       => false
  "IUQ 10s"         => false
  "Fl(4) 1.5s"      => true
  "FFl(4) 1.5s"     => true
  "Mo(H) 1.2s"      => true
  "Fl 0.4s"         => false
  "Iso 0.5s"        => false
  "Al.WR 0.5s"      => false
  "F"               => false
}

// Watches the lamp at every millisecond, for a period and a second more.
fn seems_too_fast(rhythm: Rhythm) -> Bool {
  var flashes = List<Int>(), was_bright = true
  for ms in 0..=rhythm.period + 1000 {
    is_bright = rhythm.intervals[rhythm.index_at(ms)].lamp == :bright
    if is_bright and not was_bright { flashes.push(ms) }
    was_bright = is_bright
  }

  flashes.any(first => flashes.count(flash => first <= flash < first + 1000) > 3)
}

test "a lookout with a stopwatch agrees on which lights are too fast" (
  character: Character,
  turns: Turns,
) {
  // A light is at its fastest in the shortest periods that it fits, so those are the ones to try.
  var tried = 0
  for period in 100..=20_000 by 70 {
    rhythm = Rhythm(character, period, turns) catch _ { continue }
    expect flashes_too_fast(rhythm) == seems_too_fast(rhythm)
    tried += 1
    if tried == 4 { return }
  }
}
