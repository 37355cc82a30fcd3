import ./character { Character }
import ./entry { read_entry }
import ./rhythm { Turns }

fn is_too_fast(text: Str) -> Bool {
  flashes_too_fast(read_entry(text).map(it => Blinking(it.light.rhythm, it.light.colors)))
}

test is_too_fast {
  "UQ 0.33s"                          => true
  "UQ 0.34s"                          => false
  "Al.UQ WRG 0.99s"                   => true
  "Al.UQ WRG 1s"                      => false
  "UQ(3) 0.99s"                       => true
  "UQ(3) 1s"                          => false
  "UQ(4) 10s"                         => false
  "IUQ 10s"                           => false
  "Fl(4) 1.5s"                        => true
  "FFl(4) 1.5s"                       => true
  "Mo(H) 1.2s"                        => true
  "Fl 0.4s"                           => false
  "Iso 0.5s"                          => false
  "Al.WR 0.5s"                        => true
  "Al.WR 0.66s"                       => true
  "Al.WR 0.67s"                       => false
  "Al.WWR 0.75s"                      => false
  "Al.WR 8s 36m 18/14M"               => false
  "Al.WR 1s & Q.G"                    => false
  "Al.WR 1s & VQ.G"                   => true
  "F"                                 => false
  "VQ & Q.R"                          => false
  "2VQ(vert)"                         => false
  "VQ & VQ.R"                         => true
  "Fl 5s & UQ 0.2s"                   => true
  "Q & Q & Q"                         => false
  "Q & Q & VQ"                        => true
  "UQ 0.34s & Fl 120s"                => true
  "UQ 0.34s & F & F.R"                => false
  "UQ 0.34s & F & Al.WR 0.5s"         => true
  "VQ(3) 5s & VQ(9) 10s"              => true
  "Fl(2) 10s & Fl(2) 10s & Fl(2) 10s" => false
}

// Watches at every millisecond, for a period and a second more, and counts each time that a color
// comes into view. Only those in `reaching` reach the ship.
fn most_seen(rhythm: Rhythm, colors: [Color], reaching: [Color]) -> Int {
  var flashes = List<Int>(), before: Color? = none
  for ms in 0..=rhythm.period + 1000 {
    interval = rhythm.intervals[rhythm.index_at(ms)]
    color = colors[interval.turn]
    seen: Color? = if interval.lamp == :bright and reaching.has(color) { color } else { none }
    if ms > 0 and seen is not none and seen != before { flashes.push(ms) }
    before = seen
  }

  flashes.map(first => flashes.count(flash => first <= flash < first + 1000)).max() else 0
}

test "a lookout with a stopwatch agrees on which lights are too fast" (
  character: Character,
  turns: Turns,
) {
  // A light is at its fastest in the shortest periods that it fits, so those are the ones to try.
  var tried = 0
  for period in 100..=20_000 by 70 {
    rhythm = Rhythm(character, period, turns) catch _ { continue }
    (blinking, counted) = (Blinking(rhythm, Color.all), most_seen(rhythm, Color.all, Color.all))
    expect most_in_a_second(blinking) == counted
    expect flashes_too_fast([blinking]) == (counted > 3)
    expect flashes_too_fast([blinking, blinking]) == (counted > 1)
    tried += 1
    if tried == 4 { return }
  }
}

type Few = Color where it is :white | :red | :green
type Alternation = List<Few> where 2 <= it.size <= 8
type Hundredths = Int where 20 <= it <= 60

test "an alternating light waits for Play just when some ship would see it change too often" (
  colors: Alternation,
  turn: Hundredths,
) {
  period = turn * colors.size
  letters = colors.map(color => Text(color.letters)).join("")
  text =
    "Al.{each("F", "Fl", "Oc", "Iso", "UQ")} {letters} {period / 100}.{(period % 100).zero_pad(2)}s"
  light = (read_entry(text) catch _ { return })[0].light
  views: List<List<Color>> = [[:white], [:red], [:white, :red], [:white, :red, :green]]
  most = views.map(reaching => most_seen(light.rhythm, light.colors, reaching)).max() else 0
  for (beside, adds) in [("F", 0), ("Q", 1), ("VQ", 2), ("UQ 0.34s", 3)] {
    expect is_too_fast("{text} & {beside}") == (most + adds > 3)
  }
}
