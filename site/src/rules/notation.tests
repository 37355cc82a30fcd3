import ./helpers { Tenths, light_in, written }
import ./light { Range }

test "the trainee's light is read, however the chart spaces it" {
  text = each(
    "Fl(3) WRG 15s 21m 15-11M",
    "Fl(3)WRG.15s21m15-11M",
    "‘Fl (3) W.R.G. 15 sec, 21 m, 15 – 11 M’",
    "fl(3) wrg 15s 21m 11-15nm",
    "Fl(3) WRG 21m 15/11M 15s",
    "'Fl(3) WRG 15s 21m 15-11M'",
    "Fl(3) WRG 21m 15-11M 15s",
  )

  light = light_in(text)
  expect light.character == :flashing([3]) and light.colors == [:white, :red, :green]
  expect light.rhythm.period == 15_000 and light.height == 2100
  expect light.ranges == :span(Range { least: 110, most: 150 })
}

test "an invisible character counts as a space" {
  light = light_in("Fl 5s\u{200b}21m 10M")
  expect light.rhythm.period == 5000 and light.height == 2100
  expect light.ranges == :span(Range { least: 100, most: 100 })
}

test "each part is kept as it was written" {
  parts = read_description("Dir Oc(2)WR.7,5s85ft12/9M(occas)").parts
  expect parts.map(part => part.written)
    == ["Dir", "Oc(2)", "WR", "7,5s", "85ft", "12/9M", "(occas)"]
  expect parts.map(part => part.topic)
    == [:remark(:directional), :character, :colors, :period, :feet, :range, :remark(:occasional)]
}

expect light_in("Fl 10s").colors == [:white]
expect light_in("Fl.R.2.5s").rhythm.period == 2500
expect light_in("Fl 2,25s 7,5m").rhythm.period == 2250 and light_in("Fl 7,5m").height == 750
expect light_in("Fl WR 12,5/9,5M").ranges == :per_color([125, 95])
expect light_in("Fl WR 12,5-9M").ranges == :span(Range { least: 90, most: 125 })
expect light_in("Fl 100ft").height == 3048
expect light_in("Fl 15m").ranges is none and light_in("Fl 15M").height is none
expect light_in("Fl WR 12/9M").ranges == :per_color([120, 90])
expect light_in("F Or").colors == [:orange] and light_in("F.Vi").colors == [:violet]
expect light_in("Al.Oc.BuY.3s").rhythm.intervals.map(interval => interval.turn) == [0, 0, 1, 1]

expect light_in("Al WRWG 20s").rhythm.intervals.map(interval => interval.ms)
  == [5000, 5000, 5000, 5000]

test "Ldg and (sync) are remarks, which leave the light as it was" {
  leading = read_description("Ldg Oc.R.4s12m8M(sync)")
  expect leading.light == light_in("Oc.R.4s12m8M")
  expect leading.parts[0].topic == :remark(:leading)
  expect leading.parts.last()?.topic == :remark(:synchronized)
}

const color_letters: List<Text> = ["W", "Y", "Am", "Or", "R", "G", "Bu", "Vi"]

test "any character, with any colors and ranges, is read as it was written" (
  character: Character,
  first: (Color, Tenths),
  others: List<(Color, Tenths)>,
  decimeters: Tenths,
  is_dotted: Bool,
) {
  var shown: List<(Color, Tenths)> = [first]
  for other in others {
    if not shown.any(earlier => earlier.0 == other.0) { shown.push(other) }
  }

  letters = shown.map(((color, _)) => color_letters[Int(color)]).join("")
  ranges = shown.map(((_, tenths)) => "{tenths / 10}.{tenths % 10}").join("/")
  height = "{decimeters / 10}.{decimeters % 10}m"
  text = [written(character), letters, height, "{ranges}M"].join(if is_dotted { "." } else { " " })
  light = light_in(text) catch problem {
    // Only this many long flashes can be too many for the longest period.
    expect problem.message.starts_with("So many flashes don't fit")
    expect character is :long_flashing(groups) and groups.sum() > 26
    return
  }

  expect light.character == character and not light.is_alternating
  expect light.colors == shown.map(each => each.0) and light.height == decimeters * 10
  for (color, tenths) in shown {
    expect light.range_of(color) == Range { least: tenths, most: tenths }
  }
}
