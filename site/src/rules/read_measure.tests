import ./helpers { Tenths, light_in }
import ./light { Colors, Range, distinct }

test "the numbers that are written are the numbers that are read" (
  seconds: u8,
  meters: u8,
  miles: u8,
) {
  (period, range) = (5 + Int(seconds) % 116, 1 + Int(miles) % 99)
  light = light_in("Fl(2)G.{period}s{meters}m{range}M")
  expect light.rhythm.period == period * 1000 and light.height == Int(meters) * 100
  expect light.range_of(:green) == Range { least: range * 10, most: range * 10 }
}

type Figures = List<(Tenths, Bool)> where it.size <= 4

test "every range that's printed is some color's, or else the description is refused" (
  colors: Colors,
  is_alternating: Bool,
  first: Tenths,
  others: Figures,
) {
  var text = "{if is_alternating { "Al." } else { "" }}Fl "
  for color in colors { text.add(color.letters) }
  text.add(" {first / 10}.{first % 10}")
  for (tenths, is_dash) in others {
    text.add("{if is_dash { "-" } else { "/" }}{tenths / 10}.{tenths % 10}")
  }

  light = light_in("{text}M") catch _ {
    // Two figures always do, and so does a list with one for each color.
    count = distinct(colors).size
    is_list = others.size + 1 == count and others.all(((_, is_dash)) => not is_dash)
    expect (is_alternating and count == 1) or not (others.size <= 1 or is_list)
    return
  }

  ranges = colors.filter_map(color => light.range_of(color))
  for tenths in [first] + others.map(other => other.0) {
    expect ranges.any(range => range.least == tenths or range.most == tenths)
  }
}

type Whole = Int where 5 <= it <= 98
type Digit = Int where 0 <= it <= 9
type Digits = List<Digit> where 1 <= it.size <= 3

// A point or a comma may also part thousands, or two ranges, or two pieces of the description.
test "a point or a comma is read as a decimal one just where it can be nothing else" (
  whole: Whole?,
  decimals: Digits,
) {
  mark = each(".", ",")
  colors = each("R", "WR")
  (unit, places) = each(("s", 2), ("m", 1), ("ft", 1), ("M", 1))
  (before, after) =
    (whole.map(number => "{number}") else "", decimals.map(digit => "{digit}").join(""))
  may_be_two_ranges = mark == "," and unit == "M" and colors == "WR"
  is_plain = whole is not none and decimals.size <= places and not may_be_two_ranges

  light = light_in("Fl {colors} {before}{mark}{after}{unit}") catch _ {
    expect not is_plain
    return
  }

  expect is_plain
  thousandths = "{before}{after.pad_end(3, fill: '0')}".to_int() else panic("they're all digits")
  match unit {
    "s" => expect light.rhythm.period == thousandths
    "m" => expect light.height == thousandths / 10
    "ft" => expect light.height == thousandths * 3048 / 100_000
    else => expect light.range_of(:red)?.least == thousandths / 100
  }
}
