import unicode
import ./character { Groups }
import ./helpers { complaint, light_in }
import ./light { Colors, Range, distinct }

test "the trainee's light is read, however the chart spaces it" {
  text = each(
    "Fl(3) WRG 15s 21m 15-11M",
    "Fl(3)WRG.15s21m15-11M",
    "‘Fl (3) W.R.G. 15 sec, 21 m, 15 – 11 M’",
    "fl(3) wrg 15s 21m 11-15nm",
    "Fl(3) WRG 21m 15/11M 15s",
    "'Fl(3) WRG 15s 21m 15-11M'",
    "Fl(3) WRG 21m 15-11M 15s",
  )

  light = light_in(text)
  expect light.character == :flashing([3]) and light.colors == [:white, :red, :green]
  expect light.rhythm.period == 15_000 and light.height == 2100
  expect light.ranges == :span(Range { least: 110, most: 150 })
}

test "each part is kept as it was written" {
  parts = read_description("Dir Oc(2)WR.7,5s85ft12/9M(occas)").parts
  expect parts.map(part => part.written)
    == ["Dir", "Oc(2)", "WR", "7,5s", "85ft", "12/9M", "(occas)"]
  expect parts.map(part => part.topic)
    == [:remark(:directional), :character, :colors, :period, :feet, :range, :remark(:occasional)]
}

expect light_in("Fl 10s").colors == [:white]
expect light_in("Fl.R.2.5s").rhythm.period == 2500
expect light_in("Fl 2,25s 7,5m").rhythm.period == 2250 and light_in("Fl 7,5m").height == 750
expect light_in("Fl WR 12,5/9,5M").ranges == :per_color([125, 95])
expect light_in("Fl WR 12,5-9M").ranges == :span(Range { least: 90, most: 125 })
expect light_in("Fl 100ft").height == 3048
expect light_in("Fl 15m").ranges is none and light_in("Fl 15M").height is none
expect light_in("Fl WR 12/9M").ranges == :per_color([120, 90])
expect light_in("F Or").colors == [:orange] and light_in("F.Vi").colors == [:violet]
expect light_in("Al.Oc.BuY.3s").rhythm.intervals.map(interval => interval.turn) == [0, 0, 1, 1]

expect light_in("Al WRWG 20s").rhythm.intervals.map(interval => interval.ms)
  == [5000, 5000, 5000, 5000]

test "Ldg and (sync) are remarks, which leave the light as it was" {
  leading = read_description("Ldg Oc.R.4s12m8M(sync)")
  expect leading.light == light_in("Oc.R.4s12m8M")
  expect leading.parts[0].topic == :remark(:leading)
  expect leading.parts.last()?.topic == :remark(:synchronized)
}

test "a mistake gets a sentence that says what's wrong" {
  (text, expected) = each(
    ("", "starts with its rhythm"),
    ("WRG 15s", "“WRG” isn't understood"),
    ("Fl(3) WXG 15s", "“WXG” isn't understood"),
    ("Fl é", "“é” isn't understood"),
    ("Fl 15", "“15” needs a unit"),
    ("Fl 3 15s", "“3” needs a unit"),
    ("Fl .5s", "Put a zero"),
    ("Fl 1.2.3s", "should be one number"),
    ("Fl 1,200ft", "The comma in “1,200”"),
    ("Fl WR 15,10M", "The comma in “15,10”"),
    ("Fl WR 15,9M", "The comma in “15,9M”"),
    ("Fl 1.200ft", "The point in “1.200”"),
    ("Fl.WR.15.10M", "The point in “15.10”"),
    ("Fl ,5s", "Put a zero"),
    ("Fl 0s", "from 0.1 to 120 seconds"),
    ("Fl 5s 6s", "two periods"),
    ("Fl 15s 21m 15m", "two heights"),
    ("Fl 15s 21M 15M", "two ranges"),
    ("Fl WR 15s 15-11m", "Ranges take a capital M"),
    ("Fl 9999m", "5,000 meters"),
    ("Fl 150M", "from 0.1 to 99 miles"),
    ("Fl WR 12/15/11M", "3 ranges here for 2 colors"),
    ("Fl RWG 10-15-12M", "A dash goes between"),
    ("Fl(9) 2s", "doesn't fit"),
    ("LFl 4s", "doesn't fit"),
    ("Q 10s", "Is a count missing"),
    ("F 5s", "Did you mean Fl"),
    ("Al.W", "two colors or more"),
    ("Al.Fl(2)WR 10s", "which color"),
    ("Al.Mo(A)WR 10s", "which color"),
    ("Al.WRWRWRWRW", "up to eight colors"),
  )

  expect complaint(read_description, text).contains(expected)
}

test "a refusal names the mistake that was made" {
  (text, expected) = each(
    ("Qk.Fl.R", "“Qk.Fl.R” isn't understood"),
    ("Fl 5s Reed", "“Reed” isn't understood"),
    ("VQ(6)+LFl 10s YB", "“YB” isn't understood"),
    ("Fl 5s Unterbrochenesfeuer", "“Unterbrochenesfeuer” isn't understood"),
    ("Fl Rød 5s", "“Rød” isn't understood"),
    ("Fl 5s 10 St M", "“St” isn't understood"),
    ("Fl 5s 9m 10 miles", "“miles” isn't understood"),
    ("Diamond Fl 5s", "“Diamond” isn't understood"),
    ("Fl 5s 6sHorn", "two periods"),
    ("MoA", "letters in brackets"),
    ("Fl 5s 15-M", "“15-M” lacks a figure"),
    ("Fl WRG 15//9 NM", "“15//9 NM” lacks a figure"),
    ("LFl(30)", "So many flashes don't fit in 120\u{a0}s"),
    ("LFl(15+15) 60s", "So many flashes don't fit in 120\u{a0}s"),
    ("LFl(29) 60s", "so short a period"),
    ("LFl 4s", "so short a period"),
  )

  expect complaint(read_description, text).contains(expected)
}

fn is_refused_as_paint(text: Str) -> Bool {
  reason = complaint(read_description, text)
  reason.starts_with("Colors come straight after the rhythm") and reason.contains("a buoy's paint")
}

test "a buoy's paint isn't read as its light's colors" {
  expect is_refused_as_paint(
    each(
      "LFl 10s RW",
      "Fl 10s 41m 17M RG",
      "Fl 5s R",
      "Fl(3) 21m 15/11M 15s WRG",
      "Fl(2+1) G 6s GRG",
    )
  )

  // With no figures before it, paint can't be told from the light's own colors.
  expect light_in("Mo(A) RW").colors == [:red, :white]
}

test "a buoy's number isn't read as a count of lamps" {
  expect complaint(read_description, each(`"3" Fl G 4s`, "“3” Fl G 4s"))
    .starts_with("“3” is a mark's name")
  expect read_description("3 Fl G 4s").lamps.count == 3
  expect read_description(`"2F.R(vert)"`) == read_description("2F.R(vert)")
}

test "the numbers that are written are the numbers that are read" (
  seconds: u8,
  meters: u8,
  miles: u8,
) {
  (period, range) = (5 + Int(seconds) % 116, 1 + Int(miles) % 99)
  light = light_in("Fl(2)G.{period}s{meters}m{range}M")
  expect light.rhythm.period == period * 1000 and light.height == Int(meters) * 100
  expect light.range_of(:green) == Range { least: range * 10, most: range * 10 }
}

fn bracketed(groups: Groups) -> Text { "({groups.map(count => "{count}").join("+")})" }

// Writes a character as a chart does.
fn written(character: Character) -> Text {
  match character {
    :fixed => "F"
    :isophase => "Iso"
    :flashing(groups) => "Fl{bracketed(groups)}"
    :long_flashing(groups) => "LFl{bracketed(groups)}"
    :fixed_and_flashing(groups) => "FFl{bracketed(groups)}"
    :occulting(groups) => "Oc{bracketed(groups)}"
    :morse(letters) => "Mo({letters})"
    :quick(pace, burst) => {
      quick = ["Q", "VQ", "UQ"][Int(pace)]
      match burst {
        :continuous => quick
        :interrupted => "I{quick}"
        :grouped(groups) => "{quick}{bracketed(groups)}"
        :then_long_flash(count) => "{quick}({count})+LFl"
      }
    }
  }
}

const color_letters: List<Text> = ["W", "Y", "Am", "Or", "R", "G", "Bu", "Vi"]

type Tenths = Int where 1 <= it <= 990

test "any character, with any colors and ranges, is read as it was written" (
  character: Character,
  first: (Color, Tenths),
  others: List<(Color, Tenths)>,
  decimeters: Tenths,
  is_dotted: Bool,
) {
  var shown: List<(Color, Tenths)> = [first]
  for other in others {
    if not shown.any(earlier => earlier.0 == other.0) { shown.push(other) }
  }

  letters = shown.map(((color, _)) => color_letters[Int(color)]).join("")
  ranges = shown.map(((_, tenths)) => "{tenths / 10}.{tenths % 10}").join("/")
  height = "{decimeters / 10}.{decimeters % 10}m"
  text = [written(character), letters, height, "{ranges}M"].join(if is_dotted { "." } else { " " })
  light = light_in(text) catch problem {
    // Only this many long flashes can be too many for the longest period.
    expect problem.message.starts_with("So many flashes don't fit")
    expect character is :long_flashing(groups) and groups.sum() > 26
    return
  }

  expect light.character == character and not light.is_alternating
  expect light.colors == shown.map(each => each.0) and light.height == decimeters * 10
  for (color, tenths) in shown {
    expect light.range_of(color) == Range { least: tenths, most: tenths }
  }
}

type Figures = List<(Tenths, Bool)> where it.size <= 4

test "every range that's printed is some color's, or else the description is refused" (
  colors: Colors,
  is_alternating: Bool,
  first: Tenths,
  others: Figures,
) {
  var text = "{if is_alternating { "Al." } else { "" }}Fl "
  for color in colors { text.add(color.letters) }
  text.add(" {first / 10}.{first % 10}")
  for (tenths, is_dash) in others {
    text.add("{if is_dash { "-" } else { "/" }}{tenths / 10}.{tenths % 10}")
  }

  light = light_in("{text}M") catch _ {
    // Two figures always do, and so does a list with one for each color.
    count = distinct(colors).size
    is_list = others.size + 1 == count and others.all(((_, is_dash)) => not is_dash)
    expect (is_alternating and count == 1) or not (others.size <= 1 or is_list)
    return
  }

  ranges = colors.filter_map(color => light.range_of(color))
  for tenths in [first] + others.map(other => other.0) {
    expect ranges.any(range => range.least == tenths or range.most == tenths)
  }
}

type Whole = Int where 5 <= it <= 98
type Digit = Int where 0 <= it <= 9
type Digits = List<Digit> where 1 <= it.size <= 3

// A point or a comma may also part thousands, or two ranges, or two pieces of the description.
test "a point or a comma is read as a decimal one just where it can be nothing else" (
  whole: Whole?,
  decimals: Digits,
) {
  mark = each(".", ",")
  colors = each("R", "WR")
  (unit, places) = each(("s", 2), ("m", 1), ("ft", 1), ("M", 1))
  (before, after) =
    (whole.map(number => "{number}") else "", decimals.map(digit => "{digit}").join(""))
  may_be_two_ranges = mark == "," and unit == "M" and colors == "WR"
  is_plain = whole is not none and decimals.size <= places and not may_be_two_ranges

  light = light_in("Fl {colors} {before}{mark}{after}{unit}") catch _ {
    expect not is_plain
    return
  }

  expect is_plain
  thousandths = "{before}{after.pad_end(3, fill: '0')}".to_int() else panic("they're all digits")
  match unit {
    "s" => expect light.rhythm.period == thousandths
    "m" => expect light.height == thousandths / 10
    "ft" => expect light.height == thousandths * 3048 / 100_000
    else => expect light.range_of(:red)?.least == thousandths / 100
  }
}

type Other = period | height | range | remark | arrangement

table written_other(other: Other) -> Str {
  :period      => "10s"
  :height      => "41m"
  :range       => "17M"
  :remark      => "(occas)"
  :arrangement => "(vert)"
}

test "colors are the light's if they come before all its figures, and are paint if not" (
  others: List<Other>,
  color: Color,
) {
  var order = List<Other>()
  for other in others + [:arrangement] {
    if not order.has(other) { order.push(other) }
  }

  parts = order.map(other => Text(written_other(other)))
  for gap in [" ", ".", ""] {
    for at in 0..=parts.size {
      text = "2Fl(2){gap}{(parts[..at] + [Text(color.letters)] + parts[at..]).join(gap)}{gap}Bell"
      if order[..at].any(other => other is :period | :height | :range) {
        expect is_refused_as_paint(text)
      } else {
        expect light_in(text).colors == [color]
      }
    }

    // Nor does it matter that the light has a color already, or a signal.
    if parts.has("10s") {
      for own in ["Fl{gap}G{gap}{parts.join(gap)}", "Fl{gap}{parts.join(gap)}{gap}Bell"] {
        expect is_refused_as_paint("{own}{gap}{color.letters}")
      }
    }
  }
}

test "a number in quotes of its own is a name wherever it is, and other quotes don't matter" (
  number: u8,
  character: Character,
) {
  marks = [(`"`, `"`), ("“", "”"), ("'", "'"), ("‘", "’")]
  parts: List<Text> = ["Ldg", written(character), "G", "9m"]
  for (open, close) in marks {
    for at in 0..=parts.size {
      for name in ["{open}{number}{close}", "{open} {number}, {close}"] {
        text = (parts[..at] + [name] + parts[at..]).join(" ")
        for whole in [text, text.replace(" ", ""), "“{text}”"] {
          expect complaint(read_description, whole).starts_with("“{number}” is a mark's name")
        }
      }
    }

    for counted in ["{number % 6} {parts.join(" ")}", "{number % 6}{parts.join(".")}"] {
      expect complaint(read_description, "{open}{counted}{close}")
        == complaint(read_description, counted)
    }
  }
}

const pieces: List<Text> = [
  "Fl", "F", "Oc", "Iso", "Q", "VQ", "IUQ", "LFl", "Mo", "Al", "(", ")", "(3)", "(30+30)", "(A0)",
  "+", "W", "RG", ".", " ", "-", "/", "0", "1", "120", "999999999999", "s", "m", "M", "ft", "é",
  "Horn", "Racon", "AIS", "(3&10cm)", "2", "(vert)",
]

test "any jumble of pieces is read or refused, without a panic" (picks: List<u8>, tail: Text) {
  text = picks.map(pick => pieces[Int(pick) % pieces.size]).join("")
  expect not complaint(read_description, text).is_empty()
    and not complaint(read_description, "Fl {text}{tail}").is_empty()
}

fn joins_letters(before: Str, after: Str) -> Bool {
  not unicode.split_suffix_where(before, unicode.is_letter).1.is_empty()
    and not unicode.split_prefix_where(after, unicode.is_letter).0.is_empty()
}

// A chart may run a range straight into the next abbreviation, as in "15MHorn".
fn stands_whole_in(text: Str, quote: Str) -> Bool {
  is_range = quote.bytes.first() is some('0'..='9') and quote.ends_with("M")
  text.bytes.size >= quote.size and List.filled_by(text.size - quote.size + 1, at => at).any(at => {
    text.bytes[at..].starts_with(quote)
      and not joins_letters(text[..at], quote)
      and (is_range or not joins_letters(quote, text[at + quote.size..]))
  })
}

const strays: List<Text> = [
  "k",
  "eed",
  "ø",
  "St",
  "15-",
  "/M",
  "\u{2009}",
  "\n",
  "Unterbrochenesfeuer",
]

test "what a refusal quotes is in the text, and is never blank or part of a word" (
  picks: List<u8>,
) {
  choices = pieces + strays
  jumble = picks.map(pick => choices[Int(pick) % choices.size]).join("")
  for text in [jumble, "Fl {jumble}", "Fl 5s 15{jumble}"] {
    quoted = complaint(read_description, text).cut_text("“").1 else continue
    quote = quoted.cut_text("”").0
    expect not unicode.trim(quote).is_empty()
    expect stands_whole_in(text.replace("\u{2009}", " ").replace("\n", " "), quote)
  }
}

test "an unknown word is what's refused, whichever abbreviation it starts like" {
  parts: List<Text> = ["Dir", "Fl(3)", "WRG", "15s", "21m", "15-11M", "Horn"]
  for stem in ["", "F", "Fl", "Q", "Al", "Oc", "Ldg", "R", "Bu", "WG", "Dia", "AIS", "S", "m"] {
    for at in 0..=parts.size {
      text = (parts[..at] + ["{stem}xø"] + parts[at..]).join(" ")
      expect complaint(read_description, text).starts_with("“{stem}xø” isn't understood")
    }
  }

  for figures in ["10", "0", "200 ", "15-11 ", "15-", "1.234"] {
    for unit in ["s", "Sec", "m", "M", "NM", "ft", "sW"] {
      for at in 2..parts.size {
        text = (parts[..at] + ["{figures}{unit}xø"] + parts[at..]).join(" ")
        expect complaint(read_description, text).starts_with("“{unit}xø” isn't understood")
      }
    }
  }
}

test "a period is called too short only if she gave one, and a longer one would do" (
  character: Character,
  seconds: Whole?,
) {
  reason =
    complaint(read_description, written(character) + (seconds.map(given => " {given}s") else ""))
  fits_longest = not complaint(read_description, "{written(character)} 120s").contains("n't fit")
  expect reason.starts_with("So many flashes") == not fits_longest
  if reason.contains("so short a period") { expect seconds is not none and fits_longest }
}

test "an invisible character counts as a space" {
  light = light_in("Fl 5s\u{200b}21m 10M")
  expect light.rhythm.period == 5000 and light.height == 2100
  expect light.ranges == :span(Range { least: 100, most: 100 })
}

test "a description with two mistakes gets one reason" {
  (text, expected) = each(
    (`Fl 5s R "3"`, "“3” is a mark's name"),
    ("Fl 5s R 6s", "Colors come straight after the rhythm"),
    ("Fl 5s 6s R", "There are two periods"),
    ("5F.RG(vert)", "A count of lamps is from 2 to 4"),
    ("5Fl(3", "A bracket isn't closed"),
    ("5Horn", "There's no light here"),
    ("Al.Fl(2)W", "An alternating light needs two colors"),
    ("F WR 5s 15,9M", "The comma in “15,9M”"),
    ("2F.RG 5s", "A fixed light (F) is steady"),
    ("Fl(9) 2s 9/8/7M", "That rhythm doesn't fit"),
  )

  expect complaint(read_description, text).starts_with(expected)
}
