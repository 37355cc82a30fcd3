// Reads and writes decimals as whole numbers of a small unit, so that none is ever rounded.

// The figures on each side of a number's decimal point or comma, if it has one.
pub type Numeral { pub readonly whole: Text, pub readonly decimals: Text? }

pub fn read_numeral(text: Str) -> Numeral? {
  plain = text.replace(",", ".")
  (whole, decimals) = plain.cut('.')
  if whole.is_empty() or not is_all_digits(whole) or not is_all_digits(decimals else "") {
    return none
  }

  Numeral { whole, decimals: decimals.map(figures => Text(figures)) }
}

fn is_all_digits(text: Str) -> Bool { text.bytes.all(byte => byte.is_digit()) }

// Gives 2.5 as 250 if `places` is 2. It's none if there are more places than that.
pub fn Numeral.scaled(self, places: Int) -> Int? {
  fraction = (@decimals else "").trim_end_chars(zeros)
  if fraction.size > places { return none }
  figures = "{@whole}{fraction.pad_end(places, fill: '0')}"
  if figures.size > 12 { return none }
  figures.parse_digits(10)
}

pub fn read_scaled(text: Str, places: Int) -> Int? { (try read_numeral(text)).scaled(places) }

const zeros = ascii_set("0")

// Writes 250 as "2.5" if `places` is 2.
pub fn scaled_text(number: Int, places: Int) -> Text {
  scale = 10.pow(places)
  "{number / scale}.{(number % scale).zero_pad(places)}".without_trailing_zeros()
}

// A no-break space keeps each figure on the same line as its unit.
pub fn seconds_text(ms: Int) -> Text { "{scaled_text(ms, 3)}\u{a0}s" }

pub fn miles_text(tenths: Int) -> Text { "{scaled_text(tenths, 1)}\u{a0}M" }

pub fn meters_text(centimeters: Int) -> Text { "{scaled_text(centimeters, 2)}\u{a0}m" }

expect ["15", "2.5", "2,50", "010"].map(text => read_scaled(text, 1)) == [150, 25, 25, 100]
expect ["", ".", "2.55", "-1", "1.2.3", "1e3"].all(text => read_scaled(text, 1) is none)

expect [seconds_text(11_500), miles_text(100), meters_text(5)]
  == ["11.5\u{a0}s", "10\u{a0}M", "0.05\u{a0}m"]

test "a number reads back as it was written" (number: u32) {
  expect read_scaled(scaled_text(number, 3), 3) == Int(number)
}
