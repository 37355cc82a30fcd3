// Reads and writes decimals as whole numbers of a small unit, so that none is ever rounded.

// Reads "2.5" or "2,5" as 250 if `places` is 2. It's none if there are more places than that.
pub fn read_scaled(text: Str, places: Int) -> Int? {
  plain = text.replace(",", ".")
  (whole, after_point) = plain.cut('.')
  fraction = (after_point else "").trim_end_chars(zeros)
  if whole.is_empty() or fraction.size > places { return none }
  digits = "{whole}{fraction.pad_end(places, fill: '0')}"
  if digits.size > 12 { return none }
  digits.parse_digits(10)
}

const zeros = ascii_set("0")

// Writes 250 as "2.5" if `places` is 2.
pub fn scaled_text(number: Int, places: Int) -> Text {
  scale = 10.pow(places)
  "{number / scale}.{(number % scale).zero_pad(places)}".without_trailing_zeros()
}

// A no-break space keeps each figure on the same line as its unit.
pub fn seconds_text(ms: Int) -> Text { "{scaled_text(ms, 3)}\u{a0}s" }

pub fn miles_text(tenths: Int) -> Text { "{scaled_text(tenths, 1)}\u{a0}M" }

pub fn meters_text(centimeters: Int) -> Text { "{scaled_text(centimeters, 2)}\u{a0}m" }

expect ["15", "2.5", "2,50", "010"].map(text => read_scaled(text, 1)) == [150, 25, 25, 100]
expect ["", ".", "2.55", "-1", "1.2.3", "1e3"].all(text => read_scaled(text, 1) is none)

expect [seconds_text(11_500), miles_text(100), meters_text(5)]
  == ["11.5\u{a0}s", "10\u{a0}M", "0.05\u{a0}m"]

test "a number reads back as it was written" (number: u32) {
  expect read_scaled(scaled_text(number, 3), 3) == Int(number)
}
