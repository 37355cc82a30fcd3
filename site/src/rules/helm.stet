// Reads what's typed in the ship's fields, as whole tenths. A figure may be out of range, since the
// ship brings it in.
import unicode
import ./read_limit { read_limit }

pub fn read_bearing(text: Str) -> Int? {
  if read_limit(text) is :tenths(tenths) { tenths } else { read_figure(text) }
}

// Takes a decimal point or a decimal comma, and rounds to the nearest tenth.
pub fn read_figure(text: Str) -> Int? {
  plain = try without_commas(in_ascii(unicode.trim(text)))
  tenths_of(try plain.to_float())
}

pub fn tenths_of(number: F64) -> Int {
  (number * 10.0).round().to_int_clamped(-1_000_000, 1_000_000)
}

// A keyboard may have its own digits and signs.
fn in_ascii(text: Str) -> Text {
  var plain = ""
  for symbol in text.chars {
    plain.add(match symbol {
      '−' | '－' => "-"
      '＋' => "+"
      '．' | '٫' => "."
      '，' => ","
      else => if unicode.digit_value(symbol) is some(digit) { "{digit}" } else { "{symbol}" }
    })
  }

  plain
}

// A comma is a decimal one in "2,5", and parts the thousands in "1,200.5". In "1,200" it could do
// either, so that's none.
fn without_commas(text: Str) -> Text? {
  whole = text.cut('.').0
  groups = whole.split_text(",")
  may_part_thousands = groups.size > 1
    and groups[0].to_int() is some(-999..=-1 | 1..=999)
    and groups[1..].all(group => group.size == 3)
  if not may_part_thousands { return text.replace(",", ".") }
  if groups.size == 2 and whole == text { return none }
  "{groups.join("")}{text[whole.size..]}"
}
