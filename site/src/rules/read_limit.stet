// Reads a sector's limit, which is in degrees, with tenths or minutes.
import ./bearing { degree, full_circle }
import ./numbers { read_numeral }

// 360 isn't wrapped, so that it can be told from 000.
pub type Reading = tenths(Size) | needs_rounding | not_a_bearing

pub fn read_limit(text: Str) -> Reading {
  claim never panics
  claim if result is :tenths(tenths) { 0 <= tenths <= full_circle }

  (before_sign, after_sign) = text.cut_text("°")
  degrees = read_numeral(before_sign.trim()) else return :not_a_bearing
  rest = (after_sign else "").trim()
  var tenths = degrees.scaled(1) else {
    is_in_range = degrees.whole.parse_digits(10) is some(0..=359)
    can_be_rounded = is_in_range and degrees.decimals is not none and rest.is_empty()
    return if can_be_rounded { :needs_rounding } else { :not_a_bearing }
  }

  minutes = rest.trim_suffix("'").trim_suffix("′").trim_suffix("’")
  if not minutes.is_empty() {
    count = minutes.parse_digits(10) else return :not_a_bearing
    if count >= 60 or tenths % degree != 0 or tenths > full_circle { return :not_a_bearing }
    tenths += (count * degree + 30) / 60
  }

  if tenths <= full_circle { :tenths(tenths) } else { :not_a_bearing }
}
