const letter_codes: List<Text> = [
  ".-", "-...", "-.-.", "-..", ".", "..-.", "--.", "....", "..", ".---", "-.-", ".-..", "--",
  "-.", "---", ".--.", "--.-", ".-.", "...", "-", "..-", "...-", ".--", "-..-", "-.--", "--..",
]

const digit_codes: List<Text> = [
  "-----", ".----", "..---", "...--", "....-", ".....", "-....", "--...", "---..", "----.",
]

// The dots and dashes of a capital letter or a digit.
pub fn code_of(symbol: u8) -> Text {
  if symbol.is_digit() { digit_codes[symbol - '0'] } else { letter_codes[symbol - 'A'] }
}

expect "AUZ09".bytes.map(code_of) == [".-", "..-", "--..", "-----", "----."]
