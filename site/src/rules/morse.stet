pub type Code = Text where it.size >= 1 and it.bytes.all(sign => sign is '.' | '-')

const letter_codes: List<Code> = [
  ".-", "-...", "-.-.", "-..", ".", "..-.", "--.", "....", "..", ".---", "-.-", ".-..", "--",
  "-.", "---", ".--.", "--.-", ".-.", "...", "-", "..-", "...-", ".--", "-..-", "-.--", "--..",
]

const digit_codes: List<Code> = [
  "-----", ".----", "..---", "...--", "....-", ".....", "-....", "--...", "---..", "----.",
]

// The dots and dashes of a capital letter or a digit.
pub fn code_of(symbol: u8) -> Code {
  require symbol is 'A'..='Z' | '0'..='9'
  claim never panics

  if symbol.is_digit() { digit_codes[symbol - '0'] } else { letter_codes[symbol - 'A'] }
}

expect "AUZ09".bytes.map(code_of) == [".-", "..-", "--..", "-----", "----."]
