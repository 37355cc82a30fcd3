// Steps through a light's description. Charts part its pieces with spaces, with dots or not at all.
import unicode

// The message is a whole sentence, for the person who typed the text.
pub data Unreadable { message: Text }

pub type Scanner { text: Text, pub readonly at: Size = 0 }

pub const digits = ascii_set("0123456789")
pub const letters = ascii_set_where(c => c is 'a'..='z' | 'A'..='Z')

// All that may come before a unit, as in "15 - 11,5 M".
pub const in_figures = ascii_set("0123456789.,-/ ")

const separators = ascii_set(" .,")

// Text that's pasted from a document often has typographic dashes, quotes and spaces.
fn in_plain_marks(typed: Str) -> Text {
  var text = ""
  for symbol in typed.chars {
    text.push_char(match symbol {
      '–' | '—' | '−' => '-'
      '\'' | '"' | '‘' | '’' | '“' | '”' => '"'
      else => if symbol.is_space() or unicode.is_default_ignorable(symbol) { ' ' } else { symbol }
    })
  }

  text
}

pub fn Scanner.new(typed: Str) -> Scanner {
  Scanner { text: in_plain_marks(typed).replace(`"`, " ") }
}

// The scanner passes over quotes, so this finds the 3 in `"3" Fl G 4s` beforehand.
pub fn quoted_number(typed: Str) -> Text? {
  pieces = in_plain_marks(typed).split_text(`"`)
  for index in 1..pieces.size - 1 {
    inside = pieces[index].trim_chars(separators)
    if not inside.is_empty() and inside.bytes.all(byte => byte is '0'..='9' | '.' | ',') {
      return inside
    }
  }

  none
}

pub fn Scanner.peek(self) -> u8? { @text.bytes.get(@at) }

pub fn Scanner.is_digit_next(self) -> Bool { @peek() is some('0'..='9') }

pub fn Scanner.skip_separators(edit self) { @at = @text.bytes.skip(@at, separators) }

// Whether a dot or a comma that was just skipped may have been a decimal point, as in "Fl .5s".
pub fn Scanner.follows_bare_point(self) -> Bool {
  @text[..@at].ends_with(" .") or @text[..@at].ends_with(" ,")
}

// Moves past `word` if that comes next, in either case. A dot in it stands for any separators.
pub fn Scanner.accept(edit self, word: Str) -> Bool {
  var end = @at
  for byte in word.bytes {
    if byte == '.' {
      end = @text.bytes.skip(end, separators)
    } else if @text.bytes.get(end) is some(next) and [next].equals_no_case_ascii([byte]) {
      end += 1
    } else {
      return false
    }
  }

  @at = end
  true
}

pub fn Scanner.take_run(edit self, set: AsciiSet) -> Text {
  start = @at
  @at = @text.bytes.skip(start, set)
  @since(start)
}

pub fn Scanner.since(self, start: Size) -> Text { @text[start..@at].trim_chars(separators) }

// Whether there's a letter on each side of this place. All that's outside ASCII counts as letters.
pub fn Scanner.is_inside_word(self, at: Size) -> Bool {
  0 < at < @text.size
    and @text.bytes[at - 1..at + 1].all(byte => byte is 'a'..='z' | 'A'..='Z' | 128..=255)
}

// The text from the start of the word that `at` is in to the next space, to quote in a message.
pub fn Scanner.word_at(self, at: Size) -> Text {
  var start = at
  while @is_inside_word(start) { start -= 1 }
  @text[start..].cut(' ').0
}
