// Text that quotes a chart's notation. It can't take no-break spaces, since a line may also end at
// the dash in "15-11M", or anywhere in a long word.
import ../rules/scanner { digits, in_figures, letters }

data Piece { text: Text, is_measure: Bool }

// A measure is some figures and the word after them.
fn pieces_of(text: Str) -> List<Piece> {
  var pieces = List<Piece>(), at = 0
  while text.bytes[at..].find_in(digits) is some(offset) {
    start = at + offset
    unit = text.bytes.skip(start, in_figures)
    end = text.bytes.skip(unit, letters)
    pieces.push(Piece { text: text[at..start], is_measure: false })
    pieces.push(Piece { text: text[start..end], is_measure: end > unit })
    at = end
  }

  pieces + [Piece { text: text[at..], is_measure: false }]
}

pub view Unbroken(text: Str) {
  for index, piece in pieces_of(text) key index {
    if piece.is_measure { <span class="measure">{piece.text}</span> } else { {piece.text} }
  }
}

expect pieces_of("Fl(3) 15 s 21m15-11M").filter(piece => piece.is_measure).map(piece => piece.text)
  == ["15 s", "21m", "15-11M"]

test "the pieces have all of the text" (text: Text) {
  expect pieces_of(text).map(piece => piece.text).join("") == text
}
