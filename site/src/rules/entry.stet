// Reads the whole entry beside a lighthouse, such as "Fl(4)20s43m25M & F.R.19m13M".
import ./description { Description }
import ./notation { read_description }
import ./scanner { Unreadable }

pub const most_lights = 3

// The lights are numbered from 1, and stand at one spot.
pub type Entry = List<Description> where 1 <= it.size <= most_lights

// Each light is read from its own piece of the text, so it can't borrow from another.
pub fn read_entry(text: Str) -> Entry fails Unreadable {
  pieces = split_lights(text)
  if pieces.size > most_lights {
    fail Unreadable {
      message: "There are more than three lights here. Up to three can be joined by &.",
    }
  }

  var lights = List<Description>()
  for index, piece in pieces {
    lights.push(read_description(piece) catch problem {
      if pieces.size == 1 { fail problem }
      fail Unreadable { message: "Light {index + 1}: {problem.message}" }
    })
  }

  lights
}

fn split_lights(text: Str) -> List<Text> {
  var pieces = List<Text>(), start = 0
  for at, byte in text.bytes {
    if byte == '&' and not is_in_brackets(text, at) {
      pieces.push(text[start..at])
      start = at + 1
    }
  }

  pieces + [Text(text[start..])]
}

// The & in "Racon(3&10cm)" joins two bands, and not two lights.
fn is_in_brackets(text: Str, at: Size) -> Bool {
  text.bytes[..at].last_where(byte => byte is '(' | ')') == '('
    and text.bytes[at..].first_where(byte => byte is '(' | ')') == ')'
}
