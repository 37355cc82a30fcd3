import ./explain { explain }
import ./helpers { complaint }
import ./notation { read_description }

fn lamps_in(text: Str) -> Lamps { read_description(text).lamps }

expect lamps_in("F.R") == Lamps { count: 1, arrangement: none }
expect lamps_in("2F.R") == Lamps { count: 2, arrangement: none }
expect lamps_in("Ldg 4 Q(3)(hor)") == Lamps { count: 4, arrangement: :horizontal }
expect lamps_in("2 Ldg F(VERT)") == Lamps { count: 2, arrangement: :vertical }

test "the arrangement may be anywhere after the rhythm, and the lamps count as one light" {
  (count, arrangement) = (each(2..=4), each(Arrangement.all))
  pieces: List<Text> = [each("Fl", "Oc(2)", "Q(3)", "Mo(U)"), "R", "10s", "7m", "4M", "Horn"]
  var with_lamps = copy pieces
  with_lamps.insert(each(1..=6), arrangement.written)
  description = read_description("{count}{with_lamps.join(".")}")
  expect description.lamps == Lamps { count, arrangement }
  expect description.light == read_description(pieces.join(".")).light
}

fn explained(text: Str) -> List<Text> {
  explain(read_description(text)).map(part => "{part.written else "-"}: {part.title}")
}

expect explained("2F.G(vert)7m4M")[..4]
  == ["2: Two lamps", "F: Fixed", "G: Green", "(vert): Vertical"]

expect explained("3F(hor)")[..3] == ["3: Three lamps", "F: Fixed", "(hor): Horizontal"]
expect explained("2F.R").has("-: No arrangement")

expect not explained("F.R").has("-: No arrangement")
  and not explained("2F(hor)").has("-: No arrangement")

test "a count or an arrangement that can't be right is refused, with its reason" {
  (text, expected) = each(
    ("F.R(vert)", "(vert) needs a count of lamps"),
    ("5F.R(vert)", "from 2 to 4"),
    ("1F.R", "from 2 to 4"),
    ("99999999999999999999F", "from 2 to 4"),
    ("2F.RG(vert)", "just one color"),
    ("2Al.WR", "just one color"),
    ("2(vert)F", "goes after the rhythm"),
    ("2F(vert)(hor)", "two arrangements"),
    ("2 2F", "“2” isn't understood"),
    ("2 Ldg 3F", "“3F” isn't understood"),
    ("15s Fl", "“15s” isn't understood"),
    ("2Horn", "There's no light here"),
  )

  expect complaint(read_description, text).contains(expected)
}
