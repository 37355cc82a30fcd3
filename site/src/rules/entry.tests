import ./helpers { complaint }

test "a horn, a racon and AIS don't make a third light" {
  entry = read_entry("Fl(2)10s41m17M & Iso.R.10s28m8M Horn(1)30s Racon(T)(3&10cm) AIS")
  expect entry.map(each => Int(each.light.rhythm.period)) == [10_000, 10_000]
  expect entry.map(each => each.written) == ["Fl(2)10s41m17M", "Iso.R.10s28m8M"]
  expect entry[1].parts.map(part => part.written)
    == ["Iso", "R", "10s", "28m", "8M", "Horn(1)30s", "Racon(T)(3&10cm)", "AIS"]
}

test "an entry is refused for any light that can't be read, which is named" {
  (text, expected) = each(
    ("Fl 5s &", "Light 2: A description starts with its rhythm"),
    ("Fl 5s & F.R.21x", "Light 2: “21” needs a unit"),
    ("& Fl 5s", "Light 1: A description starts with its rhythm"),
    ("Fl && F", "Light 2: A description starts with its rhythm"),
    ("Fl & F & R", "Light 3: “R” isn't understood"),
    ("Fl(3 & 2F(vert)", "Light 1: A bracket isn't closed"),
    ("Fl & F)", "Light 2: “)” isn't understood"),
    ("2F & F(vert)", "Light 2: (vert) needs a count"),
    ("Fl 5s & Horn(1)30s", "Light 2: There's no light here"),
    ("F & F.R & F.G & F.Y", "There are more than three lights"),
    ("Horn(1)30s", "There's no light here"),
    ("Fl(2&3)", "A bracket isn't closed"),
  )

  expect complaint(read_entry, text).starts_with(expected)
}

const lights: List<Text> = [
  "F",
  "Fl(2)10s41m17M",
  "Iso.R.4s",
  "2F.G(vert)7m",
  "Al.WR 9/4M (U)",
  "Q Racon(3 & 10 cm)",
  "Ldg Oc Horn Mo(U)30s",
]

test "each light is read just as it would be alone" {
  joiner = each("&", " & ")
  for first in lights {
    for second in lights {
      for third in lights {
        for count in 1..=3 {
          pieces = [first, second, third][..count]
          expect read_entry(pieces.join(joiner)) == pieces.map(piece => read_description(piece))
        }
      }
    }
  }
}

test "any text is read or refused, without a panic" (before: Text, after: Text) {
  expect not complaint(read_entry, "{before}&{after}").is_empty()
  expect not complaint(read_entry, "F Racon({before}&{after})").is_empty()
}
