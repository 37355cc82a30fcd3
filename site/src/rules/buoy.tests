// A chart prints a buoy's paint and its number beside its light, and they look like parts of it.
import ./character { Character }
import ./color { Color }
import ./helpers { complaint, light_in, written }
import ./notation { read_description }

fn is_refused_as_paint(text: Str) -> Bool {
  reason = complaint(read_description, text)
  reason.starts_with("Colors come straight after the rhythm") and reason.contains("a buoy's paint")
}

test "a buoy's paint isn't read as its light's colors" {
  expect is_refused_as_paint(
    each(
      "LFl 10s RW",
      "Fl 10s 41m 17M RG",
      "Fl 5s R",
      "Fl(3) 21m 15/11M 15s WRG",
      "Fl(2+1) G 6s GRG",
    )
  )

  // With no figures before it, paint can't be told from the light's own colors.
  expect light_in("Mo(A) RW").colors == [:red, :white]
}

type Other = period | height | range | remark | arrangement

table written_other(other: Other) -> Str {
  :period      => "10s"
  :height      => "41m"
  :range       => "17M"
  :remark      => "(occas)"
  :arrangement => "(vert)"
}

test "colors are the light's if they come before all its figures, and are paint if not" (
  others: List<Other>,
  color: Color,
) {
  var order = List<Other>()
  for other in others + [:arrangement] {
    if not order.has(other) { order.push(other) }
  }

  parts = order.map(other => Text(written_other(other)))
  for gap in [" ", ".", ""] {
    for at in 0..=parts.size {
      text = "2Fl(2){gap}{(parts[..at] + [Text(color.letters)] + parts[at..]).join(gap)}{gap}Bell"
      if order[..at].any(other => other is :period | :height | :range) {
        expect is_refused_as_paint(text)
      } else {
        expect light_in(text).colors == [color]
      }
    }

    // Nor does it matter that the light has a color already, or a signal.
    if parts.has("10s") {
      for own in ["Fl{gap}G{gap}{parts.join(gap)}", "Fl{gap}{parts.join(gap)}{gap}Bell"] {
        expect is_refused_as_paint("{own}{gap}{color.letters}")
      }
    }
  }
}

test "a buoy's number isn't read as a count of lamps" {
  expect complaint(read_description, each(`"3" Fl G 4s`, "“3” Fl G 4s"))
    .starts_with("“3” is a mark's name")
  expect read_description("3 Fl G 4s").lamps.count == 3
  expect read_description(`"2F.R(vert)"`) == read_description("2F.R(vert)")
}

test "a number in quotes of its own is a name wherever it is, and other quotes don't matter" (
  number: u8,
  character: Character,
) {
  marks = [(`"`, `"`), ("“", "”"), ("'", "'"), ("‘", "’")]
  parts: List<Text> = ["Ldg", written(character), "G", "9m"]
  for (open, close) in marks {
    for at in 0..=parts.size {
      for name in ["{open}{number}{close}", "{open} {number}, {close}"] {
        text = (parts[..at] + [name] + parts[at..]).join(" ")
        for whole in [text, text.replace(" ", ""), "“{text}”"] {
          expect complaint(read_description, whole).starts_with("“{number}” is a mark's name")
        }
      }
    }

    for counted in ["{number % 6} {parts.join(" ")}", "{number % 6}{parts.join(".")}"] {
      expect complaint(read_description, "{open}{counted}{close}")
        == complaint(read_description, counted)
    }
  }
}
