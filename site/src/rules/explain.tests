import ./notation { read_description }

fn titles(text: Str) -> List<Text> { explain(read_description(text)).map(each => each.title) }

fn details(text: Str) -> List<Text> { explain(read_description(text)).map(each => each.detail) }

test "each character has its name" {
  (text, title) = each(
    ("F", "Fixed"),
    ("Fl", "One flash"),
    ("Fl(2+1)", "Two, then one flash"),
    ("Fl(12)", "12 flashes"),
    ("LFl", "One long flash"),
    ("FFl", "One brighter flash"),
    ("Oc(2)", "Two eclipses"),
    ("Iso", "Isophase"),
    ("VQ", "Very quick flashing"),
    ("IQ", "Interrupted quick"),
    ("Q(9)", "Nine quick flashes"),
    ("Q(6)+LFl", "Six quick, one long"),
    ("Mo(U)", "Morse code U"),
    ("Al.WR", "Alternating"),
    ("Al.Fl.WG", "One flash, alternating"),
  )

  expect titles(text)[0] == title
}

expect details("Mo(UA)")[0] == "It flashes short-short-long, then short-long."

expect titles("Fl R 5s 100ft 8M") == [
  "One flash",
  "Red",
  "Every 5\u{a0}seconds",
  "30.48\u{a0}m up, given in feet",
  "Carries 8\u{a0}M",
]

expect details("Fl WR 12/9M")[2]
  == "Nautical miles in clear weather: white 12\u{a0}M, red 9\u{a0}M."

test "what the chart leaves out is said to be missing" {
  expect titles("Fl") == ["One flash", "White", "No period", "No height", "No range"]
  expect details("Fl")[2] == "5\u{a0}s is assumed, to show the rhythm."
  expect titles("F R 9m 4M") == ["Fixed", "Red", "9\u{a0}m above the sea", "Carries 4\u{a0}M"]
}

// A rhythm is proved to keep to these rates, so they're pinned to the published ones here.
expect ["Q", "VQ", "UQ"].map(text => Text(details(text)[0].cut_text("\u{a0}flashes").0))
  == ["50 to 79", "80 to 159", "160 to 300"]
