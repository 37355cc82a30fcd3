import ./notation { read_description }

fn all_round(text: Str, distance: Int) -> (Text, Text) {
  ship = Ship { bearing_to_light: 0, distance, eye: 400 }
  said = verdict(read_description(text).light, Sectors(), ship)
  (said.headline, said.distance)
}

test "nothing is promised about a limit that the chart leaves out" {
  expect all_round("Fl G", 30)
    == (
      "Green, if it reaches you",
      "The chart gives no range or height, so there's no telling how far it shows.",
    )
  expect all_round("Fl G 4M", 30)
    == (
      "Green, if it reaches you",
      "At 3 M you're within green's stated range of 4 M, but with no height the horizon is unknown.",
    )
  expect all_round("Fl G 9m", 30)
    == (
      "Green, if it reaches you",
      "At 3 M you're within the horizon range of 10.4 M, but the chart gives no range for the lamp.",
    )
  expect all_round("Fl G 4M", 41).0 == "Too faint"
  expect all_round("Fl G 9m", 105).0 == "Below the horizon"
}

// 2.08 × (√9 + √50) is 20.9.
expect all_round("Fl 9m 30M", 209).1.ends_with("Climb to 50 m to raise it.")
expect all_round("Fl 9m 30M", 210).1.ends_with("Even the masthead isn't high enough from here.")

expect all_round("Al.WRWG 20s 50m 12/9/8M", 80).0 == "You see white, red and green in turn"
expect all_round("Al.WRWG 20s 50m 12/9/8M", 91).0 == "You see white"

expect all_round("Al.WRWG 20s 50m 12/9/8M", 91).1
  .ends_with("Its red and green can't be counted on this far out.")

expect all_round("Fl WR 9m 4M", 10).0 == "Sector bearings needed"
