import test_tabs { css, open_tab, wait }
import ../helpers { enter, headline, open_light, open_shoal, place, text_of, with_shoal, work_in }

with test_tabs

test "the color follows the bearing from the ship to the light, across north too" {
  tab = open_tab("/")
  expect headline(tab) == "You see red"
  expect text_of(tab, ".direction")
    == "You're southwest of the light, so it bears 045°: the red sector, 020° to 095°."
  expect text_of(tab, ".distance")
    == "At 8 M you're within the 11 M that red is sure to carry, and the light is above the horizon."

  for (bearing, expected) in [
    ("339.9", "green"), ("340", "white"), ("359", "white"), ("0", "white"), ("19.9", "white"),
    ("20", "red"),
  ] {
    enter(tab, "Bearing to the light", bearing)
    expect headline(tab) == "You see {expected}"
  }

  expect text_of(tab, ".direction")
    .ends_with("You're right on a limit, where a real light is uncertain.")
  tab.type("Bearing to the light, slider", "225")
  expect headline(tab) == "Obscured"
  expect text_of(tab, ".direction")
    == "You're northeast of the light, so it bears 225°, which is in no sector."
}

test "climbing raises a light that's below the horizon, until it's too faint" {
  tab = open_tab("/")
  place(tab, "0", "13.6")
  expect text_of(tab, ".distance")
    == "At 13.6 M you're within the horizon range of 13.6 M, which is shorter than the stated range."

  // 2.08 × (√21 + √6) is 14.63, and with 5.5 it's only 14.41.
  enter(tab, "Distance off", "14.5")
  expect headline(tab) == "Below the horizon"
  expect text_of(tab, ".distance")
    == "With your eye at 4 m, the light dips at 13.6 M. Climb to 6 m to raise it."
  tab.type("Height of eye, slider", "5.5")
  expect headline(tab) == "Below the horizon"
  tab.type("Height of eye, slider", "6")
  expect headline(tab) == "You see white"

  tab.type("Distance off, slider", "15.1")
  expect headline(tab) == "Too faint, and below the horizon"
  enter(tab, "Height of eye", "30")
  expect headline(tab) == "Too faint"
  expect text_of(tab, ".distance") == "You're 15.1 M off, and white carries only 15 M."
}

test "red, whose range the chart leaves open, isn't counted on past the shortest" {
  tab = open_tab("/")
  place(tab, "300", "12")
  expect headline(tab) == "Too faint"
  place(tab, "45", "12")
  expect headline(tab) == "Too faint to count on"
  expect text_of(tab, ".distance")
    == "You're 12 M off, and the chart says only that red carries 11 to 15 M."
  place(tab, "45", "14")
  expect headline(tab) == "Below the horizon, and may be too faint"
}

test "a figure that's out of range is brought into it, and the field shows what was used" {
  tab = open_tab("/")
  place(tab, "370", "500")
  enter(tab, "Height of eye", "-3")
  expect [tab.value("Bearing to the light"), tab.value("Distance off"), tab.value("Height of eye")]
    == ["10", "20", "1"]

  enter(tab, "Distance off", "far")
  expect tab.texts(css(".fix")) == ["010° · 20 M"]
}

test "the ship's fields take degree signs, minutes and decimal commas" {
  tab = open_tab("/")
  enter(tab, "Bearing to the light", "200°")
  expect text_of(tab, ".fix") == "200° · 8 M"
  place(tab, "347°30′", "2,5")
  expect text_of(tab, ".fix") == "347.5° · 2.5 M" and tab.value("Bearing to the light") == "347.5"
  enter(tab, "Height of eye", "2,5")
  expect text_of(tab, ".formula") == "Horizon range: 2.08 × (√21 + √2.5) = 12.8 M"
}

test "the bearing field reads each form of a sector's limit as the sector does" {
  whole = each("0", "045", "359")
  tab = open_light("Fl 5s", "W-180-181")
  for rest in ["", "°", ".5", ",5", ",500", ".5°", ",5 °", "°30", "°03'", "° 15′", "°59’"] {
    enter(tab, "Bearing to the light", "180")
    tab.type("Sector 1 from", "{whole}{rest}")
    enter(tab, "Bearing to the light", "{whole}{rest}")
    bearing = text_of(tab, ".ahead")
    expect text_of(tab, ".direction").contains("the white sector, {bearing} to 181°.")
  }
}

test "each field reads any plain way of writing a number" {
  field = each("Bearing to the light", "Distance off", "Height of eye")
  tab = open_tab("/")
  for text in [
    "12.5", " 012.50 ", "+12.5", "12.46", "1.25e1", "１２．５", "١٢٫٥", "12,5", "12,46",
  ] {
    enter(tab, field, "3")
    expect not text_of(tab, ".fix, .formula").contains("12.5")
    enter(tab, field, text)
    expect text_of(tab, ".fix, .formula").contains("12.5")
  }
}

test "what can't be read moves nothing, and the notice shows a form that works" {
  (field, form, kept) = each(
    ("Bearing to the light", "347°30′", "45"),
    ("Distance off", "2,5", "8"),
    ("Height of eye", "4,5", "4"),
  )

  tab = open_tab("/")
  enter(tab, field, each("abc", ""))
  expect text_of(tab, ".fix") == "045° · 8 M" and text_of(tab, ".formula").contains("√4)")
  expect text_of(tab, "[data-kind=warning]").contains(form)
  expect tab.value(field) == kept

  enter(tab, field, form)
  expect tab.value(field) != kept and tab.count(css("[data-kind=warning]")) == 1
}

test "a distance past the chart's rim puts the ship on it, and a notice says so" {
  tab = open_tab("/")
  enter(tab, "Distance off", "20")
  expect tab.count(css(".toast")) == 0
  enter(tab, "Distance off", each("20.1", "30"))
  expect text_of(tab, ".fix") == "045° · 20 M" and tab.value("Distance off") == "20"
  expect tab.is_visible("The chart ends at 20\u{a0}M, so the ship stops there.")
}

test "each light has its own headline" {
  tab = open_shoal()
  for (bearing, miles, eye, expected) in [
    ("280", "13", "4", "You see white | You see red"),
    ("280", "13.1", "4", "You see white | Too faint"),
    ("280", "17.8", "4", "Below the horizon | Too faint, and below the horizon"),
    ("280", "12.1", "2", "You see white | Below the horizon"),
    ("000", "5", "4", "You see white | Obscured"),
    ("180", "5", "4", "Obscured | Obscured"),
  ] {
    place(tab, bearing, miles)
    enter(tab, "Height of eye", eye)
    expect headline(tab) == expected and tab.count(css(".left-out, .made-up")) == 0
  }
}

test "a mistake in one light's sectors holds back that light alone, and stays with its number" {
  tab = open_shoal()
  place(tab, "000", "5")
  tab.click("Add a sector, light 2")
  tab.type("Sector 2 from, light 2", "285")
  tab.type("Sector 2 to, light 2", "300")
  expect headline(tab) == "You see white | Mend the sectors first"
  expect text_of(tab, ".light-2 .distance").starts_with("Until sector 2 is mended,")
  expect tab.count(css(".light-1 .left-out")) == 0 and tab.count(css(".light-2 .left-out")) == 1
  work = work_in(tab)
  expect work[2..5] == ["1: 221 to 141", "2: 271 to 291", "2: 285 to 300"]

  wait(1s)
  tab.reload()
  expect work_in(tab) == work

  tab.type("Light description", "Fl(4)20s43m25M")
  expect headline(tab) == "You see white" and tab.count(css(".left-out")) == 0
  tab.type("Light description", with_shoal)
  expect work_in(tab) == work

  tab.click("Clear all, light 2")
  expect tab.count(css(".outcome")) == 1 and tab.value("Sector 1 from, light 1") == "221"
  tab.click("Undo")
  expect work_in(tab) == work
}

test "a light isn't lent another's height or range" {
  tab = open_light("Fl(2)10s41m17M & Iso.R.4s")
  place(tab, "45", "5")
  expect headline(tab) == "You see white | Red, if it reaches you"
}

test "the ship can sail out of sight of the farthest light, whichever it is" {
  tab = open_light(each("F.R.9m2M & Fl 5s 90m 25M", "Fl 5s 90m 25M & F.R.9m2M"))
  enter(tab, "Distance off", "99")
  expect text_of(tab, ".fix") == "045° · 32 M" and not headline(tab).contains("You see")
}

// Each has sectors that would give another light a different answer, or a mistake.
table Neighbor | text: Str                    | sectors: Str {
  sectored     | "Fl WR 5s 21m 15-11M"        | "W-350-090_R-090-200"
  all_round    | "2F.G(vert)4m12M Horn(1)30s" | ""
  unmended     | "Al.WR 8s 18/6M"             | "W-030-060_W-050-"
}

fn answers_round(tab: test_tabs.BrowserTab, number: Int) -> List<Text> {
  [("45", "1"), ("45", "10"), ("100", "12"), ("270", "15.5")].map(((bearing, miles)) => {
    tab.type("Bearing to the light, slider", bearing)
    tab.type("Distance off, slider", miles)
    text_of(tab, ".verdict.light-{number} :is(.headline, .direction, .distance, button)")
  })
}

test "a light gets just the answer that it would get alone, whichever number it has" {
  shift = each(0..3)
  lights = [0, 1, 2].map(index => Neighbor.all[(index + shift) % 3])
  together = open_light(
    lights.map(light => Text(light.text)).join(" & "),
    lights.map(light => Text(light.sectors)).join("~"),
  )

  for index, light in lights {
    alone = open_light(light.text, light.sectors)
    expect answers_round(together, index + 1) == answers_round(alone, 1)
  }
}
