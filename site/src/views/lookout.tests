import test_tabs { css, open_tab }
import ../helpers { enter, headline, open_light, place, text_of }

with test_tabs

test "the color follows the bearing from the ship to the light, across north too" {
  tab = open_tab("/")
  expect headline(tab) == "You see red"
  expect text_of(tab, "#direction")
    == "You're southwest of the light, so it bears 045°: the red sector, 020° to 095°."
  expect text_of(tab, "#distance")
    == "At 8 M you're within the 11 M that red is sure to carry, and the light is above the horizon."

  for (bearing, expected) in [
    ("339.9", "green"), ("340", "white"), ("359", "white"), ("0", "white"), ("19.9", "white"),
    ("20", "red"),
  ] {
    enter(tab, "Bearing to the light", bearing)
    expect headline(tab) == "You see {expected}"
  }

  expect text_of(tab, "#direction")
    .ends_with("You're right on a limit, where a real light is uncertain.")
  tab.type("Bearing to the light, slider", "225")
  expect headline(tab) == "Obscured"
  expect text_of(tab, "#direction")
    == "You're northeast of the light, so it bears 225°, which is in no sector."
}

test "climbing raises a light that's below the horizon, until it's too faint" {
  tab = open_tab("/")
  place(tab, "0", "13.6")
  expect text_of(tab, "#distance")
    == "At 13.6 M you're within the horizon range of 13.6 M, which is shorter than the stated range."

  // 2.08 × (√21 + √6) is 14.63, and with 5.5 it's only 14.41.
  enter(tab, "Distance off", "14.5")
  expect headline(tab) == "Below the horizon"
  expect text_of(tab, "#distance")
    == "With your eye at 4 m, the light dips at 13.6 M. Climb to 6 m to raise it."
  tab.type("Height of eye, slider", "5.5")
  expect headline(tab) == "Below the horizon"
  tab.type("Height of eye, slider", "6")
  expect headline(tab) == "You see white"

  tab.type("Distance off, slider", "15.1")
  expect headline(tab) == "Too faint, and below the horizon"
  enter(tab, "Height of eye", "30")
  expect headline(tab) == "Too faint"
  expect text_of(tab, "#distance") == "You're 15.1 M off, and white carries only 15 M."
}

test "red, whose range the chart leaves open, isn't counted on past the shortest" {
  tab = open_tab("/")
  place(tab, "300", "12")
  expect headline(tab) == "Too faint"
  place(tab, "45", "12")
  expect headline(tab) == "Too faint to count on"
  expect text_of(tab, "#distance")
    == "You're 12 M off, and the chart says only that red carries 11 to 15 M."
  place(tab, "45", "14")
  expect headline(tab) == "Below the horizon, and may be too faint"
}

test "a figure that's out of range is brought into it, and the field shows what was used" {
  tab = open_tab("/")
  place(tab, "370", "500")
  enter(tab, "Height of eye", "-3")
  expect [tab.value("Bearing to the light"), tab.value("Distance off"), tab.value("Height of eye")]
    == ["10", "20", "1"]

  enter(tab, "Distance off", "far")
  expect tab.texts(css(".fix")) == ["010° · 20 M"]
}

test "the ship's fields take degree signs, minutes and decimal commas" {
  tab = open_tab("/")
  enter(tab, "Bearing to the light", "200°")
  expect text_of(tab, ".fix") == "200° · 8 M"
  place(tab, "347°30′", "2,5")
  expect text_of(tab, ".fix") == "347.5° · 2.5 M" and tab.value("Bearing to the light") == "347.5"
  enter(tab, "Height of eye", "2,5")
  expect text_of(tab, "#formula") == "Horizon range: 2.08 × (√21 + √2.5) = 12.8 M"
}

test "the bearing field reads each form of a sector's limit as the sector does" {
  whole = each("0", "045", "359")
  tab = open_light("Fl 5s", "W-180-181")
  for rest in ["", "°", ".5", ",5", ",500", ".5°", ",5 °", "°30", "°03'", "° 15′", "°59’"] {
    enter(tab, "Bearing to the light", "180")
    tab.type("Sector 1 from", "{whole}{rest}")
    enter(tab, "Bearing to the light", "{whole}{rest}")
    bearing = text_of(tab, ".ahead")
    expect text_of(tab, "#direction").contains("the white sector, {bearing} to 181°.")
  }
}

test "each field reads any plain way of writing a number" {
  field = each("Bearing to the light", "Distance off", "Height of eye")
  tab = open_tab("/")
  for text in [
    "12.5", " 012.50 ", "+12.5", "12.46", "1.25e1", "１２．５", "١٢٫٥", "12,5", "12,46",
  ] {
    enter(tab, field, "3")
    expect not text_of(tab, ".fix, #formula").contains("12.5")
    enter(tab, field, text)
    expect text_of(tab, ".fix, #formula").contains("12.5")
  }
}

test "what can't be read moves nothing, and the notice shows a form that works" {
  (field, form, kept) = each(
    ("Bearing to the light", "347°30′", "45"),
    ("Distance off", "2,5", "8"),
    ("Height of eye", "4,5", "4"),
  )

  tab = open_tab("/")
  enter(tab, field, each("abc", ""))
  expect text_of(tab, ".fix") == "045° · 8 M" and text_of(tab, "#formula").contains("√4)")
  expect text_of(tab, "[data-kind=warning]").contains(form)
  expect tab.value(field) == kept

  enter(tab, field, form)
  expect tab.value(field) != kept and tab.count(css("[data-kind=warning]")) == 1
}

test "a distance past the chart's rim puts the ship on it, and a notice says so" {
  tab = open_tab("/")
  enter(tab, "Distance off", "20")
  expect tab.count(css(".toast")) == 0
  enter(tab, "Distance off", each("20.1", "30"))
  expect text_of(tab, ".fix") == "045° · 20 M" and tab.value("Distance off") == "20"
  expect tab.is_visible("The chart ends at 20\u{a0}M, so the ship stops there.")
}
