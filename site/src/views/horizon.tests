import test_tabs { css, open_tab }
import ../helpers { enter, headline, number_in, open_light, open_shoal, place, text_of }

with test_tabs

test "each color shows to the shorter of its range and the horizon" {
  tab = open_tab("/")
  expect text_of(tab, ".formula") == "Horizon range: 2.08 × (√21 + √4) = 13.6 M"
  expect tab.texts(css(".stated-range")) == ["stated 15 M", "stated 11 to 15 M", "stated 11 M"]
  expect tab.texts(css(".reach")) == [
    "White shows to 13.6 M, limited by the horizon",
    "Red shows to 11 M, limited by its range",
    "Green shows to 11 M, limited by its range",
  ]

  enter(tab, "Height of eye", "25")
  expect text_of(tab, ".formula") == "Horizon range: 2.08 × (√21 + √25) = 19.9 M"
  expect tab.texts(css(".reach"))[0] == "White shows to 15 M, limited by its range"
}

const green_and_red = "G-350-010_R-010-050"

test "with no white, no color is counted on past the shortest range, or ruled out before the longest" {
  tab = open_light("Fl GR 5s 21m 10-8M", green_and_red)
  for (bearing, miles, expected) in [
    ("020", "8", "You see red"),
    ("020", "8.1", "Too faint to count on"),
    ("020", "10", "Too faint to count on"),
    ("020", "10.1", "Too faint"),
    ("000", "9", "Too faint to count on"),
  ] {
    place(tab, bearing, miles)
    expect headline(tab) == expected
  }

  expect text_of(tab, ".distance")
    == "You're 9 M off, and the chart says only that green carries 8 to 10 M."
  expect tab.texts(css(".stated-range")) == ["stated 8 to 10 M", "stated 8 to 10 M"]
  expect tab.is_visible(
    "Nautical miles in clear weather: green 8 to 10\u{a0}M, red 8 to 10\u{a0}M."
  )

  // The chart has 12 miles to its rim, so 8 M is 186.7 of the drawing's units and 10 M is 233.3.
  for color in ["green", "red"] {
    for (part, radius) in [(".edge", "186.7"), (".edge + .stated", "233.3")] {
      path = tab.attribute(css(".beam-{color} {part}"), "d") else ""
      expect path.contains("A {radius} {radius}")
    }
  }
}

test "with no white, ranges with a slash go one to each color" {
  tab = open_light("Fl GR 5s 21m 10/8M", green_and_red)
  place(tab, "000", "9")
  expect headline(tab) == "You see green"
  place(tab, "020", "9")
  expect headline(tab) == "Too faint"
}

test "the bars are drawn to the chart's scale" {
  tab = open_tab("/")
  track = tab.bounding_boxes(css(".track"))[0].width
  miles = tab.bounding_boxes(css(".seen")).map(bar => (20.0 * bar.width / track).to_fixed(1))
  expect miles == ["13.6", "11.0", "11.0"]
  expect (tab.attribute(css("li:first-child .you"), "style") else "").contains("left: 40%")
  expect (tab.attribute(css("li:first-child .dip"), "style") else "").contains("left: 68%")
}

test "the line of sight is blocked just beyond the horizon range" {
  tab = open_tab("/")
  place(tab, "0", "13.6")
  expect tab.count(css(".line-of-sight.blocked")) == 0
  place(tab, "0", "13.7")
  expect tab.count(css(".line-of-sight.blocked")) == 1
}

test "a light is in sight at a range that the formula only just reaches" {
  tab = open_tab("/")
  tab.type("Light description", "Fl 5s 26m 20M")
  enter(tab, "Height of eye", "6")
  expect text_of(tab, ".formula") == "Horizon range: 2.08 × (√26 + √6) = 15.7 M"
  place(tab, "0", "15.7")
  expect headline(tab) == "You see white"
  place(tab, "0", "15.8")
  expect headline(tab) == "Below the horizon"
}

test "the tallest lamp has its horizon worked out, though the sums pass 2^53" {
  tab = open_tab("/")
  tab.type("Light description", "Fl 5s 5000m")
  enter(tab, "Height of eye", "50")
  expect text_of(tab, ".formula") == "Horizon range: 2.08 × (√5000 + √50) = 161.7 M"
}

test "a light with no height or range has no limits made up for it" {
  tab = open_tab("/")
  tab.type("Light description", "Fl R")
  expect text_of(tab, ".formula").starts_with("The description gives no height")
  expect tab.texts(css(".reach")) == ["Red has no known limit"]
}

test "an eye as high as the lamp, across the bulge from it, is drawn level with it" {
  tab = open_tab("/")
  place(tab, "0", "20")
  enter(tab, "Height of eye", "21")
  expect number_in(tab, css("circle.eye"), "cy")
    .is_near(number_in(tab, css(".lantern"), "cy"), 0.01)
  expect number_in(tab, css("circle.eye"), "cx") == 564.0
}

test "a buoy with no stated range isn't said to show as far as its horizon" {
  tab = open_tab("/")
  tab.type("Light description", "Q G 9m")
  expect text_of(tab, ".reach") == "Green may show to 10.4 M, but its range is unknown"
  place(tab, "0", "11")
  expect text_of(tab, ".distance").ends_with("Climb to 5.5 m to raise it, if it reaches you.")

  tab.type("Light description", "Fl 24M")
  expect text_of(tab, ".reach") == "White may show to 24 M, but its horizon is unknown"
}

test "the page promises a sight of the light just when it has both a height and a range" {
  kind = each("Fl G 5s", "Fl WRG 5s", "Al.WR 5s")
  (height, range) = (each("", "9m"), each("", "4M", "24-18M"))
  tab = open_tab("/")
  tab.type("Light description", "{kind} {height} {range}")

  var said = ""
  for miles in ["1", "5", "11", "19", "25"] {
    place(tab, "45", miles)
    said.add(text_of(tab, ".bench"))
  }

  promises = ["You see", "shows to", "to raise it.", "In sight"]
  expect promises.any(words => said.contains(words)) == (height != "" and range != "")
  if height != "" and range == "24-18M" { expect promises.all(words => said.contains(words)) }
}

test "each light has its own horizon, side view and bars" {
  tab = open_shoal()
  expect tab.texts(css(".formula"))
    == ["Horizon range: 2.08 × (√43 + √4) = 17.7 M", "Horizon range: 2.08 × (√19 + √4) = 13.2 M"]
  expect tab.texts(css(".reach"))
    == ["White shows to 17.7 M, limited by the horizon", "Red shows to 13 M, limited by its range"]

  place(tab, "280", "13.3")
  expect tab.count(css(".light-1 .blocked")) == 0 and tab.count(css(".light-2 .blocked")) == 1

  tab.type("Light description", "Fl(2)10s41m17M & Iso.R.4s")
  expect text_of(tab, ".light-2 .formula").starts_with("The description gives no height")
  expect text_of(tab, ".light-2 .reach") == "Red has no known limit"
}
