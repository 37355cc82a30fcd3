import test_tabs { css, open_tab }
import ./helpers { enter, headline, open_light, place, text_of }

with test_tabs

test "the example in README.md runs as shown" {
  tab = open_tab("/")
  tab.type("Light description", "Fl(2) WR 10s 25m 15/11M")
  expect tab.texts(css(".parts strong")) == [
    "Two flashes", "White and red", "Every 10 seconds", "25 m above the sea", "Carries 11 to 15 M",
  ]

  tab.click("Add a sector")
  tab.type("Sector 1 from", "350")
  tab.type("Sector 1 to", "010")
  tab.click("Add a sector")
  tab.type("Sector 2 to", "050")
  place(tab, "020", "8")
  expect headline(tab) == "You see red" and tab.value("Height of eye") == "4"
  expect text_of(tab, ".direction")
    == "You're south of the light, so it bears 020°: the red sector, 010° to 050°."
  expect text_of(tab, ".distance")
    == "At 8 M you're within red's stated range of 11 M, and the light is above the horizon."

  enter(tab, "Distance off", "12")
  expect headline(tab) == "Too faint"
  enter(tab, "Bearing to the light", "000")
  expect headline(tab) == "You see white"
}

test "the page fits a small phone, even with a long rhythm and a long mistake" {
  tab = open_tab("/")
  tab.resize(340, 700)
  expect not tab.overflows_horizontally(css("html"))
  tab.type(
    "Light description",
    "Aero Dir IUQ WRGY 120s 1234.5ft 99/50/20/10.5M(occas)xxxxxxxxxxxxxxxxxxxxxxxxxx",
  )
  expect not tab.overflows_horizontally(css("html"))
}

test "the longest word is quoted whole, and fits a small phone" {
  word = "R".repeat(236) + "x"
  tab = open_light("Fl {word}")
  tab.resize(340, 700)
  expect tab.has_text(css("#complaint"), "“{word}” isn't understood")
  expect not tab.overflows_horizontally(css("html"))
}

test "the largest entry fits a small phone, and can be sailed round" {
  long = "Ldg Dir Fl(30+30+30+30)WRGY.120s1234.5ft99/50/20/10.5M Horn(2)60s Racon(3&10cm)"
  sixteen = List.filled_by(16, row => "{["W", "R", "G", "Y"][row % 4]}-{row * 22}-{row * 22 + 20}")
  tab = open_light(List.filled(3, long).join("&"), List.filled(3, sixteen.join("_")).join("~"))
  tab.resize(340, 700)
  place(tab, "25", "30")
  expect tab.texts(css(".headline")) == ["You see red", "You see red", "You see red"]
  expect tab.count(css(".outcome")) == 48
  expect not tab.overflows_horizontally(css("html, .panel:not(.chart), .parts li"))
}

test "the page survives being used at random" {
  set_time_limit(120s)
  tab = open_tab("/")
  tab.set_frame_rate(2)
  tab.run_random_steps(80)
}

test "the page survives being used at random with three lights" {
  set_time_limit(120s)
  tab = open_light("Fl WR 5s 21m 15M & 2F.R(vert) & Al.WG 4s Bell", "W-350-010~R-0-90~W-10-20")
  tab.set_frame_rate(2)
  tab.run_random_steps(60)
}

test "the page draws lights at the ends of every scale" {
  text = each(
    "Fl 0.4s 0m 0.1M",
    "Iso 0.5s 5000m",
    "Al.WRGYBuViOrAm 120s 1m 99-1M",
    "Fl(30+30+30+30)",
    "Mo(0000)",
  )
  tab = open_tab("/")
  tab.type("Light description", text)
  expect not tab.has_text(css("main"), "Still showing")
  for (label, figure) in [("Distance off", "0"), ("Distance off", "999"), ("Height of eye", "50")] {
    tab.type(label, figure)
    tab.press("enter")
    expect tab.count(css("svg[role=img]")) >= 2 and tab.count(css(".headline")) == 1
  }
}

// Whether a line could end between a figure and its unit.
fn has_loose_unit(text: Str) -> Bool {
  words = text.replace("\n", " ").split_text(" ")
  for index in 1..words.size {
    unit = words[index].trim_end_chars(ascii_set(".,:"))
    is_unit = unit is "s" | "m" | "M" | "cm" | "seconds" | "flashes"
    if is_unit and words[index - 1].bytes.last() is some('0'..='9') { return true }
  }

  false
}

expect has_loose_unit("dips at 13.6 M.") and not has_loose_unit("dips at 13.6\u{a0}M.")

test "the page's own words never part a figure from its unit" {
  tab = open_tab("/")
  tab.type(
    "Light description",
    each("Fl(3) WRG 15s 21m 15-11M", "VQ(3) 85ft", "Al.WR 9/4M", "Q&F.R.9m Horn(2)60s Racon(3cm)"),
  )
  for miles in ["1", "12", "14", "99"] {
    place(tab, "45", miles)
    expect not has_loose_unit(tab.screen())
  }
}

test "a measure that's quoted from the chart stays on one line, on any phone" {
  tab = open_tab("/")
  tab.type("Light description", "Dir Fl(3) WRG 15 sec 21 m 15-11 M (occas) x")
  for width in 320..420 by 10 {
    tab.resize(width, 700)
    expect tab.count(css(".measure", text: "15-11 M")) == 2
    expect tab.bounding_boxes(css(".measure")).all(box => box.height < 30.0)
  }
}

test "three answers don't move the sliders as their words change" {
  tab = open_light(
    "Fl(3)WRG15s21m15-11M & 2F.R(vert)9m8M & Iso.4s14m",
    "G-270-340_W-340-020_R-020-095~R-000-120",
  )
  tab.resize(each(360, 1280), 800)
  var gaps = List<F64>()
  for (bearing, miles) in [("45", "1"), ("20", "10"), ("45", "14"), ("200", "20")] {
    place(tab, bearing, miles)
    answers = tab.bounding_boxes(css(".verdict"))
    gaps.push((tab.bounding_box(css(".helm")).y - answers[0].y).round())
  }

  expect gaps.all(gap => gap == gaps[0])
}
