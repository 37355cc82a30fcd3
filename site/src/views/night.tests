import test_tabs { BrowserTab, css, open_tab, wait }
import ../helpers { headline, number_in, open_light, open_shoal, place, text_of }

with test_tabs

fn lamp(tab: BrowserTab) -> Text {
  if tab.count(css(".lamp")) == 0 { return "dark" }
  classes = (tab.attribute(css(".lamp"), "class") else "").split_text(" ")
  classes.filter_map(name => name.strip_prefix("lamp-")).join(" ")
}

// What shows in the middle of each of the next few seconds.
fn watch(tab: BrowserTab, seconds: Int) -> List<Text> {
  var seen = List<Text>()
  for _ in 0..seconds {
    wait(500ms)
    seen.push(lamp(tab))
    wait(500ms)
  }

  seen
}

test "the lamp blinks in the color of the ship's sector" {
  tab = open_tab("/")
  tab.type("Light description", "Iso WRG 2s 21m 15-11M")
  expect watch(tab, 4) == ["red", "dark", "red", "dark"]
  place(tab, "300", "5")
  expect watch(tab, 2).sorted() == ["dark", "green"]
}

test "nothing blinks where the light is obscured, too faint or below the horizon" {
  (bearing, miles) = each(("200", "1"), ("300", "11.1"), ("0", "13.7"))
  tab = open_tab("/")
  tab.type("Light description", "F WRG 21m 15-11M")
  expect lamp(tab) == "red"
  place(tab, bearing, miles)
  expect watch(tab, 2) == ["dark", "dark"] and tab.is_visible("No light in sight")
}

test "an alternating light shows each color that reaches the ship" {
  tab = open_tab("/")
  tab.type("Light description", "Al.WG 2s 40m 12/9M")
  expect watch(tab, 4) == ["white", "green", "white", "green"]
  place(tab, "45", "10")
  expect watch(tab, 2).sorted() == ["dark", "white"]
}

test "a fixed and flashing light dims between its flashes, and never goes out" {
  tab = open_tab("/")
  tab.type("Light description", "FFl 5s 20m 15M")
  wait(250ms)
  expect lamp(tab) == "white" and tab.count(css(".lamp.dim")) == 0
  wait(1s)
  expect lamp(tab) == "white" and tab.count(css(".lamp.dim")) == 1
}

test "a paused light holds a color that she sees, and follows the ship" {
  tab = open_light("Al.RW 10s 21m 8/15M")
  tab.click("Pause")
  for (miles, answer, held) in [("10", "white", "white"), ("5", "red and white in turn", "red")] {
    place(tab, "45", miles)
    expect headline(tab) == "You see {answer}"
    expect lamp(tab) == held and tab.count(css(".beam-{held}")) == 1
  }

  // Where she sees neither, the chart holds the first.
  place(tab, "45", "16")
  expect lamp(tab) == "dark" and tab.count(css(".beam-red")) == 1
}

test "whichever colors reach her, a paused light holds the first of them" {
  character = each("Al.", "Al.Fl.", "Al.Oc.")
  ranges = each([4, 8, 12], [12, 4, 8], [4, 12, 8], [8, 4, 12])
  tab = open_light("{character}RGW 12s 90m {ranges.map(miles => "{miles}").join("/")}M")
  tab.click("Pause")
  colors = ["red", "green", "white"]
  for miles in [13, 10, 6, 2] {
    tab.type("Distance off, slider", "{miles}")
    first_seen = ranges.find_where(range => miles <= range)
    expect lamp(tab) == (if first_seen is some(turn) { colors[turn] } else { "dark" })
    expect tab.count(css(".beams:not(.eclipsed) .beam-{colors[first_seen else 0]}")) == 1
  }
}

test "Play starts both of two lights that began paused" {
  tab = open_light("VQ & VQ.R")
  wait(400ms)
  expect stacked(tab) == "white over red"
  tab.click("Play")
  wait(400ms)
  expect stacked(tab) == ""
}

test "the compass has higher bearings to the right, across north too" {
  tab = open_tab("/")
  place(tab, "355", "5")
  expect tab.texts(css(".ahead")) == ["355°"]
  expect number_in(tab, css(".compass text", text: "010°"), "x") == 420.0
  expect number_in(tab, css(".compass text", text: "340°"), "x") == 180.0
}

test "where a light may still carry, the deck doesn't say that none is in sight" {
  tab = open_tab("/")
  for (bearing, miles, answer, caption) in [
    ("45", "12", "Too faint to count on", "No light to count on"),
    ("300", "12", "Too faint", "No light in sight"),
    ("45", "14", "Below the horizon, and may be too faint", "No light in sight"),
  ] {
    place(tab, bearing, miles)
    expect headline(tab) == answer and text_of(tab, ".caption") == caption
  }
}

test "the deck speaks for every light, and doesn't pass one off as dark that isn't known" {
  (text, sectors, caption) = each(
    ("F 2M & F.R.4M", "", "No light in sight"),
    ("F 2M & F.R.6-4M", "", "No light to count on"),
    ("F 6M & F.R.6-4M", "", ""),
    ("F 6M & F.R", "~R-100-", "What light 2 shows here isn't known yet"),
    ("F.WR & F 6-4M & F.RG", "", "What lights 1 and 3 show here isn't known yet"),
  )

  tab = open_light(text, sectors)
  place(tab, "45", "4.5")
  expect text_of(tab, ".caption") == caption
}

// Where each lamp that's lit is drawn, as (x, y).
fn bulbs(tab: BrowserTab) -> List<(F64, F64)> {
  List.filled_by(tab.count(css(".bulb")), index => {
    bulb = css(".lamp g:nth-of-type({index + 1}) .bulb")
    (number_in(tab, bulb, "cx"), number_in(tab, bulb, "cy"))
  })
}

test "two steady lamps are one above the other, and are lost together" {
  tab = open_light("2F.G(vert)7m4M")
  place(tab, "45", "4")
  expect headline(tab) == "You see green" and watch(tab, 2) == ["green", "green"]
  expect bulbs(tab) is [upper, lower] and upper.0 == lower.0 and upper.1 + 10.0 < lower.1 < 172.0
  place(tab, "45", "4.1")
  expect headline(tab) == "Too faint" and bulbs(tab).is_empty()
}

test "three lamps side by side flash together, once in a period" {
  tab = open_light("3Fl.R.5s(hor)")
  expect bulbs(tab) is [left, center, right]
    and left.1 == center.1 == right.1
    and left.0 + 10.0 < center.0 < right.0 - 10.0

  var lit = List<Int>()
  wait(250ms)
  for _ in 0..11 {
    lit.push(bulbs(tab).size)
    wait(500ms)
  }

  expect lit == [3, 0, 0, 0, 0, 0, 0, 0, 0, 0, 3]
}

test "lamps whose arrangement isn't given are drawn as neither" {
  tab = open_light("2F.R")
  expect tab.is_visible("No arrangement")
  expect bulbs(tab) is [first, second] and first.0 != second.0 and first.1 != second.1
}

// The colors that are lit at this instant, from the top down.
fn stacked(tab: BrowserTab) -> Text {
  var lit = List<(Int, Text)>()
  for color in ["white", "red", "green"] {
    top = css(".lamp-{color} g:first-of-type .bulb")
    if tab.count(top) > 0 {
      lit.push((number_in(tab, top, "cy").to_int_clamped(0), color))
    }
  }

  lit.sorted().map(((_, color)) => color).join(" over ")
}

test "a flashing white shows above a steady red, until the red is too faint" {
  tab = open_shoal()
  tab.click("Pause")
  for (miles, in_flash, between) in [("13", "white over red", "red"), ("13.1", "white", "")] {
    place(tab, "280", miles)
    tab.click("Play")
    wait(250ms)
    expect stacked(tab) == in_flash and tab.count(css(".caption")) == 0
    wait(750ms)
    expect stacked(tab) == between
    tab.click("Pause")
  }
}

test "the higher light is above the lower, whatever their numbers" {
  (text, expected) = each(
    ("F.9m & F.R.30m & F.G.20m", "red over green over white"),
    ("F.G.100ft & F.R.31m", "red over green"),
    ("F & F.R.0m", "red over white"),
    ("F.G.9m & F.9m", "green over white"),
  )

  tab = open_light(text)
  place(tab, "45", each("0.1", "4"))
  expect stacked(tab) == expected
}

test "each light blinks to its own period" {
  tab = open_light("Iso 2s 30m & Iso.R.6s 20m")
  var seen = List<Text>()
  for _ in 0..7 {
    wait(500ms)
    seen.push(stacked(tab))
    wait(500ms)
  }

  expect seen == ["white over red", "red", "white over red", "", "white", "", "white over red"]
}

test "twelve lamps are all drawn apart, between the compass and the sea" {
  tab = open_light("4F(vert)30m9M & 4F.R(vert)20m9M & 4F.G(vert)10m9M")
  place(tab, "45", each("0.1", "9"))
  var above = 24.0
  for number in 1..=3 {
    for nth in 1..=4 {
      bulb = css(".lamp.light-{number} g:nth-of-type({nth}) .bulb")
      (y, radius) = (number_in(tab, bulb, "cy"), number_in(tab, bulb, "r"))
      expect above < y - radius
      above = y + radius
    }
  }

  expect above < 172.0
}
