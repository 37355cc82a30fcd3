import test_tabs { BrowserTab, css, open_tab, wait }
import ../helpers { number_in, open_light, open_shoal, place, text_of, with_shoal }

with test_tabs

// The first chart has 20 miles to its rim, so a mile is 14 of the drawing's units.
fn point(tab: BrowserTab, east: F64, north: F64) {
  tab.point_at(css("#chart"), east * 14.0, north * -14.0)
}

fn open_chart() -> BrowserTab {
  tab = open_tab("/")
  tab.resize(1400, 1100)
  tab
}

fn fix(tab: BrowserTab) -> Text { tab.texts(css(".fix")).join("") }

test "each sector is drawn on the side that it's seen from, out to its shorter limit" {
  tab = open_tab("/")

  // Green is seen from due east, where the light bears 270°, out to 11 miles or 154 units.
  expect tab.attribute(css(".beam-green .edge"), "d")
    == "M 154.0 0.0 A 154.0 154.0 0 0 1 126.1 88.3 A 154.0 154.0 0 0 1 52.7 144.7"

  // The first white sector crosses north, so it lies due south. The horizon ends it at 13.6 miles.
  expect tab.attribute(css(".beam-green + .beam-white .edge"), "d")
    == "M 65.1 178.9 A 190.4 190.4 0 0 1 0.0 190.4 A 190.4 190.4 0 0 1 -65.1 178.9"

  expect tab.attribute(css(".horizon"), "r") == "190.4"
  expect tab.texts(css(".limit-label")) == ["020°", "095°", "165°", "270°", "340°"]
  expect tab.texts(css(".ring-label")) == ["5 M", "10 M", "15 M"]
  expect tab.count(css(".obscured")) == 1
}

test "the ship follows the pointer while it's held, and no longer" {
  tab = open_chart()
  expect fix(tab) == "045° · 8 M"
  point(tab, 0.0, -10.0)
  expect fix(tab) == "045° · 8 M"
  tab.pointer_down()
  expect fix(tab) == "000° · 10 M"
  point(tab, 12.0, 0.0)
  expect fix(tab) == "270° · 12 M"
  expect tab.attribute(css(".ship"), "transform") == "translate(168.0 0.0)"
  point(tab, 22.0, 22.0)
  expect fix(tab) == "225° · 20 M"
  tab.pointer_up()
  point(tab, -5.0, 0.0)
  expect fix(tab) == "225° · 20 M"
}

test "a second finger is ignored, and an interrupted touch lets go of the ship" {
  tab = test_tabs.open_blank_tab()
  tab.add_touch_screen()
  tab.visit("/")
  tab.resize(1400, 1100)
  tab.finger_down(css("#chart"), 0.0, 140.0)
  tab.finger_down(css("#chart"), -140.0, 0.0, finger: 2)
  expect fix(tab) == "000° · 10 M"
  tab.cancel_touch()
  tab.finger_down(css("#chart"), -140.0, 0.0)
  expect fix(tab) == "090° · 10 M"
}

test "a small chart holds the ship in, and she goes back when there's room" {
  tab = open_tab("/")
  tab.type("Light description", "Fl WRG 5s 3M")
  expect fix(tab) == "045° · 4 M"
  tab.type("Light description", "Fl WRG 5s 13M")
  expect fix(tab) == "045° · 8 M"
}

test "the glow stops where the light is lost, and dots go on to its stated range" {
  tab = open_tab("/")
  expect tab.attribute(css(".beam-green .glow"), "d")
    == "M 154.0 0.0 A 154.0 154.0 0 0 1 126.1 88.3 A 154.0 154.0 0 0 1 52.7 144.7 L 0 0 Z"

  // Red is stated to carry somewhere from 11 to 15 miles.
  expect (tab.attribute(css(".beam-red .edge + .stated"), "d") else "").contains("A 210.0 210.0")
  expect (tab.attribute(css(".beam-red .stated + .stated"), "d") else "").contains("A 154.0 154.0")
}

test "a limit is labeled on the side that it's seen from, and the arrow runs from the ship" {
  tab = open_tab("/")
  label = css(".limit-label", text: "270°")
  expect number_in(tab, label, "x") > 280.0 and number_in(tab, label, "y") == 0.0

  // The ship is 112 units to the southwest, and her arrow is turned clockwise from due south.
  expect tab.attribute(css(".ship"), "transform") == "translate(-79.2 79.2)"
  expect tab.attribute(css(".sight-line"), "transform") == "rotate(45)"
}

test "a light with no sectors is drawn all round, in its own color" {
  tab = open_tab("/")
  tab.type("Light description", "Fl R 5s 4m 15M")

  // The horizon is at 2.08 × (√4 + √4), or 8.3 miles.
  expect tab.count(css(".beam")) == 1 and tab.count(css(".obscured, .limit-label")) == 0
  expect tab.attribute(css(".beam-red .edge"), "d")
    == "M 0.0 116.2 A 116.2 116.2 0 0 1 0.0 -116.2 A 116.2 116.2 0 0 1 0.0 116.2"
}

test "an alternating light is drawn in each color in turn, out to that color's range" {
  tab = open_tab("/")
  tab.type("Light description", "Al.WG 2s 90m 15/10M")
  for (color, radius) in [("white", "210.0"), ("green", "140.0"), ("white", "210.0")] {
    wait(500ms)
    expect tab.count(css(".beam")) == 1
    expect (tab.attribute(css(".beam-{color} .edge"), "d") else "").contains("A {radius} {radius}")
    wait(500ms)
  }
}

test "nothing is drawn as in sight until a light of several colors has its sectors" {
  tab = open_tab("/")
  tab.click("Clear all")
  expect tab.count(css(".beam")) == 0
}

test "a light with no known limit glows to the rim, with no edge drawn" {
  tab = open_tab("/")
  tab.type("Light description", "Fl G")
  expect (tab.attribute(css(".beam-green .glow"), "d") else "").contains("A 280.0 280.0")
  expect tab.count(css(".edge, .stated[d], .horizon")) == 0
}

test "the legend says that the glow may be in sight, if a height or a range is missing" {
  (text, key) = each(
    ("Q G", "May be in sight"),
    ("Q G 9m", "May be in sight"),
    ("Q G 4M", "May be in sight"),
    ("Q G 9m 4M", "In sight"),
  )

  expect text_of(open_light(text), ".legend li:first-child") == key
}

test "a gap is labeled on the side that it's obscured from" {
  tab = open_tab("/")

  // The gap is from 165° to 270°. From its middle the light bears 217.5°, so that's to the
  // northeast.
  label = css(".obscured")
  expect number_in(tab, label, "x") == 146.6 and number_in(tab, label, "y") == -191.0
}

test "each light's beams are drawn to its own range, on one scale" {
  tab = open_shoal()

  // The chart has 32 miles to its rim, so 17.7 M is 154.9 units and 13 M is 113.8.
  expect tab.texts(css(".ring-label")) == ["8 M", "16 M", "24 M"]
  expect (tab.attribute(css(".light-1 .beam-white .edge"), "d") else "").contains("A 154.9 154.9")
  expect (tab.attribute(css(".light-2 .beam-red .edge"), "d") else "").starts_with(
    "M 113.7 2.0 A 113.8"
  )
  expect tab.texts(css(".limit-label")) == ["141°", "221°", "271°", "291°"]
  expect tab.texts(css(".obscured")) == ["light 1 obscured", "light 2 obscured"]
  expect tab.count(css(".horizon")) == 2 and tab.texts(css(".horizon-label")) == ["1", "2"]
}

test "beams that lie on each other have different textures, which the legend names" {
  tab = open_light("F 9m 4M & F 9m 4M & F 4M")
  fills = [1, 2, 3].map(number => tab.attribute(css(".light-{number} .glow"), "fill") else "")
  expect fills == ["url(#glow-0)", "url(#texture-2-0)", "url(#texture-3-0)"]
  expect tab.count(css("#texture-2-0 rect, #texture-3-0 circle")) == 2
  expect tab.texts(css(".legend li"))[..3]
    == ["Where light 1 is in sight", "Where light 2 is in sight", "Where light 3 may be in sight"]
}

test "each light's beams dim and change color in its own time" {
  tab = open_light("Iso 2s & Al.RG 6s")
  for (dimmed, color) in [(0, "red"), (1, "red"), (0, "red"), (1, "green")] {
    wait(500ms)
    expect tab.count(css(".light-1.eclipsed")) == dimmed
      and tab.count(css(".light-2.eclipsed")) == 0
    expect tab.count(css(".light-2 .beam-{color}")) == 1
    wait(500ms)
  }
}

test "limits lose their labels, but not their lines, once the rim has no room for them" {
  sixteen = List.filled_by(16, row => "W-{row * 20}-{row * 20 + 10}").join("_")
  for (second, lines, labels) in [("W-000-010", 32, 32), ("W-000-005", 33, 0)] {
    tab = open_light("F & F", "{sixteen}~{second}")
    expect tab.count(css(".limit")) == lines and tab.count(css(".limit-label")) == labels
  }
}

test "neither the ship nor her disc hides a narrow beam that she's in" {
  tab = open_light(with_shoal, "~R-278-282")
  place(tab, "280", "10")
  (disc, beam) = (tab.bounding_box(css(".halo")), tab.bounding_box(css(".beam-red .glow")))
  (x, y) = (disc.x + disc.width / 2.0, disc.y + disc.height / 2.0)
  expect beam.x < x < beam.x + beam.width and beam.y < y < beam.y + beam.height

  ship = tab.bounding_box(css("#chart .tall-ship"))
  expect ship.y + ship.height < y and number_in(tab, css(".halo"), "fill-opacity") < 0.25
}
