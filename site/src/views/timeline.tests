import test_tabs { css, open_blank_tab, open_tab, wait }
import ../helpers { place, text_of }

with test_tabs

fn is_lit(tab: test_tabs.BrowserTab) -> Bool { tab.count(css("#chart.eclipsed")) == 0 }

test "the intervals are listed and drawn to scale, and their lengths are labeled as assumed" {
  tab = open_tab("/")
  expect text_of(tab, "#sequence") == "0.5 + (1) + 0.5 + (1) + 0.5 + (11.5) = 15 s"
  expect text_of(tab, "#totals")
    == "That's 1.5 s of light and 13.5 s of dark, which is in brackets."
  expect text_of(tab, "#assumed") == "Flash lengths assumed"
  expect tab.count(css(".period .is-bright")) == 3
  expect tab.attribute(css(".period .interval:nth-child(6)"), "style") is some(style)
    and style.contains("76.67%")
}

test "only what the chart doesn't give is labeled as assumed" {
  (text, label) = each(
    ("Iso 4s", ""),
    ("F", ""),
    ("Iso", "Period and flash lengths assumed"),
    ("Q(3)", "Period and flash lengths assumed"),
    ("Oc 6s", "Flash lengths assumed"),
    ("Al.WR 6s", "Flash lengths assumed"),
  )

  tab = open_tab("/")
  tab.type("Light description", text)
  expect text_of(tab, "#assumed") == label
}

test "the light blinks three times in each period, and keeps time" {
  tab = open_tab("/")
  wait(250ms)
  var lit_at = List<Int>()
  for half_second in 0..60 {
    if is_lit(tab) { lit_at.push(half_second) }
    wait(500ms)
  }

  expect lit_at == [0, 3, 6, 30, 33, 36]
}

test "pausing holds the light on, and a new rhythm starts from its beginning" {
  tab = open_tab("/")
  wait(5s)
  expect not is_lit(tab)
  tab.click("Pause")
  tab.type("Light description", "Oc WRG 6s")
  wait(6500ms)
  expect is_lit(tab)
  tab.click("Play")
  wait(500ms)
  expect not is_lit(tab)
  wait(7s)
  tab.type("Light description", "Fl WRG 9s")
  wait(250ms)
  expect is_lit(tab)
}

test "it starts paused for someone who wants less motion" {
  tab = open_blank_tab()
  tab.set_reduced_motion(true)
  tab.visit("/")
  wait(5s)
  expect tab.is_visible("Play") and is_lit(tab)
}

test "the strip has the color of the ship's sector, and the playhead keeps pace along it" {
  tab = open_tab("/")
  first_flash = css(".period .interval:first-child")
  expect (tab.attribute(first_flash, "style") else "").contains("rgb(255, 90, 95)")
  place(tab, "300", "5")
  expect (tab.attribute(first_flash, "style") else "").contains("rgb(53, 224, 141)")

  tab.type("Light description", "Fl WRG 4s")
  wait(3s)
  (strip, playhead) = (tab.bounding_box(css(".period")), tab.bounding_box(css(".playhead")))
  expect ((playhead.x - strip.x) / strip.width).is_near(0.75, 0.02)
}

test "an alternating light's strip has each color in its turn" {
  tab = open_tab("/")
  tab.type("Light description", "Al.RG 6s")
  for (nth, paint) in [(1, "rgb(255, 90, 95)"), (2, "rgb(53, 224, 141)")] {
    style = tab.attribute(css(".period .interval:nth-child({nth})"), "style") else ""
    expect style.contains(paint) and style.contains("50%")
  }
}
