import test_tabs { css, open_tab }
import ../helpers { headline, open_light, text_of }

with test_tabs

test "the trainee's light is explained part by part" {
  tab = open_tab("/")
  expect tab.value("Light description") == "Fl(3) WRG 15s 21m 15-11M"
  expect tab.texts(css(".written")) == ["Fl(3)", "WRG", "15s", "21m", "15-11M"]
  expect tab.texts(css(".parts strong")) == [
    "Three flashes",
    "White, red and green",
    "Every 15 seconds",
    "21 m above the sea",
    "Carries 11 to 15 M",
  ]
  expect tab.is_visible(
    "Nautical miles in clear weather: white 15\u{a0}M, red 11 to 15\u{a0}M, green 11\u{a0}M."
  )
}

test "a description is explained as it's typed, with what it leaves out" {
  tab = open_tab("/")
  tab.type("Light description", "Oc(2)G.10s")
  expect tab.texts(css(".written")) == ["Oc(2)", "G", "10s", "not given", "not given"]
  expect tab.texts(css(".parts strong"))
    == ["Two eclipses", "Green", "Every 10 seconds", "No height", "No range"]
}

test "a mistake is pointed out until it's mended, and the page says which light it's showing" {
  tab = open_tab("/")
  tab.type("Light description", "Iso R 4s 12")
  expect tab.has_text(css("#complaint"), "“12” needs a unit")
  expect tab.is_visible("Still showing Iso R 4s.")
  expect tab.attribute("Light description", "aria-invalid") == "true"

  tab.type("Light description", "Iso R 4s 12m")
  expect not tab.has_text(css("main"), "Still showing")
  expect tab.is_visible("12\u{a0}m above the sea")
}

test "each light has its own parts, and borrows none" {
  tab = open_light("Fl(2)10s41m17M & Iso.R.4s Horn(1)30s Racon(T)(3&10cm) AIS")
  expect text_of(tab, ".decoder .light-name") == "Light 1 Fl(2)10s41m17M | Light 2 Iso.R.4s"
  expect tab.texts(css(".explained:not(:last-child) .written"))
    == ["Fl(2)", "10s", "41m", "17M", "not given"]
  expect tab.texts(css(".explained:last-child strong")) == [
    "Isophase", "Red", "Every 4 seconds", "No height", "No range", "Fog horn", "Radar beacon",
    "AIS beacon",
  ]

  tab.type("Light description", "Fl 5s & F.R.21x")
  expect text_of(tab, "#complaint").starts_with("Light 2: “21” needs a unit")
  tab.type("Light description", "Fl 5s")
  expect tab.count(css(".explained")) == 1 and tab.count(css(".light-name")) == 0
}

test "there's room to type three long descriptions" {
  long = "Aero Dir Fl(2+1) WRG 15s 21m 15/12/11M (occas) Horn Mo(U)30s Racon(T)(3&10cm)"
  tab = open_light([long, long, long].join(" & "))
  expect tab.count(css(".explained:not(.stale)")) == 3 and tab.count(css(".written")) == 30
  expect tab.attribute("Light description", "maxlength") == "240"
}

test "remarks before and after an alternating light are each explained" {
  tab = open_light("Aero Alt.Fl.WG.10s30m20M(priv)(U)")
  expect tab.texts(css(".parts strong")) == [
    "Aeronautical", "One flash, alternating", "White and green", "Every 10 seconds",
    "30 m above the sea", "Carries 20 M", "Private", "Unwatched",
  ]
  expect text_of(tab, ".fix") == "045° · 8 M" and tab.value("Height of eye") == "4"
  expect headline(tab) == "You see white and green in turn"
}
