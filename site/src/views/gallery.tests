import test_tabs { css, open_tab }
import ../helpers { headline, place, text_of }

with test_tabs

test "an example brings its own sectors, and a ship that's near enough to see it" {
  tab = open_tab("/")
  place(tab, "45", "19")
  tab.click("Harbor approach: Dir Iso WRG 4s 14m 12/9/8M")
  expect tab.value("Light description") == "Dir Iso WRG 4s 14m 12/9/8M"
  expect tab.texts(css(".limit-label")) == ["035°", "043°", "047°", "055°"]
  expect headline(tab) == "You see white" and not tab.is_visible("Undo")

  tab.click("Pier head: F.G.7m3M")
  expect headline(tab) == "You see green" and tab.is_visible("There are no sectors yet.")
}

test "one example has two lights and a horn, and another has two lamps" {
  tab = open_tab("/")
  tab.click("Two lights and a horn: Fl(2)15s40m20M & F.R.24m12M Horn(2)60s")
  expect headline(tab) == "You see white | You see red" and tab.is_visible("Fog horn")
  expect tab.count(css("[aria-current] .strip")) == 2
  expect text_of(tab, ".verdict.light-2 .made-up")
    == "1 sector is made up, and not from your chart."

  // Its red sector steps aside for a green light, as any example's does.
  tab.type("Light description", "Fl & F.G")
  expect tab.count(css(".outcome")) == 0
  tab.type("Light description", "Fl & F.R")
  expect tab.value("Sector 1 from, light 2") == "028"

  tab.click("Two lamps on a jetty: 2F.R(vert)8m4M")
  expect headline(tab) == "You see red" and tab.count(css(".bulb")) == 2
}
