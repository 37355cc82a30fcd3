import test_tabs { css, open_tab }
import ../helpers { headline, place }

with test_tabs

const approach = "Harbor approach: Dir Iso WRG 4s 14m 12/9/8M"

test "an example brings its own sectors, and a ship that's near enough to see it" {
  tab = open_tab("/")
  place(tab, "45", "19")
  tab.click(approach)
  expect tab.value("Light description") == "Dir Iso WRG 4s 14m 12/9/8M"
  expect tab.texts(css(".limit-label")) == ["035°", "043°", "047°", "055°"]
  expect headline(tab) == "You see white" and not tab.is_visible("Undo")

  tab.click("Pier head: F.G.7m3M")
  expect headline(tab) == "You see green" and tab.is_visible("There are no sectors yet.")
}

test "the trainee's own light can be brought back, even if it was half typed" {
  tab = open_tab("/")
  tab.type("Light description", "Oc WRG 6s 1")
  tab.type("Sector 1 from", "280")
  tab.click(approach)
  tab.click(approach)
  tab.click("Undo")
  expect tab.value("Light description") == "Oc WRG 6s 1"
    and tab.is_visible("Still showing Oc WRG 6s.")
  expect tab.value("Sector 1 from") == "280" and tab.count(css(".outcome")) == 4
}

test "cleared sectors can be brought back" {
  tab = open_tab("/")
  tab.click("Clear all")
  expect headline(tab) == "Sector bearings needed" and tab.is_disabled("Clear all")
  tab.click("Undo")
  expect headline(tab) == "You see red"
}
