import test_tabs { css, open_tab, wait }
import ./helpers {
  Move, Moves, Typing, headline, label_of, lengths_field, lists_in, make, open_light, open_shoal,
  place, real_lengths, text_of, undo, with_shoal, work_in,
}

with test_tabs

const approach = "Harbor approach: Dir Iso WRG 4s 14m 12/9/8M"

test "cleared sectors can be brought back" {
  tab = open_tab("/")
  tab.click("Clear all")
  expect headline(tab) == "Sector bearings needed" and tab.is_disabled("Clear all")
  tab.click("Undo")
  expect headline(tab) == "You see red"
}

test "a removed sector can be brought back" {
  tab = open_tab("/")
  tab.type("Sector 2 to", "015")
  tab.click("Remove sector 2")
  tab.click("Undo")
  expect tab.value("Sector 2 from") == "340" and tab.value("Sector 2 to") == "015"
}

test "Undo is offered for ten seconds" {
  tab = open_tab("/")
  expect tab.is_visible(
    "Sectors 1, 2, 3 and 4 are made up. Type your chart's over them, or remove them."
  )
  tab.click("Clear all")
  expect text_of(tab, ".caption") == "Its color here isn't known yet"
  wait(9s)
  expect tab.is_visible("Undo")
  wait(2s)
  expect not tab.is_visible("Undo")
}

test "the trainee's own light can be brought back, even if it was half typed" {
  tab = open_tab("/")
  tab.type("Light description", "Oc WRG 6s 1")
  tab.type("Sector 1 from", "280")
  tab.click(approach)
  tab.click(approach)
  tab.click("Undo")
  expect tab.value("Light description") == "Oc WRG 6s 1"
    and tab.is_visible("Still showing Oc WRG 6s.")
  expect tab.value("Sector 1 from") == "280" and tab.count(css(".outcome")) == 4
}

test "an example replaces every list, and Undo brings back even one whose light was deleted" {
  tab = open_shoal()
  tab.type("Light description", "Fl(4)20s43m25M")
  tab.click("Pier head: F.G.7m3M")
  tab.type("Light description", "F & F.R")
  expect lists_in(tab) == [[], []]
  tab.click("Undo")
  tab.type("Light description", with_shoal)
  expect lists_in(tab) == [["221"], ["271"]]
}

test "Undo doesn't bring back an example's list that had stepped aside" {
  tab = open_tab("/")
  tab.type("Light description", "Fl 5s")
  tab.click(approach)
  tab.click("Undo")
  tab.type("Light description", "Fl WRG 5s")
  expect headline(tab) == "Sector bearings needed"
}

test "an example empties the lengths, even those typed on an example, and Undo brings them back" {
  tab = open_tab("/")
  tab.type(lengths_field, real_lengths)
  tab.click(each("Landfall light: Fl(2) 10s 49m 24M", "Sector light: Fl(3) WRG 15s 21m 15-11M"))
  expect tab.value(lengths_field) == "" and tab.is_visible("Flash lengths assumed")
  tab.click("Undo")
  expect tab.value("Light description") == "Fl(3) WRG 15s 21m 15-11M"
  expect tab.value(lengths_field) == real_lengths and tab.is_visible("Lengths from your list")
}

test "an example empties even the lengths of a light that was deleted, and Undo brings them back" {
  (entry, field) = ("F & F & Oc 4s", label_of(lengths_field, 3, 3))
  tab = open_light(entry)
  tab.type(field, "(1.5)+2.5")
  tab.type("Light description", "F.G.7m3M")
  tab.click(approach)
  tab.type("Light description", entry)
  expect tab.value(field) == ""
  tab.click("Undo")
  tab.type("Light description", entry)
  expect tab.value(field) == "(1.5)+2.5"
}

test "undoing an example puts the ship back where she was" {
  tab = open_tab("/")
  tab.type("Light description", "Oc G 6s 80m 30M")
  place(tab, "45", "31")
  tab.click("Pier head: F.G.7m3M")
  tab.click("Undo")
  expect text_of(tab, ".fix") == "045° · 31 M"
}

test "what she typed before pressing Undo can be brought back too" {
  tab = open_tab("/")
  tab.click("Clear all")
  tab.click("Add a sector")
  tab.type("Sector 1 from", "100")
  tab.click("Undo")
  expect tab.value("Sector 1 from") == "270"
  tab.click("Undo")
  expect tab.value("Sector 1 from") == "100" and not tab.is_visible("Undo")
}

type Loss = Move where it is :pick(_) | :remove_sector | :clear_sectors

test "whatever throws her work away can be undone, even if that's an Undo" (
  earlier: Moves,
  loss: Loss,
  later: Typing,
) {
  set_time_limit(120s)
  tab = open_tab("/")
  for move in earlier + [:add_sector(:half_typed)] { make(tab, move) }
  before = work_in(tab)

  make(tab, loss)
  undo(tab)
  expect work_in(tab) == before

  make(tab, loss)
  make(tab, :describe(later))
  make(tab, :add_sector(:mistaken))
  since = work_in(tab)
  undo(tab)
  expect work_in(tab) == before
  undo(tab)
  expect work_in(tab) == since
}
