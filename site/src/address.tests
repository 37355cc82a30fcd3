import test_tabs { css, open_tab, wait }
import ./helpers {
  Moves, enter, headline, label_of, lengths_field, lists_in, make, open_light, place, real_lengths,
  text_of, work_in,
}

with test_tabs

// Reloading

test "the address is left alone until something changes, and then outlasts a reload" {
  tab = open_tab("/")
  wait(1s)
  expect tab.address() == "/"

  tab.type("Light description", "Fl(2+1) WRG 10s 30m 9M")
  tab.type("Sector 1 from", "280°30'")
  place(tab, "300.5", "6.2")
  enter(tab, "Height of eye", "12.5")
  wait(1s)
  tab.reload()
  expect tab.value("Light description") == "Fl(2+1) WRG 10s 30m 9M"
  expect tab.value("Sector 1 from") == "280°30'" and tab.value("Height of eye") == "12.5"
  expect text_of(tab, ".fix") == "300.5° · 6.2 M" and headline(tab) == "You see green"
}

test "a reload keeps the light that's showing while the description is half typed" {
  tab = open_tab("/")
  tab.type("Light description", "Oc G 6s 80m 30M")
  place(tab, "45", "22")
  tab.type("Light description", "Oc G 6s 80m 30M (occ")
  wait(1s)
  tab.reload()
  expect tab.value("Light description") == "Oc G 6s 80m 30M (occ"
  expect tab.is_visible("Still showing Oc G 6s 80m 30M.")
  expect text_of(tab, ".fix") == "045° · 22 M" and headline(tab) == "You see green"
}

test "lengths stay with their light's number through an edit, a reload and deleting the light" {
  (white, field) = ("Fl(2)10s41m17M", label_of(lengths_field, 2, 2))
  tab = open_light("{white} & Oc.R.4s12m8M")
  for step in ["type", "edit", "reload", "delete", "delete and reload"] {
    if step == "type" { tab.type(field, "(1.5)+2.5") }
    if step.contains("delete") { tab.type("Light description", white) }
    if step.contains("reload") {
      wait(1s)
      tab.reload()
    }

    if step == "edit" or step.contains("delete") {
      tab.type("Light description", "{white} & Oc.R.4s14m8M")
    }

    expect tab.texts(css(".sequence")) == ["0.5 + (1) + 0.5 + (8) = 10 s", "(1.5) + 2.5 = 4 s"]
    expect tab.value(field) == "(1.5)+2.5" and tab.value(label_of(lengths_field, 1, 2)) == ""
  }
}

test "whatever she has done, a reload changes nothing" (moves: Moves) {
  set_time_limit(120s)
  tab = open_tab("/")
  for move in moves { make(tab, move) }
  before = work_in(tab)
  wait(1s)
  tab.reload()
  expect work_in(tab) == before
}

// Writing a link

test "a copied link has the very latest change" {
  tab = open_tab("/")
  place(tab, "0", "14")
  tab.click("Copy link")
  expect tab.is_visible("A link to this light was copied.")
  link = tab.copied() else ""
  expect link.starts_with("http")
  shipmate = open_tab("/?{link.cut('?').1 else ""}", browser: "phone")
  expect headline(shipmate) == "Below the horizon"
}

test "a link has her lengths, and one with no `lengths` opens with none" {
  tab = open_tab("/?light=Fl(3)%2015s&sectors=&bearing=20&off=3&eye=4")
  expect tab.value(lengths_field) == "" and tab.is_visible("Flash lengths assumed")
  tab.type(lengths_field, real_lengths)
  tab.click("Copy link")
  shipmate = open_tab("/?{(tab.copied() else "").cut('?').1 else ""}", browser: "phone")
  expect shipmate.value(lengths_field) == real_lengths
  expect shipmate.is_visible("Lengths from your list")
}

test "a link is spelled the same way every time, and leaves out a list that has stepped aside" {
  tab = open_tab("/")
  tab.type("Light description", "Fl 5s & Oc.R.4s")
  tab.click("Add a sector, light 2")
  tab.type("Sector 1 from, light 2", "28")
  tab.type(label_of(lengths_field, 2, 2), "(1)+3")
  light = "/?light=Fl%205s%20%26%20Oc.R.4s"
  rest = "&sectors=~R-28-&bearing=45&off=6&eye=4&lengths=~%281%29%2B3&own=2"
  wait(1s)
  expect tab.address() == "{light}{rest}"

  tab.press_in("Light description", "end")
  tab.press_in("Light description", "x")
  wait(1s)
  expect tab.address() == "{light}&typed=Fl%205s%20%26%20Oc.R.4sx{rest}"
}

// Opening a link

test "a link has both a half-typed description and the light that's showing" {
  tab = open_tab(
    "/?light=Oc%20G%206s%2080m%2030M&typed=Oc%20G%206s%2080&sectors=&bearing=45&off=22&eye=4&lengths=(2)%2B4&own="
  )
  expect tab.value("Light description") == "Oc G 6s 80"
  expect text_of(tab, "#complaint").starts_with("“80” needs a unit")
  expect tab.is_visible("Still showing Oc G 6s 80m 30M.")
  expect text_of(tab, ".fix") == "045° · 22 M" and headline(tab) == "You see green"
  expect text_of(tab, ".sequence") == "(2) + 4 = 6 s"
}

test "a link says which lists are hers, and only the others step aside" {
  (own, headlines) = each(
    ("2", "You see green | Mend the sectors first"),
    ("1", "Mend the sectors first | You see green"),
  )

  tab = open_tab(
    "/?light=Fl%205s%2020m%2012M%20%26%20Oc.R.4s9m8M&sectors=W-250-120~R-028-064&bearing=45&off=3&eye=4&lengths=~(1.5)%2B2.5&own={own}"
  )
  expect headline(tab) == "You see white | You see red"
  expect text_of(tab, ".light-2 .sequence") == "(1.5) + 2.5 = 4 s"
  expect text_of(tab, ".timeline .light-2 .badge") == "Lengths from your list"
  tab.type("Light description", "F.G.20m12M & F.G.9m8M")
  expect headline(tab) == headlines
}

test "a link with no `own` shows its sector, though it's an example's for another light" {
  tab = open_tab("/?light=Al.WR%208s%2036m%2018%2F14M&sectors=W-250-120&bearing=180&off=8&eye=4")
  expect lists_in(tab) == [["250"]] and headline(tab) == "Obscured"
}

test "a link to an example with no `own` has sectors that step aside" {
  tab = open_tab("/?light=Fl(2)%2010s%2049m%2024M&sectors=W-250-120&bearing=180&off=8&eye=4")
  expect lists_in(tab) == [["250"]]
  tab.type("Light description", "F.R 10m 9M")
  expect lists_in(tab) == [[]]
}

test "a link with one list gives it to light 1, and a second light adds none" {
  tab = open_tab("/?light=Fl%20WR%205s&sectors=W-350-010_R-010-050&bearing=20&off=3&eye=4")
  expect lists_in(tab) == [["350", "010"]]
  tab.type("Light description", "Fl WR 5s & F.R")
  expect lists_in(tab) == [["350", "010"], []]
  wait(1s)
  expect tab.address().contains("&sectors=W-350-010_R-010-050&")
}

test "a link whose description is refused opens beside the reason, and keeps her sectors" {
  tab = open_tab("/?light=Fl%205s%20WR&sectors=W-350-010_R-010-050&bearing=20&off=3&eye=4")
  expect tab.value("Light description") == "Fl 5s WR"
  expect text_of(tab, "#complaint").starts_with("Colors come straight after the rhythm")
  tab.type("Light description", "Fl WR 5s 21m 15M")
  expect text_of(tab, ".fix") == "020° · 3 M" and headline(tab) == "You see red"
}

test "a damaged link gives what it can" {
  tab = open_tab("/?light=Fl%20R%205s%209m%204M&sectors=junk&bearing=725&off=0&eye=tall")
  expect text_of(tab, ".fix") == "005° · 0.1 M" and headline(tab) == "You see red"
  expect tab.value("Height of eye") == "4"

  tab.visit("/?light=nonsense")
  expect tab.has_text(css("#complaint"), "“nonsense” isn't understood")
}
