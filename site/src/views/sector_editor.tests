import test_tabs { css, open_tab, wait }
import ../helpers { headline, open_light, place, text_of }
import ../rules/examples { Example }

with test_tabs

test "each sector says how wide it is, and whether the ship is in it" {
  tab = open_tab("/")
  expect tab.texts(css(".outcome"))
    == ["70° wide", "40° wide, across north", "75° wide · you're in it", "70° wide"]
}

test "each row shows the number that the answer knows it by" {
  tab = open_tab("/")
  expect tab.texts(css(".row-number")) == ["1", "2", "3", "4"]
  tab.click("Remove sector 2")
  expect tab.texts(css(".row-number")) == ["1", "2", "3"]
}

test "a trainee copies the sectors of her own light" {
  tab = open_tab("/")
  for _ in 0..4 { tab.click("Remove sector 1") }
  tab.type("Light description", "Oc RG 6s 12m 9M")
  expect headline(tab) == "Sector bearings needed" and tab.is_visible("There are no sectors yet.")

  tab.click("Add a sector")
  expect tab.is_focused("Sector 1 from")
  tab.type("Sector 1 from", "355°30'")
  tab.type("Sector 1 to", "2.5")
  tab.click("Add a sector")
  expect tab.is_focused("Sector 2 to") and tab.value("Sector 2 from") == "2.5"
  expect text_of(tab, ".left-out") == "This leaves out 1 sector that needs mending."
  tab.type("Sector 2 to", "90")
  expect tab.count(css(".left-out")) == 0
  expect tab.texts(css(".limit-label")) == ["002.5°", "090°", "355.5°"]

  expect headline(tab) == "You see green"
  place(tab, "0", "5")
  expect headline(tab) == "You see red"
  tab.type("Color of sector 1", "Green")
  expect headline(tab) == "You see green"
}

test "no more sectors can be added than the chart can label" {
  tab = open_tab("/")
  for _ in 4..16 { tab.click("Add a sector") }
  expect tab.is_disabled("Add a sector")
}

test "a sector that overlaps is left out until the other gives way" {
  tab = open_tab("/")
  tab.type("Sector 3 from", "010")
  expect tab.texts(css(".outcome"))[2] == "It overlaps the sector from 340° to 020°."
  expect tab.is_visible("This leaves out 1 sector that needs mending.")
  expect tab.count(css(".beam")) == 3
  tab.type("Sector 2 to", "010")
  expect headline(tab) == "You see red" and tab.count(css(".beam")) == 4
}

test "a gap isn't called obscured while one of the light's colors has no sector" {
  tab = open_tab("/?light=Fl%20WR%205s%2030m%2015M&sectors=W-030-000&bearing=15&off=3")
  expect headline(tab) == "Sector bearings needed" and tab.count(css(".obscured")) == 0
  expect text_of(tab, ".distance").starts_with("Copy the bearings for red from the chart,")
  expect tab.count(css(".beam-white")) == 1

  tab.click("Add a sector")
  tab.type("Sector 2 to", "003")
  expect headline(tab) == "Obscured" and tab.count(css(".obscured")) == 1
}

test "a sector that overlaps by a degree holds back the answer outside the accepted ones" {
  tab = open_light("Fl WR 5s 21m 15/11M", "W-350-010_R-010-050_R-300-351")
  for bearing in ["320", "180"] {
    place(tab, bearing, "3")
    expect headline(tab) == "Mend the sectors first"
    expect text_of(tab, ".distance").starts_with("Until sector 3 is mended,")
    expect tab.count(css(".obscured")) == 0 and tab.count(css(".beam")) == 2
    expect text_of(tab, ".caption") == "What shows here isn't known yet"
  }

  expect text_of(tab, ".direction") == "You're north of the light, so it bears 180°."
  place(tab, "030", "3")
  expect headline(tab) == "You see red"
  expect text_of(tab, ".left-out") == "This leaves out 1 sector that needs mending."

  tab.type("Sector 3 to", "350")
  place(tab, "320", "3")
  expect headline(tab) == "You see red"
  place(tab, "180", "3")
  expect headline(tab) == "Obscured" and tab.count(css(".obscured")) == 1
}

test "a light isn't shown all round once its only sector is begun" {
  (text, all_round) =
    each(("Fl 5s 21m 15M", "You see white"), ("Al.WR 5s 21m 15M", "You see white and red in turn"))

  tab = open_light(text)
  place(tab, "180", "3")
  tab.click("Add a sector")
  expect headline(tab) == all_round and tab.count(css(".beam")) == 1
  expect tab.count(css(".lookout .tower")) == 1

  for (field, limit) in [("Sector 1 from", "350"), ("Sector 1 to", "O10")] {
    tab.type(field, limit)
    expect headline(tab) == "Mend the sectors first"
    expect text_of(tab, ".direction") == "You're north of the light, so it bears 180°."
    expect text_of(tab, ".distance").starts_with("Until sector 1 is mended,")
    expect tab.count(css(".beam, .obscured, .lamp, .lookout .tower")) == 0
  }

  tab.type("Sector 1 to", "010")
  expect headline(tab) == "Obscured"
}

test "the sectors to mend are named by their places in the list, and a blank row isn't one" {
  tab = open_light("Fl WR 5s 21m 15/11M", "W-350-010_G--_R--050_G-100-120")
  place(tab, "180", "3")
  expect headline(tab) == "Mend the sectors first"
  expect text_of(tab, ".distance")
    == "Until sectors 3 and 4 are mended, there's no telling what shows this way."
  tab.click("Remove sector 1")
  expect text_of(tab, ".distance").starts_with("Until sectors 2 and 3 are mended,")
}

test "a limit that can't be read gets its reason, and holds back the answer" {
  not_a_bearing = "A bearing is from 0 to 360, such as 045, 347.5 or 347°30′."
  (limit, reason) = each(
    ("359.95", "Round 359.95 to a tenth of a degree."),
    ("360.01", not_a_bearing),
    ("044°45.5′", not_a_bearing),
  )

  tab = open_light("Fl 5s", "W--090")
  tab.type("Sector 1 from", limit)
  expect text_of(tab, ".outcome") == reason and headline(tab) == "Mend the sectors first"
}

test "a row with both limits blank doesn't count as one to mend, whatever its color" {
  tab = open_light("Fl 5s 21m 15M")
  place(tab, "45", "3")
  tab.click("Add a sector")
  expect headline(tab) == "You see white" and tab.count(css(".left-out")) == 0

  tab.type("Light description", "Fl R 5s 21m 15M")
  expect headline(tab) == "You see red" and tab.count(css(".left-out, .refused")) == 0

  tab.click("Add a sector")
  tab.type("Sector 2 from", "350")
  expect text_of(tab, ".left-out") == "This leaves out 1 sector that needs mending."
}

test "an answer that rests on made-up sectors says so, until the last is typed over" {
  tab = open_tab("/")
  tab.type("Light description", "Oc WRG 6s 12m 9M")
  expect headline(tab) == "You see red"
  expect text_of(tab, ".verdict .made-up") == "4 sectors are made up, and not from your chart."

  for number in 1..=3 {
    tab.type("Sector {number} from", ["280", "345", "025"][number - 1])
  }

  expect text_of(tab, ".verdict .made-up") == "1 sector is made up, and not from your chart."
  expect text_of(tab, "#sectors .made-up")
    == "Sector 4 is made up. Type your chart's over it, or remove it."

  tab.click("Remove sector 4")
  expect tab.count(css(".made-up")) == 0
}

test "whichever of an example's sectors she leaves alone are counted as made up" {
  example = each(Example.sector_light, Example.landfall, Example.danger, Example.direction)
  shift = each(0..3)
  tab = open_tab("/")
  tab.click("{example.title}: {example.text}")
  tab.type("Light description", "{example.text} (occas)")

  var untouched = 0
  for index, row in reverse example.rows() {
    match ["leave", "change", "remove"][(index + shift) % 3] {
      "leave" => untouched += 1
      "change" => tab.type("Sector {index + 1} from", "{row.from}.5")
      else => tab.click("Remove sector {index + 1}")
    }
  }

  expect (text_of(tab, ".verdict .made-up").cut(' ').0.to_int() else 0) == untouched
  wait(1s)
  tab.reload()
  expect (text_of(tab, ".verdict .made-up").cut(' ').0.to_int() else 0) == untouched
}
