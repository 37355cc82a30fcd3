// Whose a list of sectors is, which decides whether it steps aside for a light of other colors.
import test_tabs { BrowserTab, css, open_tab, wait }
import ./helpers { headline, label_of, lists_in, open_light, place, text_of, undo, work_in }
import ./rules/examples { Example }

with test_tabs

test "the example's sectors step aside for a light of other colors" {
  tab = open_tab("/")
  expect tab.count(css("#sectors .made-up")) == 1
  tab.type("Light description", "Fl 10s 30m 20M")
  expect headline(tab) == "You see white" and tab.is_visible("There are no sectors yet.")
  tab.type("Light description", "Fl WRG 10s 30m 20M")
  expect headline(tab) == "You see red"

  tab.type("Light description", "Fl WR 10s 30m 20M")
  tab.click("Add a sector")
  expect tab.count(css(".outcome")) == 1 and tab.count(css("#sectors .made-up")) == 0
}

test "her own sectors are kept while the description lacks their colors" {
  tab = open_tab("/")
  tab.type("Sector 1 from", "280")
  tab.type("Light description", "Fl 10s 30m 20M")
  expect tab.is_visible("The description has no R for red.")
  expect tab.is_visible("This leaves out 2 sectors that need mending.")
  tab.type("Light description", "Fl WRG 10s 30m 20M")
  expect headline(tab) == "You see red"
}

// The ways in which the page gives her work back.
type Return = by_reload | by_link | by_undoing_clear | by_undoing_removal | by_undoing_example

// Returns the tab that she carries on in. `last` is the number of the last light, whose list she
// risks.
fn come_back(tab: BrowserTab, way: Return, last: Int = 1) -> BrowserTab {
  wait(1s)
  match way {
    :by_reload => tab.reload()
    :by_link => return open_tab(tab.address(), browser: "phone")
    :by_undoing_clear => tab.click(label_of("Clear all", last, last))
    :by_undoing_removal => tab.click(label_of("Remove sector 1", last, last))
    :by_undoing_example => tab.click("Pier head: F.G.7m3M")
  }

  if way != :by_reload { undo(tab) }
  tab
}

const landfall = "Landfall light: Fl(2) 10s 49m 24M"

test "a sector that she changed and changed back is still hers" {
  first = open_tab("/")
  first.click(landfall)
  for limit in ["121", "120"] { first.type("Sector 1 to", limit) }
  first.type("Light description", "Al.WR 8s 36m 18/14M")
  place(first, "180", "8")
  expect headline(first) == "Obscured"

  tab = come_back(first, each(Return.all))
  expect headline(tab) == "Obscured"
  expect tab.value("Sector 1 from") == "250" and tab.value("Sector 1 to") == "120"
  expect text_of(tab, ".verdict .made-up") == "1 sector is made up, and not from your chart."
}

test "an example's list is hers once she has added a sector and removed it" {
  tab = open_tab("/")
  tab.click("Add a sector")
  tab.click("Remove sector 5")
  tab.type("Light description", "Fl WRGY 15s 21m 15-11M")
  _ = come_back(tab, :by_reload)
  expect lists_in(tab) == [["270", "340", "020", "095"]] and headline(tab) == "You see red"
}

test "a sector that she typed is hers, though an example has the same one" {
  tab = open_light("F.R 10m 9M")
  place(tab, "45", "1")
  tab.click("Add a sector")
  tab.type("Sector 1 from", "028")
  tab.type("Sector 1 to", "064")
  _ = come_back(tab, :by_reload)
  tab.type("Light description", "F.WR 10m 9M")
  expect lists_in(tab) == [["028"]] and headline(tab) == "You see red"
}

test "an example's untouched sector steps aside after a reload" {
  tab = open_tab("/")
  tab.click(landfall)
  place(tab, "45", "1")
  _ = come_back(tab, :by_reload)
  expect lists_in(tab) == [["250"]]
  tab.type("Light description", "F.R 10m 9M")
  expect lists_in(tab) == [[]] and headline(tab) == "You see red"
}

type Sectored = Example where it is :sector_light | :landfall | :shoal | :danger | :direction

// Each of these leaves the list holding just what the example gave.
type Touch = untouched | retyped | added_and_removed | copied_by_hand

test "whose a list is depends only on what she did to it, however it comes back" (
  example: Sectored,
  touch: Touch,
  is_light_changed_first: Bool,
  way: Return,
) {
  set_time_limit(120s)
  (last, other_light) = if example == :shoal { (2, "F & Al.BuY") } else { (1, "Al.BuY") }
  rows = example.lists()[last - 1]
  first = open_tab("/")
  first.set_frame_rate(1)
  first.click("{example.title}: {example.text}")
  match touch {
    :untouched => {}
    :retyped => for limit in ["1", rows[0].to] {
      first.type(label_of("Sector 1 to", last, last), limit)
    }
    :added_and_removed => {
      first.click(label_of("Add a sector", last, last))
      first.click(label_of("Remove sector {rows.size + 1}", last, last))
    }
    :copied_by_hand => {
      first.click(label_of("Clear all", last, last))
      for index, row in rows {
        first.click(label_of("Add a sector", last, last))
        first.type(label_of("Color of sector {index + 1}", last, last), row.color.title)
        first.type(label_of("Sector {index + 1} from", last, last), row.from)
        first.type(label_of("Sector {index + 1} to", last, last), row.to)
      }
    }
  }

  // Her earlier notices run out, so that Undo can only be for what follows.
  wait(11s)
  is_hers = touch != :untouched
  if is_hers and is_light_changed_first { first.type("Light description", other_light) }

  // Going from one untouched example to another would have nothing to undo.
  if not is_hers { first.type("Light description", "{example.text} AIS") }
  before = work_in(first)
  tab = come_back(first, way, last)
  expect work_in(tab) == before
  tab.type("Light description", other_light)
  expect lists_in(tab)[last - 1].size == (if is_hers { rows.size } else { 0 })
}
