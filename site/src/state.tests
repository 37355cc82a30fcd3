import test_tabs { BrowserTab, css, open_tab, wait }
import ./helpers {
  headline, label_of, lengths_field, open_light, open_shoal, place, text_of, undo, with_shoal,
  work_in,
}
import ./rules/examples { Example }

with test_tabs

// The first limit of each row, in each list that shows.
fn lists_in(tab: BrowserTab) -> List<List<Text>> {
  count = tab.count(css("#sectors ol"))
  List.filled_by(count, index => {
    rows = tab.count(css("#sectors-{index + 1} li"))
    List.filled_by(rows, row => tab.value(label_of("Sector {row + 1} from", index + 1, count)))
  })
}

test "each light's sectors are copied into its own list, and may overlap another's" {
  tab = open_tab("/")
  tab.type("Light description", with_shoal)
  for (light, from, to) in [(1, "221", "141"), (2, "271", "291")] {
    tab.click(label_of("Add a sector", light, 2))
    expect tab.is_focused(label_of("Sector 1 from", light, 2))
    tab.type(label_of("Sector 1 from", light, 2), from)
    tab.type(label_of("Sector 1 to", light, 2), to)
  }

  expect tab.value("Color of sector 1, light 2") == "red"
  expect text_of(tab, ".outcome") == "280° wide, across north · you're in it | 20° wide"
  expect tab.texts(css(".row-number")) == ["1", "1"]
}

test "a link from before there were several lights has light 1's sectors, and still gets no more" {
  tab = open_tab("/?light=Fl%20WR%205s&sectors=W-350-010_R-010-050&bearing=20&off=3&eye=4")
  expect lists_in(tab) == [["350", "010"]]
  tab.type("Light description", "Fl WR 5s & F.R")
  expect lists_in(tab) == [["350", "010"], []]
  wait(1s)
  expect tab.address().contains("&sectors=W-350-010_R-010-050&")
}

test "an example replaces every list, and Undo brings back even one whose light was deleted" {
  tab = open_shoal()
  tab.type("Light description", "Fl(4)20s43m25M")
  tab.click("Pier head: F.G.7m3M")
  tab.type("Light description", "F & F.R")
  expect lists_in(tab) == [[], []]
  tab.click("Undo")
  tab.type("Light description", with_shoal)
  expect lists_in(tab) == [["221"], ["271"]]
}

test "lengths stay with their light's number through an edit, a reload and deleting the light" {
  (white, field) = ("Fl(2)10s41m17M", label_of(lengths_field, 2, 2))
  tab = open_light("{white} & Oc.R.4s12m8M")
  for step in ["type", "edit", "reload", "delete", "delete and reload"] {
    if step == "type" { tab.type(field, "(1.5)+2.5") }
    if step.contains("delete") { tab.type("Light description", white) }
    if step.contains("reload") {
      wait(1s)
      tab.reload()
    }

    if step == "edit" or step.contains("delete") {
      tab.type("Light description", "{white} & Oc.R.4s14m8M")
    }

    expect tab.texts(css(".sequence")) == ["0.5 + (1) + 0.5 + (8) = 10 s", "(1.5) + 2.5 = 4 s"]
    expect tab.value(field) == "(1.5)+2.5" and tab.value(label_of(lengths_field, 1, 2)) == ""
  }
}

type Number = Int where 1 <= it <= 3

type Edit =
  | keep_lights(Number)
  | add(Number)
  | remove(Number)
  | clear(Number)
  | undo_clear(Number)
  | reload

type Edits = List<Edit> where it.size <= 7

test "whatever she does, each list stays with its light's number" (edits: Edits) {
  set_time_limit(120s)
  tab = open_light("F&F&F", "W-1-~W-2-~W-3-")
  tab.set_frame_rate(1)
  var model: List<List<Text>> = [["1"], ["2"], ["3"]], count = 3
  for step, change in edits + [:reload, :keep_lights(3)] {
    match change {
      :keep_lights(kept) => {
        tab.type("Light description", ["F", "F", "F"][..kept].join("&"))
        count = kept
      }
      :reload => {
        wait(1s)
        tab.reload()
      }
      :add(number) | :remove(number) | :clear(number) | :undo_clear(number) => {
        if number > count { continue }
        edit list = model[number - 1]
        if change is :add(_) {
          tab.click(label_of("Add a sector", number, count))
          list.push("{step}")
          tab.type(label_of("Sector {list.size} from", number, count), "{step}")
        } else if list.is_empty() {
          expect tab.is_disabled(label_of("Clear all", number, count))
        } else if change is :remove(_) {
          tab.click(label_of("Remove sector 1", number, count))
          _ = list.remove(0)
        } else {
          tab.click(label_of("Clear all", number, count))
          if change is :clear(_) { list.clear() } else { undo(tab) }
        }
      }
    }

    expect lists_in(tab) == model[..count]
  }
}

// The ways in which the page gives her work back.
type Return = by_reload | by_link | by_undoing_clear | by_undoing_removal | by_undoing_example

// Returns the tab that she carries on in. `last` is the number of the last light, whose list she
// risks.
fn come_back(tab: BrowserTab, way: Return, last: Int = 1) -> BrowserTab {
  wait(1s)
  match way {
    :by_reload => tab.reload()
    :by_link => return open_tab(tab.address(), browser: "phone")
    :by_undoing_clear => tab.click(label_of("Clear all", last, last))
    :by_undoing_removal => tab.click(label_of("Remove sector 1", last, last))
    :by_undoing_example => tab.click("Pier head: F.G.7m3M")
  }

  if way != :by_reload { undo(tab) }
  tab
}

const landfall = "Landfall light: Fl(2) 10s 49m 24M"

test "a sector that she changed and changed back is still hers" {
  first = open_tab("/")
  first.click(landfall)
  for limit in ["121", "120"] { first.type("Sector 1 to", limit) }
  first.type("Light description", "Al.WR 8s 36m 18/14M")
  place(first, "180", "8")
  expect headline(first) == "Obscured"

  tab = come_back(first, each(Return.all))
  expect headline(tab) == "Obscured"
  expect tab.value("Sector 1 from") == "250" and tab.value("Sector 1 to") == "120"
  expect text_of(tab, ".verdict .made-up") == "1 sector is made up, and not from your chart."
}

test "an example's list is hers once she has added a sector and removed it" {
  tab = open_tab("/")
  tab.click("Add a sector")
  tab.click("Remove sector 5")
  tab.type("Light description", "Fl WRGY 15s 21m 15-11M")
  _ = come_back(tab, :by_reload)
  expect lists_in(tab) == [["270", "340", "020", "095"]] and headline(tab) == "You see red"
}

test "a sector that she typed is hers, though an example has the same one" {
  tab = open_light("F.R 10m 9M")
  place(tab, "45", "1")
  tab.click("Add a sector")
  tab.type("Sector 1 from", "028")
  tab.type("Sector 1 to", "064")
  _ = come_back(tab, :by_reload)
  tab.type("Light description", "F.WR 10m 9M")
  expect lists_in(tab) == [["028"]] and headline(tab) == "You see red"
}

test "an example's untouched sector still steps aside after a reload" {
  tab = open_tab("/")
  tab.click(landfall)
  place(tab, "45", "1")
  _ = come_back(tab, :by_reload)
  expect lists_in(tab) == [["250"]]
  tab.type("Light description", "F.R 10m 9M")
  expect lists_in(tab) == [[]] and headline(tab) == "You see red"
}

test "an old link gives back a sector that was showing, though an example has the same one" {
  tab = open_tab("/?light=Al.WR%208s%2036m%2018%2F14M&sectors=W-250-120&bearing=180&off=8&eye=4")
  expect lists_in(tab) == [["250"]] and headline(tab) == "Obscured"
}

test "an old link to an example has sectors that step aside" {
  tab = open_tab("/?light=Fl(2)%2010s%2049m%2024M&sectors=W-250-120&bearing=180&off=8&eye=4")
  expect lists_in(tab) == [["250"]]
  tab.type("Light description", "F.R 10m 9M")
  expect lists_in(tab) == [[]]
}

type Sectored = Example where it is :sector_light | :landfall | :shoal | :danger | :direction

// Each of these leaves the list holding just what the example gave.
type Touch = untouched | retyped | added_and_removed | copied_by_hand

test "whose a list is depends only on what she did to it, however it comes back" (
  example: Sectored,
  touch: Touch,
  is_light_changed_first: Bool,
  way: Return,
) {
  set_time_limit(120s)
  (last, other_light) = if example == :shoal { (2, "F & Al.BuY") } else { (1, "Al.BuY") }
  rows = example.lists()[last - 1]
  first = open_tab("/")
  first.set_frame_rate(1)
  first.click("{example.title}: {example.text}")
  match touch {
    :untouched => {}
    :retyped => for limit in ["1", rows[0].to] {
      first.type(label_of("Sector 1 to", last, last), limit)
    }
    :added_and_removed => {
      first.click(label_of("Add a sector", last, last))
      first.click(label_of("Remove sector {rows.size + 1}", last, last))
    }
    :copied_by_hand => {
      first.click(label_of("Clear all", last, last))
      for index, row in rows {
        first.click(label_of("Add a sector", last, last))
        first.type(label_of("Color of sector {index + 1}", last, last), row.color.title)
        first.type(label_of("Sector {index + 1} from", last, last), row.from)
        first.type(label_of("Sector {index + 1} to", last, last), row.to)
      }
    }
  }

  // Her earlier notices run out, so that Undo can only be for what follows.
  wait(11s)
  is_hers = touch != :untouched
  if is_hers and is_light_changed_first { first.type("Light description", other_light) }

  // Going from one untouched example to another would have nothing to undo.
  if not is_hers { first.type("Light description", "{example.text} AIS") }
  before = work_in(first)
  tab = come_back(first, way, last)
  expect work_in(tab) == before
  tab.type("Light description", other_light)
  expect lists_in(tab)[last - 1].size == (if is_hers { rows.size } else { 0 })
}
