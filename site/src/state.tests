import test_tabs { BrowserTab, css, open_tab, wait }
import ./helpers { lengths_field, open_light, open_shoal, text_of, undo, with_shoal }

with test_tabs

// The first limit of each row, in each list that shows.
fn lists_in(tab: BrowserTab) -> List<List<Text>> {
  count = tab.count(css("#sectors ol"))
  List.filled_by(count, index => {
    whose: Text = if count > 1 { ", light {index + 1}" } else { "" }
    rows = tab.count(css("#sectors-{index + 1} li"))
    List.filled_by(rows, row => tab.value("Sector {row + 1} from{whose}"))
  })
}

test "each light's sectors are copied into its own list, and may overlap another's" {
  tab = open_tab("/")
  tab.type("Light description", with_shoal)
  for (light, from, to) in [(1, "221", "141"), (2, "271", "291")] {
    tab.click("Add a sector, light {light}")
    expect tab.is_focused("Sector 1 from, light {light}")
    tab.type("Sector 1 from, light {light}", from)
    tab.type("Sector 1 to, light {light}", to)
  }

  expect tab.value("Color of sector 1, light 2") == "red"
  expect text_of(tab, ".outcome") == "280° wide, across north · you're in it | 20° wide"
  expect tab.texts(css(".row-number")) == ["1", "1"]
}

test "a link from before there were several lights has light 1's sectors, and still gets no more" {
  tab = open_tab("/?light=Fl%20WR%205s&sectors=W-350-010_R-010-050&bearing=20&off=3&eye=4")
  expect lists_in(tab) == [["350", "010"]]
  tab.type("Light description", "Fl WR 5s & F.R")
  expect lists_in(tab) == [["350", "010"], []]
  wait(1s)
  expect tab.address().contains("&sectors=W-350-010_R-010-050&")
}

test "an example replaces every list, and Undo brings back even one whose light was deleted" {
  tab = open_shoal()
  tab.type("Light description", "Fl(4)20s43m25M")
  tab.click("Pier head: F.G.7m3M")
  tab.type("Light description", "F & F.R")
  expect lists_in(tab) == [[], []]
  tab.click("Undo")
  tab.type("Light description", with_shoal)
  expect lists_in(tab) == [["221"], ["271"]]
}

test "lengths stay with their light's number through an edit, a reload and deleting the light" {
  (white, field) = ("Fl(2)10s41m17M", "{lengths_field}, light 2")
  tab = open_light("{white} & Oc.R.4s12m8M")
  for step in ["type", "edit", "reload", "delete", "delete and reload"] {
    if step == "type" { tab.type(field, "(1.5)+2.5") }
    if step.contains("delete") { tab.type("Light description", white) }
    if step.contains("reload") {
      wait(1s)
      tab.reload()
    }

    if step == "edit" or step.contains("delete") {
      tab.type("Light description", "{white} & Oc.R.4s14m8M")
    }

    expect tab.texts(css(".sequence")) == ["0.5 + (1) + 0.5 + (8) = 10 s", "(1.5) + 2.5 = 4 s"]
    expect tab.value(field) == "(1.5)+2.5" and tab.value("{lengths_field}, light 1") == ""
  }
}

type Number = Int where 1 <= it <= 3

type Edit =
  | keep_lights(Number)
  | add(Number)
  | remove(Number)
  | clear(Number)
  | undo_clear(Number)
  | reload

type Edits = List<Edit> where it.size <= 7

test "whatever she does, each list stays with its light's number" (edits: Edits) {
  set_time_limit(120s)
  tab = open_light("F&F&F", "W-1-~W-2-~W-3-")
  tab.set_frame_rate(1)
  var model: List<List<Text>> = [["1"], ["2"], ["3"]], count = 3
  for step, change in edits + [:reload, :keep_lights(3)] {
    match change {
      :keep_lights(kept) => {
        tab.type("Light description", ["F", "F", "F"][..kept].join("&"))
        count = kept
      }
      :reload => {
        wait(1s)
        tab.reload()
      }
      :add(number) | :remove(number) | :clear(number) | :undo_clear(number) => {
        if number > count { continue }
        whose: Text = if count > 1 { ", light {number}" } else { "" }
        edit list = model[number - 1]
        if change is :add(_) {
          tab.click("Add a sector{whose}")
          list.push("{step}")
          tab.type("Sector {list.size} from{whose}", "{step}")
        } else if list.is_empty() {
          expect tab.is_disabled("Clear all{whose}")
        } else if change is :remove(_) {
          tab.click("Remove sector 1{whose}")
          _ = list.remove(0)
        } else {
          tab.click("Clear all{whose}")
          if change is :clear(_) { list.clear() } else { undo(tab) }
        }
      }
    }

    expect lists_in(tab) == model[..count]
  }
}
