import test_tabs { css, open_tab, wait }
import ./helpers { label_of, lists_in, open_light, text_of, undo, with_shoal }

with test_tabs

test "each light's sectors are copied into its own list, and may overlap another's" {
  tab = open_tab("/")
  tab.type("Light description", with_shoal)
  for (light, from, to) in [(1, "221", "141"), (2, "271", "291")] {
    tab.click(label_of("Add a sector", light, 2))
    expect tab.is_focused(label_of("Sector 1 from", light, 2))
    tab.type(label_of("Sector 1 from", light, 2), from)
    tab.type(label_of("Sector 1 to", light, 2), to)
  }

  expect tab.value("Color of sector 1, light 2") == "red"
  expect text_of(tab, ".outcome") == "280° wide, across north · you're in it | 20° wide"
  expect tab.texts(css(".row-number")) == ["1", "1"]
}

type Number = Int where 1 <= it <= 3

type Edit =
  | keep_lights(Number)
  | add(Number)
  | remove(Number)
  | clear(Number)
  | undo_clear(Number)
  | reload

type Edits = List<Edit> where it.size <= 7

test "whatever she does, each list stays with its light's number" (edits: Edits) {
  set_time_limit(120s)
  tab = open_light("F&F&F", "W-1-~W-2-~W-3-")
  tab.set_frame_rate(1)
  var model: List<List<Text>> = [["1"], ["2"], ["3"]], count = 3
  for step, change in edits + [:reload, :keep_lights(3)] {
    match change {
      :keep_lights(kept) => {
        tab.type("Light description", ["F", "F", "F"][..kept].join("&"))
        count = kept
      }
      :reload => {
        wait(1s)
        tab.reload()
      }
      :add(number) | :remove(number) | :clear(number) | :undo_clear(number) => {
        if number > count { continue }
        edit list = model[number - 1]
        if change is :add(_) {
          tab.click(label_of("Add a sector", number, count))
          list.push("{step}")
          tab.type(label_of("Sector {list.size} from", number, count), "{step}")
        } else if list.is_empty() {
          expect tab.is_disabled(label_of("Clear all", number, count))
        } else if change is :remove(_) {
          tab.click(label_of("Remove sector 1", number, count))
          _ = list.remove(0)
        } else {
          tab.click(label_of("Clear all", number, count))
          if change is :clear(_) { list.clear() } else { undo(tab) }
        }
      }
    }

    expect lists_in(tab) == model[..count]
  }
}
